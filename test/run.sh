#!/bin/sh
# Plays the built program, $PROGRAM. It runs in an empty folder.
set -eu

expect_text() {
  grep -qF -- "$1" out || { echo "expected '$1', but got: $(cat out)"; exit 1; }
}

printf 'hates\nthe poet loves the cook\nsitus nodor sulan\n' | "$PROGRAM" --seed 1 > out
expect_text 'Day 2: The banquet'

"$PROGRAM" --help > out
expect_text '--seed N'
