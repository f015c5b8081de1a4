#!/bin/sh
# Plays the built program, $PROGRAM. It runs in an empty folder.
set -eu

expect_text() {
  grep -qF -- "$1" out || { echo "expected '$1', but got: $(cat out)"; exit 1; }
}

# A whole game, with one slip. The answers are written out, so this fails if seed 1 ever changes.
"$PROGRAM" --seed 1 > out <<'ANSWERS'
hates
the poet loves the cook
sitor nodor sulan
situs nodor sulan
does not despise
The cook doesn't love the wig.
tinomus bomunor sulan on
the cooks do not welcome the statue
bishop does not admire carpets
bomun-us-ab lum-or-ab dasur on
do not trust
my judge does not welcome your pies
Sitidusab lumutor tubil!
ANSWERS
expect_text "XX  or     doesn't mark the subject (compare 1 and 4)"
expect_text 'sit-id-us-ab lum-ut-or tubil  =  My cooks hate your carpet.'
expect_text '26  The judge does not trust my goose.'
expect_text 'Endings   -id my, -ut your; then -us subject, -or object; then -ab plural'
expect_text 'Negation  VERB on'
expect_text 'You got 11 of 12'

"$PROGRAM" --help > out
expect_text '--seed N'
