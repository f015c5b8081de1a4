#!/bin/sh
# A seed that a player has noted down gives the same puzzle in every version of $PROGRAM. This sums
# the examples, tallies and answers of some seeds, and leaves out the story, which is free to change.
set -eu

expect_sum() {
  expected=$1
  shift
  sum=$(
    for seed in $(seq 0 99) -1 999999 9223372036854775807; do
      yes skip | head -n 12 | "$PROGRAM" --seed="$seed" "$@"
    done | grep -E '^ +[0-9]+[* ] |  =  |^His daughter counts' | cksum
  )

  [ "$sum" = "$expected" ] || { echo "some seed's puzzle has changed: the sum is $sum $*"; exit 1; }
}

expect_sum '2725119051 293016'
expect_sum '2751097382 343074' --hard
