#!/bin/sh
# Gives the built program, $PROGRAM, lines of a few megabytes at each kind of question.
set -eu

many() { yes "$1" | head -n 1000000 | tr -d '\n'; echo; }

{
  many 'cook '
  printf 'notes '; many 'x '
  printf 'notes '; many '99 and 2 '
  printf 'ask '; many 'situs '
  echo skip
  printf 'ask '; many 'x '
  echo skip
  printf 'ask '; many 'us'
  many 'situs '
  many 'us'
  many "$(printf 'Si\302\255tus \342\235\244\357\270\217 ')"  # a soft hyphen, and a heart
  echo quit
} > lines

for mode in '' --hard; do
  "$PROGRAM" --seed 1 $mode < lines > out
  grep -q 'I found no opinion in that' out
  grep -q 'Nothing in your notes has that' out
  [ "$(grep -c '^Your notes' out)" = 1 ]
  [ "$(grep -c "That's a speech" out)" = 3 ]
  [ "$(grep -c 'can make nothing of that' out)" = 2 ]
  grep -q "can't help you just now" out
  grep -q 'You slip away' out
done
