# Reviews

## 2027-01-08, of c13016b

One small bug, in the marks. No wrong verdict, false tally or panic was found.

### What was tried
All through the built program, against a separate model of the grammar:
- The examples, translations, answers and tallies of 10,000 seeds of each game. All 1,000,000 random
  seeds make a hard game.
- At every question of 400 seeds of each game: 144,000 asks, 133,000 well-formed wrong answers, and
  the right ones. Also 138,000 garbled replies, none of which was accepted.
- Mistyped commands, loose English, tabs, CRLF, control codes, lines of 2 to 6 MB (3.5 s at most for
  three), extreme and malformed seeds, a terminal, a pipe, and the game piped into itself.

### Bug: a left-out space gets right parts blamed, and a root that's there is called missing
Input: `--seed 1`, then `skip`, `skip` and `situs nodorsulan`. The right reply is `situs nodor sulan`.

Right answer: the reply is refused, and I'm told that two words have run together, or at least nothing
false. By rule 6 of NOTES.md I'm told which part is wrong, and any pair differs only in that. Here
every root and ending is right, and in its right order.

What it did:

    XX  nod    doesn't belong here (compare 1 and 7)
    XX  or     doesn't belong here (compare 1 and 4)
    ok  sulan  means "love"
    XX  ...    missing: a part that means "duke" (compare 3 and 4)

But `nod` means "duke", so a learner is led to doubt a root that they had right. The first pair shown
is for "love" or "hate", and nothing mentions the space. Leaving either space out of day 1's reply
got a typed root called both extra and missing in all 1,000 tries (seeds 0 to 499).

### For the owner to decide
These follow NOTES.md or a gap that README.md names, but could hurt a player. Seeds are 1 unless given.
1. **A slip in typing `ask` or `notes` costs a reply's point.** After two skips, `aks situs nodor sulan`,
   `ask:situs nodor sulan` and `note sit` are each marked as a wrong reply. The rule that spares a
   mistyped command can't help, since these commands are followed by roots. `restart` costs the point
   too, as it contains `tar`; it does so in 72 of 2,000 seeds.
2. **The hard game's day 2 never needs its tally.** Of that day's two new roots, the one heard more
   often was the kind one in all of 2,000 seeds. README.md says only that a regular may come to guess.
3. **From day 2, a tally can often be used without the earlier verb that it names.** In 41% of 30,000
   days, its other two examples have the day's own verbs, and are both kind or both unkind. The count
   alone then settles them. With `--seed 61 --hard`, day 2 has "of 9, 10 and 14, exactly one", and 10
   and 14 both have plain `tezub`, so it's kind, whatever 9 means. The ticket and NOTES.md ask only
   that an earlier verb and a negation be named, but README.md said that it takes both.
4. **`ask` flatters.** `ask situs lumor tubil` and `ask situs lumor sulan on` both get "The cook loves
   the carpet.", so someone who is testing a verb or a negation may be misled. It's NOTES.md's open
   question, and README.md warns of it.
5. **An invisible character spoils a right reply.** `situs nodor sulan` with a zero-width space pasted
   after it is marked wrong, and the part that's blamed looks blank.
