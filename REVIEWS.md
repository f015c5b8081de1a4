# Reviews

## 2027-01-08, of c13016b

One small bug, in the marks. No wrong verdict, false tally or panic was found.

### What was tried
All through the built program, against a separate model of the grammar:
- The examples, translations, answers and tallies of 10,000 seeds of each game. All 1,000,000 random
  seeds make a hard game.
- At every question of 400 seeds of each game: 144,000 asks, 133,000 well-formed wrong answers, and
  the right ones. Also 138,000 garbled replies, none of which was accepted.
- Mistyped commands, loose English, tabs, CRLF, control codes, lines of 2 to 6 MB (3.5 s at most for
  three), extreme and malformed seeds, a terminal, a pipe, and the game piped into itself.

### Bug: a left-out space gets right parts blamed, and a root that's there is called missing
Input: `--seed 1`, then `skip`, `skip` and `situs nodorsulan`. The right reply is `situs nodor sulan`.

Right answer: the reply is refused, and I'm told that two words have run together, or at least nothing
false. By rule 6 of NOTES.md I'm told which part is wrong, and any pair differs only in that. Here
every root and ending is right, and in its right order.

What it did:

    XX  nod    doesn't belong here (compare 1 and 7)
    XX  or     doesn't belong here (compare 1 and 4)
    ok  sulan  means "love"
    XX  ...    missing: a part that means "duke" (compare 3 and 4)

But `nod` means "duke", so a learner is led to doubt a root that they had right. The first pair shown
is for "love" or "hate", and nothing mentions the space. Leaving either space out of day 1's reply
got a typed root called both extra and missing in all 1,000 tries (seeds 0 to 499).

### For the owner to decide
These follow NOTES.md or a gap that README.md names, but could hurt a player. Seeds are 1 unless given.
1. **A slip in typing `ask` or `notes` costs a reply's point.** After two skips, `aks situs nodor sulan`,
   `ask:situs nodor sulan` and `note sit` are each marked as a wrong reply. The rule that spares a
   mistyped command can't help, since these commands are followed by roots. `restart` costs the point
   too, as it contains `tar`; it does so in 72 of 2,000 seeds.
2. **The hard game's day 2 never needs its tally.** Of that day's two new roots, the one heard more
   often was the kind one in all of 2,000 seeds. README.md says only that a regular may come to guess.
3. **From day 2, a tally can often be used without the earlier verb that it names.** In 41% of 30,000
   days, its other two examples have the day's own verbs, and are both kind or both unkind. The count
   alone then settles them. With `--seed 61 --hard`, day 2 has "of 9, 10 and 14, exactly one", and 10
   and 14 both have plain `tezub`, so it's kind, whatever 9 means. The ticket and NOTES.md ask only
   that an earlier verb and a negation be named, but README.md said that it takes both.
4. **`ask` flatters.** `ask situs lumor tubil` and `ask situs lumor sulan on` both get "The cook loves
   the carpet.", so someone who is testing a verb or a negation may be misled. It's NOTES.md's open
   question, and README.md warns of it.
5. **An invisible character spoils a right reply.** `situs nodor sulan` with a zero-width space pasted
   after it is marked wrong, and the part that's blamed looks blank.

## 2027-01-08, of b65f939

A second look at the same code. Two small bugs, both in how a reply is marked or read. No unfair
puzzle, false pair, wrong score or panic was found.

### What was tried
All through the built program:
- A second solver, which shares no code with the project's. It sees only the printed examples and
  tallies, and lets a part be any letters. In 1,500 seeds of each game it found just one meaning for
  every example, and one sentence for every answer, and each hard day needed its tally.
- In 1,000 games, half of them hard: 120,000 hints, 149,000 wrong translations, the 365,000 pairs
  that those printed, 119,000 searches of the notes, and the score after mixed hints, slips and skips.
- 311,000 replies with one to three slips each, and 107,000 one-letter slips in a verb or its negation.
- The words of 200,000 seeds, for English ones. Unicode spaces, dashes and emoji.
- Input that's closed, a folder, non-blocking or cut short, a full disk, and stopping and resuming.

### Bug 1: a slip in an earlier day's verb is marked against the day's verb
This is in the ordinary game, from day 2, where the Queen allows any verb of the right tone.

Input: `--seed 3`, five `skip`s, and `nuusulad bukus duleb`. That's the accepted reply
`nu-sulad bukus duleb` ("does not love"), with the `u` of the negation doubled.

Right answer: the stray `u` is blamed, and `sulad` is right. By NOTES.md, a wrong reply is marked
against the nearest right one, and I'm told which part is wrong. The same slip with the day's verb,
`nuusanir bukus duleb`, is marked in just that way.

What it did: it blamed the root, which was spelled rightly, and showed only the pair for "admire" or
"despise", a verb that I hadn't used.

    ok  nu      marks negation
    XX  usulad  doesn't mean "admire" (compare 10 and 13)

That takes a tongue whose negation is a prefix. But a slip in the root itself does the like in any
tongue. With `--seed 1` and five `skip`s, `tinomus bomunor sulen on` is one letter from the accepted
`tinomus bomunor sulan on`. It gets `sulen  doesn't mean "admire"`, and a pair with `duris` and `dasur`,
so nothing on the page shows `sulan`. None of 51,713 one-letter slips in an earlier day's root (seeds
0 to 499) was marked against that verb. All 25,826 in the day's own root were.

### Bug 2: some emoji after a right reply get it refused, and cost the point
Input: `--seed 1`, two `skip`s, and `situs nodor sulan ❤️`, with the heart as an emoji keyboard types
it (U+2764 U+FE0F).

Right answer: "Well said." By NOTES.md, symbols around words are ignored, and 👍 in that place is.

What it did: "That isn't a sentence in his tongue", with every part marked right, and then a part that
looks blank and "doesn't belong here". ☺️, ✔️, ‼️ and 🤷‍♂️ are refused too. The heart also spoils a
translation or an `ask`, though at no cost. It's like the last review's item 5, but here the player
types a visible symbol, which the rule covers.

### For the owner to decide
1. **A few tongues have offensive or misleading English words.** The code keeps roots from beginning
   with `naz` or `sem` for that reason, but seed 14902 prints `nulil mubud nazis` as example 8, and
   seed 192409 has `semen`. Of 200,000 seeds, 3 have `nazis`, 167 `sodom` and 149 `moron`. In 120,
   `loves` is a word: seed 4546 has `vunor loves bemus` for "The poet hates the bishop."
2. **An example can't be looked up by its number.** Marks and tallies name examples by number, but
   after the tally "of 2, 4 and 5" (`--seed 1 --hard`), `notes 2` says "Nothing in your notes has that."
3. **A space between a word's parts is marked much as a missing space is.** With seed 1 and two
   `skip`s, `sit us nod or sulan` is told that both endings are missing and that neither belongs, and
   nothing mentions the spaces. Whoever mends the last review's bug may want to take this too.
