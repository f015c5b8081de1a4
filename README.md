# The Flattering Interpreter

A language puzzle for the terminal. An ambassador speaks a tongue that's made up from a seed, with
its own word order, endings and negation. His interpreter gets the people and objects right, but
turns every opinion into praise. His small daughter doesn't.

       1  nodus tinomor sulan  The duke loves the poet.     (says the interpreter)
       5  tinomus lumor tubil  The poet loves the carpet.   (says the interpreter)
       7* nodus tinomor tubil  The duke hates the poet.     (says the child)

On each of four days you work out two remarks, in English, and compose a reply in his tongue. If you
go wrong, each word part is marked, and you're pointed to two examples that isolate the mistake.

## Playing

    stet build
    tmp/main             # a new language
    tmp/main --seed 1    # the one above

Type an answer, or `notes`, `notes TEXT`, `hint`, `skip`, `help` or `quit`. Nothing is saved.

## How far it's checked

Proved:
- The interpreter's version of a statement keeps its people and objects, and is never unkind. The
  child's is exact.
- In every grammar, a sentence's word parts read back as just what was meant, so no two meanings
  share them.
- A reply is accepted exactly when it's understood to have the people, objects and tone that were
  asked for, so an insult never passes for a compliment.
- The two examples of a pair differ in one thing, or have subject and object exchanged. If that thing
  is the opinion, one of the two is the child's.

Checked whenever a puzzle is made: all that its questions use has a pair among the examples so far.

Only tested:
- Spelling word parts, splitting typed words into them, and reading and writing English.
- That the examples leave no other answer possible. For 100 seeds, a solver that sees only the
  sentences and their translations tries every language of this shape that fits them.
- That marks name the right part, and point to the pair for that part.
- That making a puzzle succeeds, that a seed repeats it, and all of the dialogue and scoring.

## The code

In src/, `meaning`, `grammar` and `tongue` are the language, and `english` is the player's.
`evidence` defines the pairs, and `puzzle` makes up the examples and questions. `reply` and `reading`
produce `marks`. `game` runs the dialogue, with `story`, `page` and `ending`.
