# The Flattering Interpreter

A language puzzle for the terminal. An ambassador speaks a tongue that's made up from a seed, with
its own word order, endings and negation. His interpreter gets the people and objects right, but
turns every opinion into praise. His small daughter doesn't.

       1  nodus tinomor sulan  The duke loves the poet.     (says the interpreter)
       5  tinomus lumor tubil  The poet loves the carpet.   (says the interpreter)
       7* nodus tinomor tubil  The duke hates the poet.     (says the child)

On each of four days you work out two remarks, in English, and compose a reply in his tongue. If you
go wrong, each word part is marked, and you're pointed to two examples that isolate the mistake.

## Playing

    stet build
    tmp/main             # a new language
    tmp/main --seed 1    # the one above
    tmp/main --hard      # the hard game, with or without a seed

Type an answer, or `notes`, `notes TEXT`, `ask TEXT`, `hint`, `skip`, `help` or `quit`. Nothing is saved.
Your notes have every example so far and each day's kind and rude verbs in English, and say from
which example a verb may be negated.

In either game, `ask` tries a sentence of the ambassador's tongue on the interpreter. Type it as you
would a reply, with any parts that you like, heard or not:

    ask situs lumor sulan

    Interpreter: "The cook loves the carpet."

He makes plain praise of your opinions too, so he won't tell you which root is the rude one. Ask as
often as you like: it answers no question, costs nothing and doesn't join your notes. He can't help
during each day's second question, or with the last day's reply.

When a reply is due, a line with none of his nouns or verbs in it, such as a mistyped command, isn't
marked and costs nothing. But a stray word that happens to contain one of their roots is marked, and
costs the point: with seed 1, `visit` contains `sit`, which means "cook".

## The hard game

With `--hard`, a seed has the same tongue, sentences and questions, but the daughter has been told
not to repeat things. Her sentences are the ambassador's, shuffled in and flattered like the rest.
After each day's examples, she only counts:

    His daughter counts on her fingers: of 2, 4 and 5, exactly one is unkind.

A sentence is unkind if it really has a rude verb without negation, or a kind verb with it, so "does
not hate" isn't. The tally settles which of the day's two new roots is the kind one. From day 2, it
also takes an earlier day's verb and a negation to work that out.

Each reply must use one of the day's own verbs. Your notes have the tallies, and a pair for a verb's
root comes with the tally of that verb's day.

Since the sentences are the ordinary game's, a regular may come to guess the kind root from their
habits.

## How far it's checked

Proved, for calls that return:
- The interpreter's version of a statement keeps its people, objects and topic, and is plain praise.
  The child's is exact. That the pages print those versions is only tested.
- In every tongue, each word part has a spelling, and no two begin alike.
- Any sentence that's spoken can be typed back, with or without hyphens between its parts, and means
  just what was meant. So no sentence has two meanings. No line is taken for a sentence unless, once
  tidied, it has just that sentence's words. That tidying takes a comma for a space, and ignores
  capitals and the punctuation around words, and nothing more, is only tested.
- A reply leads to the next question exactly when it has the people, objects and tone of the day's
  brief, and in the hard game the day's own verb, so an insult never passes for a compliment. Only
  `skip` moves on without one. That the Queen's words ask for that brief is only tested. So is that
  no sentence begins with `ask`, which would make it the command and not a reply.
- Likewise, a line that isn't blank or one of the commands above passes as a translation exactly when
  it's read as what was really said. Reading and writing English are only tested.
- When a reply is due, a line that, once tidied, has no root in any word leaves the game just as it
  was, unless it's `hint`, `skip` or `quit`. So it costs nothing, and doesn't pass. What it's told,
  and that a wrong reply with a root is marked, are only tested.
- An `ask` leaves the game just as it was, so it answers nothing, costs nothing and changes no later
  page. The interpreter refuses at just each day's second question and the last reply. Otherwise he
  translates every sentence and nothing else, as plain praise with the same people, objects and topic.
  That he's given just the words after `ask`, and what the page prints, are only tested.
- Only a right answer scores, no point is taken back, and no line but `quit` quits the game. Which
  right answers score is only tested.
- The two examples of a pair differ in one thing, or have subject and object exchanged, and that's
  the thing that the pair is for. If it's the opinion, one of the two is the child's, unless there
  are tallies. Otherwise their translations differ in the same thing and no other. Which pair a
  mistake points to, what its heading says, and which tally follows it are only tested.
- The daughter's count is the number of her three examples that are really unkind. Each day's tally
  names three different examples so far, and its count is 1 or 2. With that day's two roots the wrong
  way round, you'd get another count. That the pages print her numbers, and that she names an earlier
  verb and a negation from day 2, are only tested.

Checked whenever a puzzle is made: all that its questions use has a pair among the examples so far.

Only tested, besides what's named above:
- That the examples and any tallies leave no other answer possible. For 100 seeds of each game, a
  solver that sees only those tries every language of this shape that fits them. It also wins whole
  games from the printed pages, and checks that none of them gives an answer away. For 40 seeds, it
  wins from `notes` alone, and finds that without a day's tally either new root could be the kind one.
- That the hard game's rules apply just with `--hard`, that it has its seed's tongue, sentences and
  questions, and that the child's former sentences are shuffled in.
- That marks name the right part, and say what it really does. Each part of a reply is left out,
  doubled in every place and misspelled, and the marks have to blame that slip alone.
- That making a puzzle succeeds, that no input causes a panic, and the rest of the dialogue and scoring.
- That a seed's two games stay the same from one version to the next, for 103 seeds. The compiler
  checks that making them uses no clock or other outside source.

## The code

In src/, `meaning`, `grammar` and `tongue` are the language, and `english` is the player's.
`evidence` defines the pairs, `tally` the daughter's counts, and `puzzle` makes up the examples and
questions. `reply` and `reading` produce `marks`. `game` runs the dialogue, with `story`, `page` and
`ending`.
src/proofs has the lemmas about spelling, and `detective.tests` and `player.tests` are the solver.
