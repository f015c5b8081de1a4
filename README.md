# The Flattering Interpreter

A language puzzle for the terminal. An ambassador speaks a tongue that's made up from a seed, with
its own word order, endings and negation. His interpreter gets the people and objects right, but
turns every opinion into praise. His small daughter doesn't.

       1  nodus tinomor sulan  The duke loves the poet.     (says the interpreter)
       5  tinomus lumor tubil  The poet loves the carpet.   (says the interpreter)
       7* nodus tinomor tubil  The duke hates the poet.     (says the child)

On each of four days you work out two remarks, in English, and compose a reply in his tongue. If you
go wrong, each word part is marked, and you're pointed to two examples that isolate the mistake.

Only a short list of words is kept out of the tongues: those that begin with one of five offensive
English words, and the game's own nouns and verbs. Any other word may turn up by chance.

## Playing

    stet build
    tmp/main             # a new language
    tmp/main --seed 1    # the one above
    tmp/main --hard      # the hard game, with or without a seed

Type an answer, or `notes`, `notes TEXT`, `ask TEXT`, `hint`, `skip`, `help` or `quit`. Nothing is saved.
Your notes have every example so far and each day's kind and rude verbs in English, and say from
which example a verb may be negated. To look examples up by number, type the likes of `notes 2` or
`notes 2, 4 and 5`.

In either game, `ask` tries a sentence of the ambassador's tongue on the interpreter. Type it as you
would a reply, with any parts that you like, heard or not:

    ask situs lumor sulan

    Interpreter: "The cook loves the carpet."

He makes plain praise of your opinions too, so he won't tell you which root is the rude one. Ask as
often as you like: it answers no question, costs nothing and doesn't join your notes. He can't help
during each day's second question, or with the last day's reply.

If a reply would be a sentence but for its spaces, you're told where one is missing or doesn't belong,
and it still costs the point. Wrong spaces together with a misspelling, or with anything else that
isn't a sentence however it's spaced, may still get right parts blamed.

When a reply is due, a line with none of his nouns or verbs in it, such as a mistyped command, isn't
marked and costs nothing. But a stray word that happens to contain one of their roots is marked, and
costs the point: with seed 1, `visit` contains `sit`, which means "cook".

## The hard game

With `--hard`, a seed has the same tongue, sentences and questions, but the daughter has been told
not to repeat things. Her sentences are the ambassador's, shuffled in and flattered like the rest.
After each day's examples, she only counts:

    His daughter counts on her fingers: of 2, 4 and 5, exactly one is unkind.

A sentence is unkind if it really has a rude verb without negation, or a kind verb with it, so "does
not hate" isn't. The tally settles which of the day's two new roots is the kind one. From day 2, its
three examples include an earlier day's verb and a negation, which you may need to work that out.

Each reply must use one of the day's own verbs. Your notes have the tallies, and a pair for a verb's
root comes with the tally of that verb's day.

Since the sentences are the ordinary game's, a regular may come to guess the kind root from their
habits.

## How far it's checked

Proved, provided that the program doesn't crash or hang:
- The interpreter keeps a sentence's people and objects, and makes its opinion plain praise, so
  "hates" and "does not love" both become "loves". The child's translations are exact.
- In every tongue, each word part has a spelling, and no two begin with the same two letters.
- Each tongue is checked against the short list as it's drawn, and the check misses no word of any
  sentence. That the list is matched rightly, and that a seed only draws again when it has to, are
  only tested.
- Any sentence can be typed back, with or without hyphens between its parts, and means just what was
  meant. So no sentence has two meanings. No other words are taken for that sentence.
- A reply is accepted exactly when it has the people, objects and tone that are wanted, and in the
  hard game the day's own verb. So an insult never passes for a compliment. A line that begins with
  `ask` is never a reply, and that no sentence begins that way is only tested.
- A translation is accepted exactly when the game reads it as what was really said, and it isn't a
  command. That the game reads your English rightly is only tested.
- Only a right answer or `skip` leads to the next question, and no line but `quit` quits.
- Only a right answer scores, and no point is taken back. Which right answers score is only tested.
- When a reply is due, a line with no noun's or verb's root in any word changes nothing and costs
  nothing, unless it's `hint`, `skip` or `quit`.
- An `ask` changes nothing, so it answers no question and costs no point. The interpreter refuses only
  at each day's second question and the last reply, and always does so there. Elsewhere he translates
  every sentence, as plain praise, and nothing else. That he's given just the words after `ask` is
  only tested.
- The two examples of a pair differ only in the thing that the pair is for, which may be that subject
  and object have changed places. If it's the verb or its negation, one of the two is the child's,
  except in the hard game. If it's anything else, their translations differ in just that thing too.
  That a mistake points to the right pair is only tested.
- The daughter's count is the number of her three examples that are really unkind. Each day's tally
  names three different examples so far, and its count is 1 or 2. With that day's two roots the wrong
  way round, you'd get another count. That she names an earlier verb and a negation from day 2 is
  only tested.

All of those proofs stop short of two things, which are only tested:
- What's printed: that the examples, questions, Queen's instructions, pairs, tallies and score on the
  screen are the ones that the proofs are about, and that their English is right.
- How your line is tidied before it's read: that a comma counts as a space, and that capitals,
  invisible characters, and the punctuation and emoji around words are ignored, and nothing more.

Checked whenever a puzzle is made: each root, ending and rule that a question needs has a pair among
the examples so far.

Only tested, besides what's named above:
- That the examples and any tallies leave no other answer possible. For 100 seeds of each game, a
  solver that sees only those tries every language of this shape that fits them. It also wins whole
  games from the printed pages, and checks that none of them gives an answer away. For 40 seeds, it
  wins from `notes` alone, and finds that without a day's tally either new root could be the kind one.
- That the hard game's rules apply just with `--hard`, that it has its seed's tongue, sentences and
  questions, and that the child's former sentences are shuffled in.
- That a wrong answer is marked, and that the marks name the right part and say what it really does.
  Each part of a reply is left out, doubled in every place and misspelled, and the marks have to blame
  that slip alone. In the ordinary game, one slip in any heard verb of the right tone has to be marked
  against that verb, or another that's as near, unless the slip spells other parts.
- That each wrong space in a sentence is named, and no part is blamed for it, except a negation that's
  wrongly joined to its verb or parted from it.
- That a search of the notes, by text or by number, lists the right examples, and none before its day.
- That making a puzzle succeeds, that no input causes a panic, and the rest of the dialogue and scoring.
- That a seed's two games stay the same from one version to the next, for 103 seeds. The compiler
  checks that making them uses no clock or other outside source.

## The code

In src/, `meaning`, `grammar` and `tongue` are the language, and `english` is the player's.
`evidence` defines the pairs, `tally` the daughter's counts, and `puzzle` makes up the examples and
questions. `reply`, with `spacing`, and `reading` produce `marks`. `game` runs the dialogue, with
`story`, `page` and `ending`.
src/proofs has the lemmas about spelling, and `detective.tests` and `player.tests` are the solver.
