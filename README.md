# The Flattering Interpreter

This is a language puzzle for the terminal. An ambassador speaks a tongue that's made up from a
seed, with its own word order, endings and negation. His interpreter gets the people and objects
right, but turns every opinion into plain praise. His small daughter translates exactly.

On each of four days, you work out in English what two of his remarks really mean, and then compose
a reply in his tongue. If you go wrong, each word part is marked, and you're pointed to two examples
that isolate the mistake.

## Playing

Build the game with Stet, and run it. Without `--seed`, it makes up a new tongue each time.

    stet build
    tmp/main --seed 1

Here is the first day of that game. Type the lines that begin with `>`, without the `>`. Each
`[...]` stands for text that's left out here.

    [...]
    The ambassador, as the interpreter tells it:
       1  nodus tinomor sulan  The duke loves the poet.
       2  nodus sitor sulan    The duke loves the cook.
    [...]
    His daughter (*), overheard:
       7* nodus tinomor tubil  The duke hates the poet.

    The ambassador turns to the Queen:
      "situs tinomor tubil"
      Interpreter: "The cook loves the poet."

    What did he really say? Answer in English.
    > the cook hates the poet

    Right.
      sit-us tinom-or tubil  =  The cook hates the poet.

    While the interpreter is bowing, the ambassador mutters:
      "tinomus sitor sulan"

    What did he say? Give the whole sentence in English.
    > the poet loves the cook

    Right.
      tinom-us sit-or sulan  =  The poet loves the cook.

    The Queen whispers, "Be gracious." In his tongue, say what "the cook" thinks
    of "the duke". Use a kind verb.
    > ask situs lumor sulan

    Interpreter: "The cook loves the carpet."
    [...]
    > situs nodor sulan

    Well said.
      sit-us nod-or sulan  =  The cook loves the duke.
    [...]

You can try a question as often as you like, and it earns a point if you answer it with no hint and
no marked mistake. Nothing is saved. At any question, you can also type one of these commands:

- `notes` lists the examples and the English verbs so far, and says from which example a verb may be
  negated. `notes cook` searches them in either language, and `notes 2, 4 and 5` looks up examples.
- `ask` tries a sentence of the tongue on the interpreter, for free. Type it as you would a reply,
  with any parts that you like, heard or not. He flatters your opinions too, so he won't tell you
  which root is the rude one. He can't help during each day's second question, or with the last
  reply.
- `hint` shows a pair of examples that helps, and `skip` gives the answer and moves on.
- `help` lists the commands, and `quit` ends the game.

## The hard game

With `--hard`, a seed has the same tongue, sentences and questions, but the daughter has been told
not to repeat things. Her sentences are the ambassador's, shuffled in and flattered like the rest.
After each day's examples, she only counts, as she does here with `--seed 1 --hard`:

    His daughter counts on her fingers: of 2, 4 and 5, exactly one is unkind.

A sentence is unkind if it really has a rude verb without negation, or a kind verb with it, so "does
not hate" isn't. This tally settles which of the day's two new roots is the kind one. From day 2,
its three examples include an earlier day's verb and a negation, which you may need to work that
out. Each reply must use one of the day's own verbs.

## Limits

- Only a short list of words is kept out of the tongues: those that begin with one of five offensive
  English words, and the game's own nouns and verbs. Any other word may turn up by chance.
- If a reply would be a sentence but for its spaces, you're told which spaces are wrong. But wrong
  spaces together with a misspelling, or with anything else that isn't a sentence however it's
  spaced, may get right parts blamed.
- When a reply is due, a line with none of his nouns or verbs in it, such as a mistyped command,
  costs nothing. But a stray word that happens to contain one of their roots is marked, and costs
  the point. With seed 1, `visit` contains `sit`, which means "cook".
- The hard game's sentences are the ordinary game's, so a regular player may come to guess the kind
  root from their habits.

## What is proved

`stet prove` shows that these hold for every seed and every line, unless the program crashes or
hangs. They're about a line once it has been tidied into words, and about the game's state, not
what's printed.

- The interpreter keeps a sentence's people and objects, and makes its opinion plain praise. The
  daughter's translations are exact.
- No two of a tongue's word parts begin with the same two letters. Any sentence can be typed back,
  with or without hyphens between its parts, and has just the meaning that was meant. No other words
  are taken for it.
- The check against the short word list misses no word of any sentence.
- A reply that doesn't begin with `ask` is accepted exactly when it has the wanted people, objects
  and tone, and in the hard game the day's own verb. So an insult never passes for a compliment.
- A translation that isn't a command is accepted exactly when the game reads it as what was said.
- Only a right answer or `skip` leads to the next question, and no line but `quit` quits. Only a
  right answer scores, and no point is taken back.
- When a reply is due, a line with no root in it changes nothing, unless it's `hint`, `skip` or
  `quit`.
- An `ask` changes nothing. The interpreter always refuses it at each day's second question and the
  last reply. Elsewhere he translates every sentence, as plain praise, and nothing else.
- The two examples of a pair differ only in the thing that the pair is for. If that's the verb or
  its negation, one of them is the daughter's, except in the hard game. If it's anything else, their
  translations differ in just that thing too.
- Each day's tally names three different examples so far, and truly counts one or two as unkind.
  With that day's two roots the wrong way round, you'd get another count.

One more rule is checked whenever a puzzle is made: each root, ending and rule of grammar that a
question needs has a pair among the examples so far.

## What is only tested

`stet test --scripts` tests these, along with the rest of the dialogue:

- The examples and any tallies leave no other answer possible. For 100 seeds of each game, a solver
  that sees only those tries every language of this shape. It also wins games from the printed
  pages, and for 40 seeds from `notes` alone.
- The pages show the right examples, questions, pairs, tallies and score, in correct English, and
  give no answer away. A search of the notes finds the right examples.
- A line is tidied rightly: a comma counts as a space, and capitals, invisible characters, and the
  punctuation and emoji around words are ignored. Your English is then read as you meant it.
- The marks name the right part or space, say what a part really does, and point to the right pair.
  A misspelled verb is marked against a heard one that it's near.
- A right answer scores just when it had no hint and no marked mistake.
- No sentence begins with `ask`, and the interpreter is given just the words that follow it.
- `--hard` gives the hard game as it's described above, and each day there needs its tally.
- The word list is matched rightly, and a seed draws another tongue only when it has to.
- Making a puzzle succeeds, no input causes a panic, and 103 seeds give the same two games from one
  version to the next.

## The code

The modules are in src/. Start with `Game.respond`, at the top of game.stet.

- `meaning`, `grammar` and `tongue` are the ambassador's language, and src/proofs has the lemmas
  about its spelling. `english` is the player's language.
- `puzzle` makes up each day's examples and questions. `evidence` defines the pairs, `tally` defines
  the daughter's counts, and `mode` says how the two games differ.
- `tidying` turns a typed line into words, and `commands` reads the commands among them.
- `reply` judges a reply. For a wrong one, `spacing` finds the wrong spaces, `nearest` chooses a
  right reply, and `comparison` marks the parts against that. `reading` marks a translation, and
  `marks` defines what a mark can say.
- `game` runs the dialogue, `score` keeps the points, and `main` reads and prints the lines.
- `day`, `notes` and `finale` write the pages, with the prose in `story` and the layout in `page`.

A module's tests are in the .tests file of the same name, and they share helpers.tests,
setting.tests and slips.tests. The solver is detective.tests and player.tests, and the scripts in
test/ run the built program. The solver, the tests' models and word lists, and the spec functions
repeat some of the code on purpose, so that one slip can't change both.

NOTES.md has the rules that must always hold, and the finer ones that this page leaves out.
