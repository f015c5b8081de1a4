# Notes

## Open questions
None.

## Rules that must always hold
1. The interpreter never changes a person or an object, and I never hear an insult from him.
2. The child's remarks are translated exactly, and her count is always true.
3. Every sentence follows the one grammar of its seed, and has only one meaning.
4. I never have to guess: the examples and tallies that I've been shown settle every answer, and
   what `notes` shows is enough to settle the question that's before me. A meaning that follows by
   elimination is established, even if no example is translated with it. In the hard game they also
   settle what every example really means, but without its tally, a day's examples never settle
   which of its two new roots is the kind one.
5. My reply is accepted if it means what I was asked to say, and never otherwise.
6. When I'm wrong, I'm told which part is wrong, and shown two examples that differ only in that. A
   surplus root, a wrong space, or a misordering of three endings, needs no pair of its own.
7. The same seed always gives the same puzzle, and the same hard game. The two have the same tongue,
   the same sentences on each day, and the same questions.
8. A line with none of the tongue's noun or verb roots never passes as a reply, and never costs me a
   reply's point, unless it's the command `hint` or `skip`.
9. A comma in place of a space never changes what a line does.
10. An `ask` never answers a question, never costs a point, and changes nothing that's printed
    later.
11. No word of a tongue, with any endings or negation, begins with `nazi`, `sodom`, `semen`, `moron`
    or `boner`, or is one of the game's English nouns or verbs, such as `dukes` or `loves`. A noun's
    root is no word without its endings, so it may still be spelled `dukes`.

## Other rules

### Questions and answers
- No question is about a subject and an object that an earlier sentence has put together.
- A reply's people, objects and tone are given. In the ordinary game it may use any verb of that
  tone, even one from a later day. Another word order is wrong, even if the endings are right.
- The tones are distinct: "does not love" isn't accepted for "hates", in a reply or a translation.
- In English, "the" and agreement are optional, and where the interpreter has spoken, the opinion
  alone is enough. "My" and "your" are translated as they're spoken, whoever the speaker is.

### Reading a line
- Any kind of space separates words, and so does a comma, but no other punctuation does. Symbols
  around words are ignored, and so are hyphens and dashes in a reply. Invisible characters are
  ignored anywhere, so a zero-width space doesn't separate words. A digit's keycap is an emoji, not
  a number.
- A line with no words repeats the question. The end of input ends the game quietly, with exit code
  0.
- These aren't marked, and cost nothing: unreadable English, a reply of more than 11 words or 100
  letters, a reply in English, and a reply with no root in any word, heard or not. A reply that's
  several of those is told of the first. It counts as English if it isn't a sentence of the tongue,
  and has more of the game's nouns and verbs in English than in the tongue.

### Marks
- A wrong reply is marked against the nearest right one, but never asked for a verb that hasn't been
  heard. In the hard game, any verb is marked against the day's, with the pair for that day's two
  roots. In the ordinary game, a verb that's one slip from a heard verb of the asked tone is marked
  against it, whatever else is wrong, or against either of two that are so near. Any other
  misspelled word that contains a verb may be taken for that verb.
- A slip is a letter added, dropped or changed, or two neighbors swapped, in a root or its negation.
  One that turns its whole word into other parts is marked as a choice of those, and as a wrong
  space too if other spaces would make a sentence of them.
- A marked reply that spells a sentence but for its spaces costs the point, and its parts are marked
  as if they had been spaced rightly. But a negation that's wrongly joined to its verb, or parted
  from it, is out of its place, and has a pair.
- Every mistake but a space names its pair by number, and the first three pairs are printed. A part
  that shouldn't be there, and is nonsense, a surplus root or not yet heard, gets the pair for its
  word's root, role or negation. Three endings out of order get the pair that adds the plural.

### Commands
- Any line whose first word is `ask` is that command. If the rest isn't a sentence, even if it's
  blank, English or overlong, the interpreter can make nothing of it. The question is then repeated,
  as it is after any `ask`, and nothing is marked or added to the notes.
- `notes` prints its examples, then each tally that names one of them, earliest first, and then the
  verbs. A search doesn't look in a tally's words or say when negation begins, and prints the verbs
  only if one contains its text, so "hate" finds them and "hates" doesn't. A search of only numbers,
  and perhaps "and", lists the examples so far with exactly those numbers, once each and in order.
  "2-4" is text, and not a range.
- In a few tongues `notes` is a word. When a reply is due, a whole sentence that begins with it is
  the reply, and any other line that begins with it is the command.

### The hard game
- Each day's examples are shuffled afresh, so any of them may come last.
- A tally's earlier verb and its negation may be in one example. If a new root is only ever heard
  negated, its tally also rules out that the marker is part of the root, even where the marker is a
  word of its own. A pair for a verb's root is followed by the tally of that verb's day, and no
  other pair has one.
