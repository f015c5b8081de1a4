# Notes

## Open questions
None.

## Rules that must always hold
1. The interpreter never changes a person or an object, and I never hear an insult from him.
2. The child's remarks are translated exactly, and her count is always true.
3. Every sentence follows the one grammar of its seed, and has only one meaning.
4. I never have to guess: the examples and tallies that I've been shown settle every answer, and what
   `notes` shows is enough to settle the question that's before me. A meaning that follows by
   elimination is established, even if no example is translated with it.
5. My reply is accepted if it means what I was asked to say, and never otherwise.
6. When I'm wrong, I'm told which part is wrong, and shown two examples that differ only in that. A
   surplus root, a wrong space, or a misordering of three endings, needs no pair of its own.
7. The same seed always gives the same puzzle, and the same hard game. The two have the same tongue,
   the same sentences on each day, and the same questions.
8. A line with none of the tongue's noun or verb roots never passes as a reply, and never costs me
   a reply's point, unless it's the command `hint` or `skip`.
9. A comma in place of a space never changes what a line does.
10. In the hard game, the examples and tallies so far settle what every example really means. Without
    its tally, a day's examples never settle which of its two new roots is the kind one.
11. An `ask` never answers a question, never costs a point, and changes nothing that's printed later.
12. No word of a tongue, with any endings or negation, begins with `nazi`, `sodom`, `semen`, `moron` or
    `boner`, or is one of the game's English nouns or verbs, such as `dukes` or `loves`.

## Other rules
- The interpreter makes every opinion plain praise, even a lukewarm one such as "does not hate". He
  flatters whatever I `ask`, too.
- Any line whose first word is `ask` is that command. The rest is read as a reply is, and may use parts
  that I haven't heard. If it isn't a sentence, even if it's blank, English or overlong, the
  interpreter can make nothing of it, and nothing is marked. The question is repeated after any `ask`.
- He refuses every `ask` at each day's second question, and at the last day's reply.
- A reply's people, objects and tone are given, and the player chooses the verb.
- In the ordinary game, a reply may use any verb of the tone that's asked for, even one from a later
  day. In the hard game, it must use one of the two verbs that are new that day, and any other verb's
  root is marked, with the pair for those two.
- A wrong reply is marked against the nearest right one, but the marks never ask for a verb that
  hasn't been heard.
- In the ordinary game, a verb that's one slip from a heard verb of the asked tone is marked against
  that verb, whatever else is wrong. A slip is a letter added, dropped or changed, or two neighbors
  swapped, in the root or its negation. If two verbs are that near, either will do.
- The tones are distinct: "does not love" isn't accepted for "hates", in a reply or a translation.
- Word order is part of the grammar, so a reply in another order is wrong even if its endings are right.
- Capitals, punctuation, symbols and emoji around words, and hyphens or dashes in a reply are ignored.
  Any kind of space separates words, and so does a comma (","), but no other punctuation does.
- Format characters, variation selectors and Unicode's other invisible characters are ignored anywhere
  in any line, so a zero-width space doesn't separate words. A digit's keycap is an emoji, not a number.
- In English, "the" and agreement are optional, and where the interpreter has spoken, the opinion
  alone is enough.
- After its examples, `notes` lists the English verbs of the days so far. `notes TEXT` does so only if
  one of those verbs contains TEXT, so "hate" finds them and "hates" doesn't.
- `notes` with only numbers, and perhaps "and", lists the examples so far that have exactly those
  numbers, once each and in order. Other numbers find nothing. "2-4" is text, and not a range.
- After the verbs, a bare `notes` says that no verb is negated yet, or from which example one may be.
- Between its examples and the verbs, `notes` prints each tally that names an example which it lists,
  earliest first. It doesn't search a tally's own words.
- In the hard game, each day's examples are shuffled afresh, so any of them may come last.
- In both games, `skip` says that the daughter spells the answer out.
- A tally names three different examples so far, and one or two of them are unkind. From day 2, at
  least one has an earlier day's verb, and at least one is negated. One example may be both.
- If a new root is only ever heard negated, I can't tell that its marker isn't part of the root. That
  day's tally rules this out too, even in a tongue where the marker is a word of its own.
- A pair for a verb's root is followed by the tally of that verb's day. No other pair has one.
- A seed whose first tongue would break rule 12 draws another, and every other seed keeps its own. A
  noun's root is no word without its endings, so it may still be spelled `dukes`.
- The search is spelled `notes`, though in a few tongues that's a word. When a reply is due, a whole
  sentence that begins with it is the reply, and any other line that begins with it is the command.
- "My" and "your" are translated as they're spoken, and don't change with the speaker.
- Where the mistake is a part that shouldn't be there, and it's nonsense, a surplus root or hasn't
  been heard yet, no pair can isolate it. The player is shown a pair for that word's root, role or
  negation instead.
- Any mistake in the order of three endings gets the pair that adds the plural, which shows all three.
- A slip that turns its whole word into other parts is marked as a choice of those, and as a wrong
  space too if other spaces would make a sentence of them. A misspelled word that contains a verb may
  be taken for that verb, unless it's one slip from a heard verb of the asked tone.
- A marked reply that spells a sentence of the tongue but for its spaces is refused, and costs the
  point. Each wrong space is named, and the parts are marked as if they had been spaced rightly. But
  a negation that's wrongly joined to its verb, or parted from it, is out of its place, and has a pair.
- Every mistake but a space names its pair by number, and the first three pairs are printed.
- A reply of more than 11 words or 100 letters isn't marked.
- No question is about a subject and an object that an earlier sentence has put together.
- A question can be tried any number of times. It scores if it's right with no hint and no marked
  mistake. Unreadable English, a reply in English and an overlong reply cost nothing.
- A wrong reply counts as English if it isn't a sentence of the tongue, and has more of the game's
  nouns and verbs in English than in the tongue.
- When a reply is due, a line in which no word contains a root is only told so, unless it's a
  command, blank, English or overlong. Every noun's and verb's root counts, even one not yet heard.
- A line with no words repeats the question, and costs nothing.
- The end of input ends the game quietly, with exit code 0.
