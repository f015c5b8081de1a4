# Notes

## Open questions
- SPEC.md doesn't say whether the interpreter touches an opinion that is kind but lukewarm, such as
  "does not hate". Here he does: every opinion comes out as plain praise.
- SPEC.md doesn't say what a reply should mean. Here the player is told who thinks what of whom, and
  in what tone, and chooses the verb.

## Rules that must always hold
1. The interpreter never changes a person or an object, and I never hear an insult from him.
2. The child's remarks are translated exactly.
3. Every sentence follows the one grammar of its seed, and has only one meaning.
4. I never have to guess: the examples that I've been shown settle every answer.
5. My reply is accepted if it means what I was asked to say, and never otherwise.
6. When I'm wrong, I'm told which part is wrong, and shown two examples that differ only in that.
7. The same seed always gives the same puzzle.
