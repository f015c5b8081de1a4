// Checks how the two games differ in the verbs that they allow, and in the pairs that they show.
import ./game { Game }
import ./helpers { after_skips, blocks_of, daily_tallies, is_tally, say, sentences_on, skip }

fn is_pair(block: Str, one: Str, other: Str, translation: Str) -> Bool {
  block.starts_with("These differ only in")
    and [one, other].all(sentence => block.contains(" {sentence} {translation}"))
}

fn is_esteem_pair(block: Str) -> Bool {
  is_pair(block, "bomunus tinomor duris", "bomunus tinomor dasur", "The judge admires the poet.")
}

test "in the hard game, the Queen asks for one of today's verbs" {
  var game = after_skips(5, mode: :hard)
  expect blocks_of(game.respond(""))[0]
    .ends_with("Take any kind verb, and negate it. It must be one of today's verbs.")
  [marks, pair, tally, _] =
    blocks_of(game.respond("tinomus bomunor sulan on")) else panic("it's one mistake")
  expect marks.count("XX") == 1 and marks.contains(`XX sulan doesn't mean "admire"`)
  expect is_esteem_pair(pair) and tally == daily_tallies(1)[1]
  expect say(edit game, "tinomus bomunor duris on").starts_with("Well said.")
  _ = skip(edit game, 5)
  expect blocks_of(game.respond("skip"))
    .any(block => block.starts_with("In the hard game, you got 0 of 12"))
}

test "in the ordinary game, the Queen allows an earlier day's verb" {
  var game = after_skips(5)
  expect blocks_of(game.respond(""))[0].ends_with("Take any kind verb, and negate it.")
  expect say(edit game, "tinomus bomunor sulan on").starts_with("Well said.")
}

test "a misread root gets its pair and a tally, but a misread negation just its pair" {
  var game = after_skips(3, mode: :hard)
  [root_marks, roots, tally, _] =
    blocks_of(game.respond("does not admire")) else panic("a tally follows the pair")
  expect root_marks.count("XX") == 1 and root_marks.contains("XX dasur ")
  expect is_esteem_pair(roots) and tally == daily_tallies(1)[1]

  [marks, pair, _] = blocks_of(game.respond("despises")) else panic("no tally follows the pair")
  expect marks.count("XX") == 1 and marks.contains("XX on ")
  expect is_pair(pair, "nodus bomunor sulan", "nodus bomunor sulan on", "The duke loves the judge.")
}

test "a hint about an old verb has that verb's tally, and not today's" {
  var game = after_skips(4, mode: :hard)
  [pair, tally, question] = blocks_of(game.respond("hint")) else panic("one tally follows the pair")
  expect pair.contains("sulan") and pair.contains("tubil") and tally == daily_tallies(1)[0]
  expect question.contains("situs naror sulan on")
}

test "a tally follows each pair for a verb's root, and nothing else" (seed: Int) {
  tallies = daily_tallies(seed)
  var game = Game(seed, :hard), seen = Set<Text>()
  while not game.is_over() {
    stray = sentences_on(game.respond("notes"))[0]
    for line in ["hint", "hint", "hint", "hint", "my pies don't suspect the wig", stray[..]] {
      var due: Text? = none
      for block in blocks_of(game.respond(line)) {
        expect if due is some(tally) { block == tally } else { not is_tally(block) }
        if is_tally(block) { seen.add(block) }
        day = ["love", "admire", "welcome", "trust"].find_where(
          verb => block.starts_with("These differ only in whether the root is \"{verb}")
        )
        due = day.map(at => tallies[at])
      }
    }

    _ = skip(edit game, 1)
  }

  expect seen == Set.of(tallies)
}
