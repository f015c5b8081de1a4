// Checks the pages that mark a wrong reply. With seed 1, "sulan" is "love", "tubil" is "hate",
// "duris" is "admire", "dasur" is "despise", and "on" negates.
import ./game { Game }
import ./puzzle { Mode }

fn after_skips(questions: Int, seed: Int = 1, mode: Mode = :ordinary) -> Game {
  var game = Game(seed, mode)
  for _ in 0..questions { _ = game.respond("skip") }
  game
}

// Returns the page's lines, with single spaces.
fn Game.say(edit self, line: Str) -> List<Text> {
  @respond(line).lines.map(row => row.words().list().join(" "))
}

fn mistakes_on(page: [Text]) -> List<Text> { page.filter(line => line.starts_with("XX ")) }

// Returns the two examples of each pair.
fn pairs_on(page: [Text]) -> List<Text> {
  var rows = List<Text>()
  for at, line in page {
    if line.starts_with("These differ only in") { rows.extend(page[at + 1..at + 3]) }
  }

  rows
}

const love_pair: List<Text> = [
  "1 nodus tinomor sulan The duke loves the poet.",
  "7* nodus tinomor tubil The duke hates the poet.",
]

test "a slip in an earlier day's verb is marked against that verb" {
  var game = after_skips(5)
  typo = each("sulen", "suln", "sualn")
  page = game.say("tinomus bomunor {typo} on")
  expect mistakes_on(page) == ["XX {typo} doesn't mean \"love\" (compare 1 and 7)"]
  expect pairs_on(page) == love_pair
}

test "a slip in its negation leaves its root unblamed" {
  var game = after_skips(5, seed: 3)
  page = game.say("nuusulad bukus duleb")
  expect mistakes_on(page) == ["XX u doesn't belong here (compare 9 and 14)"]
  expect page.has(`ok sulad means "love"`)
}

test "a slip in the day's verb is marked against that, and so is any in the hard game" {
  var ordinary = after_skips(5), hard = after_skips(5, mode: :hard)
  expect mistakes_on(ordinary.say("tinomus bomunor dures on"))
    == [`XX dures doesn't mean "admire" (compare 10 and 12)`]
  expect mistakes_on(hard.say("tinomus bomunor sulen on"))
    == [`XX sulen doesn't mean "admire" (compare 8 and 11)`]
}
