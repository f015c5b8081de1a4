// Checks the pages that mark a wrong reply. With seed 1, "sulan" is "love", "tubil" is "hate",
// "duris" is "admire", "dasur" is "despise", and "on" negates.
import ./game { Game }
import ./puzzle { Mode }

fn after_skips(questions: Int, seed: Int = 1, mode: Mode = :ordinary) -> Game {
  var game = Game(seed, mode)
  for _ in 0..questions { _ = game.respond("skip") }
  game
}

// Returns the page's lines, with single spaces.
fn Game.say(edit self, line: Str) -> List<Text> {
  @respond(line).lines.map(row => row.words().list().join(" "))
}

fn mistakes_on(page: [Text]) -> List<Text> { page.filter(line => line.starts_with("XX ")) }

// Returns the two examples of each pair.
fn pairs_on(page: [Text]) -> List<Text> {
  var rows = List<Text>()
  for at, line in page {
    if line.starts_with("These differ only in") { rows.extend(page[at + 1..at + 3]) }
  }

  rows
}

const love_pair: List<Text> = [
  "1 nodus tinomor sulan The duke loves the poet.",
  "7* nodus tinomor tubil The duke hates the poet.",
]

test "a slip in an earlier day's verb is marked against that verb" {
  var game = after_skips(5)
  typo = each("sulen", "suln", "sualn")
  page = game.say("tinomus bomunor {typo} on")
  expect mistakes_on(page) == ["XX {typo} doesn't mean \"love\" (compare 1 and 7)"]
  expect pairs_on(page) == love_pair
}

test "a slip in its negation leaves its root unblamed" {
  var game = after_skips(5, seed: 3)
  page = game.say("nuusulad bukus duleb")
  expect mistakes_on(page) == ["XX u doesn't belong here (compare 9 and 14)"]
  expect page.has(`ok sulad means "love"`)
}

test "a slip in the day's verb is marked against that, and so is any in the hard game" {
  var ordinary = after_skips(5), hard = after_skips(5, mode: :hard)
  expect mistakes_on(ordinary.say("tinomus bomunor dures on"))
    == [`XX dures doesn't mean "admire" (compare 10 and 12)`]
  expect mistakes_on(hard.say("tinomus bomunor sulen on"))
    == [`XX sulen doesn't mean "admire" (compare 8 and 11)`]
}

// Returns the last page.
fn Game.skip_to_end(edit self) -> Text {
  var last = ""
  while not @is_over() { last = @say("skip").join(" ") }
  last
}

fn spaces_on(page: [Text]) -> List<Text> { page.filter(line => line.contains("space")) }

test "a wrong space costs the point, but no part is blamed for it" {
  var game = after_skips(2)
  page = game.say(each("situs nodorsulan", "situsnodorsulan", "sit us nod or sulan"))
  expect page[1..7] == [
    "The ambassador looks blank. That isn't a sentence in his tongue.",
    `ok sit means "cook"`,
    "ok us marks the subject",
    `ok nod means "duke"`,
    "ok or marks the object",
    `ok sulan means "love"`,
  ]

  expect spaces_on(page) != [] and mistakes_on(page) == [] and pairs_on(page) == []
  expect game.say("situs nodor sulan")[1] == "Well said."
  expect game.skip_to_end().contains("You got 0 of 12")
}

test "each wrong space is pointed out" {
  var game = after_skips(2)
  expect spaces_on(game.say("sit usnodor su lan")) == [
    `A space doesn't belong between "sit" and "us".`,
    `A space is missing between "us" and "nodor".`,
    `A space doesn't belong between "su" and "lan".`,
  ]
}

test "a wrong part is marked beside a wrong space" {
  var game = after_skips(2)
  page = game.say("situs nodortubil")
  expect spaces_on(page) == [`A space is missing between "nodor" and "tubil".`]
  expect mistakes_on(page) == [`XX tubil doesn't mean "love" (compare 1 and 7)`]
  expect pairs_on(page) == love_pair
}

test "a negation that's wrongly joined to its verb, or parted from it, is out of its place" {
  (seed, line, mistake) = each(
    (
      1,
      "tinomus bomunor durison",
      "XX on marks negation, but isn't in its place (compare 11 and 13)",
    ),
    (3, "nu sulad bukus duleb", "XX nu marks negation, but isn't in its place (compare 9 and 14)"),
  )
  var game = after_skips(5, seed)
  page = game.say(line)
  expect mistakes_on(page) == [mistake] and pairs_on(page).size == 2 and spaces_on(page) == []
}

test "spaces that leave no root whole still cost nothing" {
  var game = after_skips(2)
  before = copy game
  expect game.say("si tus no dor su lan")[1].starts_with("None of that is a noun or a verb")
  expect game == before
}
