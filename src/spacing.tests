// Checks the pages that mark a reply with wrong spaces.
import ./helpers {
  after_skips, blocks_of, love_pair, marks_on, pairs_on, rows_of, say, skip, wrong_marks_on,
}
import ./meaning { Statement, Topic }
import ./mode { Mode }
import ./puzzle { Stage }

fn spaces_on(page: [Text]) -> List<Text> { page.filter(line => line.contains("space")) }

test "a wrong space costs the point, but no part is blamed for it" {
  var game = after_skips(2)
  page = rows_of(game.respond(each("situs nodorsulan", "situsnodorsulan", "sit us nod or sulan")))
  expect page[1..7] == [
    "The ambassador looks blank. That isn't a sentence in his tongue.",
    `ok sit means "cook"`,
    "ok us marks the subject",
    `ok nod means "duke"`,
    "ok or marks the object",
    `ok sulan means "love"`,
  ]

  expect spaces_on(page) != [] and wrong_marks_on(page) == [] and pairs_on(page) == []
  expect game.respond("situs nodor sulan").lines[1] == "Well said."
  expect skip(edit game, 9).contains("You got 0 of 12")
}

test "each wrong space is pointed out" {
  var game = after_skips(2)
  expect spaces_on(rows_of(game.respond("sit usnodor su lan"))) == [
    `XX ... a space doesn't belong between "sit" and "us"`,
    `XX ... a space is missing between "us" and "nodor"`,
    `XX ... a space doesn't belong between "su" and "lan"`,
  ]
}

test "a wrong part is marked beside a wrong space" {
  var game = after_skips(2)
  page = rows_of(game.respond("situs nodortubil"))
  expect spaces_on(page) == [`XX ... a space is missing between "nodor" and "tubil"`]
  expect wrong_marks_on(page) == [`XX tubil doesn't mean "love" (compare 1 and 7)`]
  expect pairs_on(page) == love_pair
}

test "a negation that's wrongly joined to its verb, or parted from it, is out of its place" {
  (seed, line, mistake) = each(
    (
      1,
      "tinomus bomunor durison",
      "XX on marks negation, but isn't in its place (compare 11 and 13)",
    ),
    (3, "nu sulad bukus duleb", "XX nu marks negation, but isn't in its place (compare 9 and 14)"),
  )
  var game = after_skips(5, seed)
  page = rows_of(game.respond(line))
  expect wrong_marks_on(page) == [mistake] and pairs_on(page).size == 2 and spaces_on(page) == []
}

test "a misplaced negation is marked before a missing space, and only it has a pair" {
  var game = after_skips(5)
  page = rows_of(game.respond("tinomus bomunorsulanon"))
  expect page.filter(row => row.starts_with("XX")) == [
    "XX on marks negation, but isn't in its place (compare 11 and 13)",
    `XX ... a space is missing between "bomunor" and "sulanon"`,
  ]

  expect page.has(`ok sulan means "love"`)
  expect pairs_on(page).map(row => row.cut(' ').0) == ["11", "13*"]
}

test "in the hard game, an earlier day's verb is marked beside a missing space" {
  var game = after_skips(5, mode: :hard)
  page = game.respond("tinomusbomunor sulan on")
  expect rows_of(page).filter(row => row.starts_with("XX")) == [
    `XX sulan doesn't mean "admire" (compare 8 and 11)`,
    `XX ... a space is missing between "tinomus" and "bomunor"`,
  ]

  expect pairs_on(rows_of(page)).map(row => row.cut(' ').0) == ["8", "11"]
  expect blocks_of(page)[2]
    == "His daughter counts on her fingers: of 3, 11 and 12, exactly two are unkind."
}

test "a sentence that's spaced as twelve words is a speech, and costs nothing" {
  var game = after_skips(2)
  expect say(edit game, "sit u s n o d o r s u l an")
    == "That's a speech. One short sentence will do."
  expect say(edit game, "situs nodor sulan").starts_with("Well said.")
  expect skip(edit game, 9).contains("You got 1 of 12")
}

test "a sentence that's spaced as eleven words is marked, and costs the point" {
  var game = after_skips(2)
  page = rows_of(game.respond("sit u s n o d o r s u lan"))
  expect marks_on(page).size == 5 and wrong_marks_on(page) == [] and pairs_on(page) == []
  expect spaces_on(page).size == 8 and spaces_on(page).all(row => row.contains("doesn't belong"))
  expect say(edit game, "situs nodor sulan").starts_with("Well said.")
  expect skip(edit game, 9).contains("You got 0 of 12")
}

test "spaces that leave no root whole still cost nothing" {
  var game = after_skips(2)
  before = copy game
  expect say(edit game, "si tus no dor su lan").starts_with("None of that is a noun or a verb")
  expect game == before
}

// Returns the letters, with a space before each of these positions.
fn spaced_at(letters: Str, breaks: Set<Int>) -> Text {
  var line = ""
  for at in 0..letters.size {
    if breaks.has(at) { line.add(" ") }
    line.add(letters[at..=at])
  }

  line
}

fn toggle(edit breaks: Set<Int>, at: Int) {
  if breaks.has(at) { _ = breaks.swap_remove(at) } else { breaks.add(at) }
}

// Where a space is put in or taken out. An edge is that of a word or a negation.
type Toggle = at_edge(u8) | anywhere(u8)
type Toggles = List<Toggle> where 1 <= it.size <= 5

test "however a sentence is spaced, each wrong space is named, and its parts are marked the same" (
  seed: Int,
  mode: Mode,
  stage: Stage,
  topic: Topic,
  other: Statement?,
  toggles: Toggles,
) {
  made = puzzle.generate(seed, mode)
  said = other else made.audiences[Int(stage)].brief.on_topic(topic)
  var letters = "", right = Set<Int>(), at_negation = Set<Int>(), parts = 0
  for word in made.tongue.grammar.words(said) {
    if letters != "" { right.add(letters.size) }
    for part in word {
      if part is :not_after { at_negation.add(letters.size) }
      letters.add(made.tongue.spelling(part))
      if part is :not_before { at_negation.add(letters.size) }
      parts += 1
    }
  }

  // A space between a verb and its negation is a matter of grammar, so the mended line keeps it.
  var typed = copy right, mended = copy right
  edges = right.union(at_negation).keys()
  for place in toggles {
    at = match place {
      :at_edge(choice) => edges[Int(choice) % edges.size]
      :anywhere(choice) => 1 + Int(choice) % (letters.size - 1)
    }

    toggle(edit typed, at)
    if at_negation.has(at) { toggle(edit mended, at) }
  }

  line = spaced_at(letters, typed)
  if typed == mended or not made.tongue.has_root_in(line) { return }
  var game = after_skips(3 * Int(stage) + 2, seed, mode)
  page = rows_of(game.respond(line))
  expect page[1] == "The ambassador looks blank. That isn't a sentence in his tongue."

  cuts = [0] + typed.union(mended).keys().sorted() + [letters.size]
  var spaces = List<Text>()
  for at in 1..cuts.size - 1 {
    if typed.has(cuts[at]) == mended.has(cuts[at]) { continue }
    fault = if typed.has(cuts[at]) { "doesn't belong" } else { "is missing" }
    (before, after) = (letters[cuts[at - 1]..cuts[at]], letters[cuts[at]..cuts[at + 1]])
    spaces.push("XX ... a space {fault} between \"{before}\" and \"{after}\"")
  }

  expect spaces_on(page) == spaces

  // The question is still open, so the mended line is an answer to it.
  mended_page = rows_of(game.respond(spaced_at(letters, mended)))
  if mended_page[1] == "Well said." {
    expect marks_on(page).size == parts and wrong_marks_on(page) == [] and pairs_on(page) == []
  } else {
    expect spaces_on(mended_page) == []
    expect marks_on(page) == marks_on(mended_page) and pairs_on(page) == pairs_on(mended_page)
  }
}
