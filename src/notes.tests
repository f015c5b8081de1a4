import ./game { Game }
import ./helpers { after_skips, blocks_of, daily_tallies, is_tally, say, sentences_on, skip }
import ./mode { Mode }
import ./player { read_example, read_tallies }

test "the notes list what has been heard, and can be searched in either language" {
  var game = Game(1)
  expect say(edit game, "notes").count(" The ") == 7
  expect say(edit game, "notes tubil").count(" The ") == 2
  expect say(edit game, "NOTES -or Tubil").count(" The ") == 2
  expect say(edit game, "notes the cook").count(" The ") == 1
  expect say(edit game, "notes zebra").contains("Nothing in your notes has that.")
  expect game.finished == 0
}

test "searching the notes doesn't see through the interpreter" {
  var game = Game(1)
  expect say(edit game, "notes hates").count(" The ") == 1
}

// The answer here is "My cooks dread your duke", and no example is translated with "dread".
test "the notes have a verb that no example translates" {
  var game = after_skips(10, seed: 0)
  verbs: List<Text> = [
    "",
    "Kind and rude verbs so far: love/hate, admire/despise, welcome/dread,",
    "trust/suspect.",
  ]

  negation: List<Text> = ["", "From example 8 on, a verb may be negated."]
  question: List<Text> = ["", `In English, what does "tuzatuv dimav bumurikob" really mean?`]
  expect game.respond("notes dread").lines == verbs + question
  lines = game.respond("notes").lines
  expect lines[27].starts_with("  26* ") and lines[28..] == verbs + negation + question
}

test "a search lists the verbs after its examples, if it's part of one of them" {
  var game = Game(1)
  expect game.respond("notes hate").lines[1..5] == [
    "Your notes. Only the daughter's opinions (*) can be taken as they stand.",
    "   7* nodus tinomor tubil  The duke hates the poet.",
    "",
    "Kind and rude verbs so far: love/hate.",
  ]

  cook = say(edit game, "notes cook")
  expect cook.contains("   2  ") and not cook.contains("verbs so far")
  expect say(edit game, "notes dread") == "Nothing in your notes has that.  {say(edit game, "")}"
}

test "a search lists the verbs so far exactly when one of them contains it" {
  var game = after_skips(each(0..12), seed: 0)
  pairs: List<Text> = ["love/hate", "admire/despise", "welcome/dread", "trust/suspect"]
  so_far = pairs[..=game.finished / 3]
  verbs = so_far.flat_map(pair => pair.split('/').list())
  var searches: List<Text> = ["", "cook", "kind", "love/hate", "love hate", "Ha-Te"]
  for word in pairs.flat_map(pair => pair.split('/').map(verb => "{verb}s")) {
    for end in 1..=word.size {
      for start in 0..end { searches.push_unique(word[start..end]) }
    }
  }

  question = game.respond("").lines.join(" ")
  for search in searches {
    lines = game.respond("notes {search}").lines
    rows = lines.filter(line => line.starts_with("  "))
    var expected = ""
    if not rows.is_empty() {
      expected += " Your notes. Only the daughter's opinions (*) can be taken as they stand. {rows.join(" ")} "
    }

    if verbs.any(verb => verb.contains(search.lower_ascii().replace("-", ""))) {
      expected += " Kind and rude verbs so far: {so_far.join(", ")}. "
    }

    if search == "" {
      expected += if game.finished < 3 {
        " No verb is negated yet. "
      } else {
        " From example 8 on, a verb may be negated. "
      }
    }

    if expected == "" { expected = " Nothing in your notes has that. " }
    expect lines.join(" ") == expected + question
  }
}

test "on day 1, the notes say that no verb is negated, but a search doesn't" {
  var game = Game(1)
  expect say(edit game, "notes")
    .ends_with("love/hate.  No verb is negated yet.  {say(edit game, "")}")
  expect not say(edit game, each("notes hate", "notes negated")).contains("negated")
}

test "from day 2, the notes say that negation begins at that day's first example" (seed: Int) {
  var game = Game(seed)
  listed =
    skip(edit game, 3).cut_text("as the interpreter tells it:").1 else panic("day 2 has begun")
  first = listed.trim().cut(' ').0
  while not game.is_over() {
    expect say(edit game, "notes").contains(" From example {first} on, a verb may be negated. ")
    _ = skip(edit game, 1)
  }
}

test "the notes have every tally so far, between the examples and the verbs" {
  var game = after_skips(3, mode: :hard)
  (tallies, question) = (daily_tallies(1), blocks_of(game.respond(""))[0])
  verbs: Text = "Kind and rude verbs so far: love/hate, admire/despise."
  notes = blocks_of(game.respond("notes"))
  expect notes[0].starts_with("Your notes. No opinion here can be taken as it stands. 1 ")
  expect sentences_on(game.respond("notes")).size == 13
  expect notes[1..]
    == [tallies[0], tallies[1], verbs, "From example 8 on, a verb may be negated.", question]
  expect sentences_on(game.respond("notes dasur")).size == 1
  expect blocks_of(game.respond("notes hate")) == [verbs, question]
  expect blocks_of(game.respond("notes fingers")) == ["Nothing in your notes has that.", question]
}

test "a search has just the tallies that name an example which it lists" {
  (seed, day) = (each(0..5), each(0..4))
  var game = after_skips(3 * day, seed, :hard)
  so_far = daily_tallies(seed).first_items(day + 1)
  words = sentences_on(game.respond("notes")).join(" ") + " loves the daughter unkind 1"
  for word in Set.of(words.words().map(word => "{word}")) {
    page = game.respond("notes {word}")
    listed = page.lines.filter_map(line => read_example(line)).map(((number, _)) => number - 1)
    expect blocks_of(page).filter(block => is_tally(block))
      == so_far.filter(tally => read_tallies(tally)[0].positions.any(at => listed.has(at)))
  }
}

// Returns the number of each example that the search lists, and the blocks that follow them.
fn look_up(edit game: Game, line: Str) -> (List<Int>, List<Text>) {
  page = game.respond(line)
  numbers = page.lines.filter_map(row => read_example(row)).map(((number, _)) => number)
  blocks = blocks_of(page)
  expect blocks.last() == blocks_of(game.respond("")).last()
  (numbers, blocks[..blocks.size - 1].filter(block => not block.starts_with("Your notes.")))
}

test "the examples of a tally can be looked up by number" {
  var game = Game(1, :hard)
  tally: Text = "His daughter counts on her fingers: of 2, 4 and 5, exactly one is unkind."
  expect look_up(edit game, "notes 2") == ([2], [tally])
  expect look_up(edit game, "notes 5, 2 and 4 2") == ([2, 4, 5], [tally])
  expect look_up(edit game, "notes 6 8") == ([6], [])
  for number in ["0", "8", "99999999999999999999999"] {
    expect look_up(edit game, "notes {number}") == ([], ["Nothing in your notes has that."])
  }
}

test "a number doesn't find the examples whose numbers contain it" {
  var game = after_skips(3, mode: :hard)
  expect look_up(edit game, "notes 1") == ([1], [])
  expect look_up(edit game, "notes 2 11") == ([2, 11], daily_tallies(1).first_items(2))
}

test "a number in the notes may have punctuation, a leading zero or a stray and" {
  (second, seventh) = (
    "2 nodus sitor sulan The duke loves the cook.",
    "7* nodus tinomor tubil The duke hates the poet.",
  )
  (search, row) = each(("#2", second), ("02", second), ("7*", seventh), ("7 and", seventh))
  var game = Game(1)
  expect blocks_of(game.respond("notes {search}")) == [
    "Your notes. Only the daughter's opinions (*) can be taken as they stand. {row}",
    say(edit game, ""),
  ]
}

type Number = Int where 0 <= it <= 40
type Separator = space | comma | conjunction

test "numbers find just the examples so far that have them, in either game" (
  seed: Int,
  question: u8,
  first: Number,
  rest: List<(Separator, Number)>,
) {
  var game = after_skips(Int(question) % 12, seed, each(Mode.all)), line = "notes {first}"
  for (separator, number) in rest { line += "{[" ", ",", " and "][Int(separator)]}{number}" }
  asked = [first] + rest.map(((_, number)) => number)

  (so_far, after) = look_up(edit game, "notes")
  wanted = so_far.filter(number => asked.has(number))
  var expected = after.filter(
    block => is_tally(block) and read_tallies(block)[0].positions.any(at => wanted.has(at + 1))
  )
  if wanted.is_empty() { expected = ["Nothing in your notes has that."] }
  before = copy game
  expect look_up(edit game, line) == (wanted, expected) and game == before
}

test "a number with anything else is searched for as text, and so is a lone and" {
  var game = after_skips(9, mode: :hard)
  line = each("notes 2 cook", "notes 1-2", "notes 1.2", "notes 2nd", "notes and")
  expect look_up(edit game, line) == ([], ["Nothing in your notes has that."])
}

test "a number that's too large for any example doesn't hide the rest" {
  var game = Game(1, :hard)
  expect look_up(edit game, "notes 99999999999999999999999 and 6") == ([6], [])
}
