// Checks the hard game's pages.
import ./game { Game }
import ./helpers { after_skips, blocks_of, say, skip, text_of }
import ./page { Page }
import ./player { read_example, read_tallies }
import ./puzzle

fn sentences_on(page: Page) -> List<Text> {
  page.lines.filter_map(line => read_example(line)).map(((_, clue)) => clue.sentence)
}

// Returns each day's tally, as it's first printed.
fn daily_tallies(seed: Int) -> List<Text> {
  var game = Game(seed, :hard)
  var blocks = blocks_of(game.opening())
  while not game.is_over() { blocks.append(blocks_of(game.respond("skip"))) }
  blocks.filter(block => is_tally(block))
}

fn is_tally(block: Str) -> Bool { block.starts_with("His daughter counts") }

fn is_pair(block: Str, one: Str, other: Str, translation: Str) -> Bool {
  block.starts_with("These differ only in")
    and [one, other].all(sentence => block.contains(" {sentence} {translation}"))
}

fn is_esteem_pair(block: Str) -> Bool {
  is_pair(block, "bomunus tinomor duris", "bomunus tinomor dasur", "The judge admires the poet.")
}

test "the hard game's day 1 has seven flattered examples, and then a tally" {
  var game = Game(1, :hard)
  opening = game.opening()
  [title, .., listed, tally, remark, _] = blocks_of(opening) else panic("a day is longer than that")
  expect title == "THE FLATTERING INTERPRETER (seed 1, hard)"
  sentences = sentences_on(opening)
  expect sentences.size == 7 and listed.count(" loves ") == 7 and not listed.contains("*")
  expect listed.contains("nodus tinomor tubil The duke loves the poet.")
  [count] = read_tallies(tally) else panic("the tally follows the examples")
  expect count.unkind == count.positions.count(at => sentences[at].ends_with("tubil"))
  expect remark.contains(`"situs tinomor tubil"`)
  expect blocks_of(game.respond("quit"))
    == ["You slip away. To meet this ambassador again, use --seed 1 --hard."]
}

test "day 2's tally has an old verb and a negation" {
  var game = after_skips(2, mode: :hard)
  day = game.respond("skip")
  sentences = sentences_on(Game(1, :hard).opening()) + sentences_on(day)
  expect sentences.size == 13
  [count] = read_tallies(text_of(day)) else panic("a day has one tally")
  named = count.positions.map(at => sentences[at])
  expect named.any(sentence => sentence.contains("sulan") or sentence.contains("tubil"))
  expect named.any(sentence => sentence.ends_with(" on"))
  unkind = ["tubil", "dasur", "sulan on", "duris on"]
  expect count.unkind == named.count(sentence => unkind.any(verb => sentence.ends_with(verb)))
}

test "the opening and help explain the tally, in the hard game alone" {
  is_hard = each(false, true)
  var game = Game(1, if is_hard { :hard } else { :ordinary })
  for blocks in [blocks_of(game.opening()), blocks_of(game.respond("help"))] {
    expect blocks.any(block => block.contains("tally")) == is_hard
    expect blocks.any(block => block.contains("A sentence is unkind if")) == is_hard
  }
}

test "the hard game's confession has the child's former remarks, and its score names the game" {
  var game = Game(1, :hard), lines = List<Text>()
  answers = [
    "hates",
    "the poet loves the cook",
    "situs nodor sulan",
    "does not despise",
    "the cook does not love the wig",
    "tinomus bomunor duris on",
    "do not welcome",
    "the bishop does not admire the carpets",
    "bomunusab lumorab rumul on",
    "do not trust",
    "my judge does not welcome your pies",
    "sitidusab lumutor rim",
  ]

  for answer in answers { lines = game.respond(answer).lines }
  confessed = lines.filter(line => line.trim().cut(' ').0.to_int() is not none)
  expect confessed.size == 15 and confessed.any(line => line.ends_with("The duke hates the poet."))
  expect lines.any(
    line => line.starts_with("In the hard game, you got 12 of 12 at the first try, with no hint.")
  )
}

test "in the hard game, the Queen asks for one of today's verbs" {
  var game = after_skips(5, mode: :hard)
  expect blocks_of(game.respond(""))[0]
    .ends_with("Take any kind verb, and negate it. It must be one of today's verbs.")
  [marks, pair, tally, _] =
    blocks_of(game.respond("tinomus bomunor sulan on")) else panic("it's one mistake")
  expect marks.count("XX") == 1 and marks.contains(`XX sulan doesn't mean "admire"`)
  expect is_esteem_pair(pair) and tally == daily_tallies(1)[1]
  expect say(edit game, "tinomus bomunor duris on").starts_with("Well said.")
  _ = skip(edit game, 5)
  expect blocks_of(game.respond("skip"))
    .any(block => block.starts_with("In the hard game, you got 0 of 12"))
}

test "in the ordinary game, the Queen allows an earlier day's verb" {
  var game = after_skips(5)
  expect blocks_of(game.respond(""))[0].ends_with("Take any kind verb, and negate it.")
  expect say(edit game, "tinomus bomunor sulan on").starts_with("Well said.")
}

test "a misread root gets its pair and a tally, but a misread negation just its pair" {
  var game = after_skips(3, mode: :hard)
  [root_marks, roots, tally, _] =
    blocks_of(game.respond("does not admire")) else panic("a tally follows the pair")
  expect root_marks.count("XX") == 1 and root_marks.contains("XX dasur ")
  expect is_esteem_pair(roots) and tally == daily_tallies(1)[1]

  [marks, pair, _] = blocks_of(game.respond("despises")) else panic("no tally follows the pair")
  expect marks.count("XX") == 1 and marks.contains("XX on ")
  expect is_pair(pair, "nodus bomunor sulan", "nodus bomunor sulan on", "The duke loves the judge.")
}

test "a hint about an old verb has that verb's tally, and not today's" {
  var game = after_skips(4, mode: :hard)
  [pair, tally, question] = blocks_of(game.respond("hint")) else panic("one tally follows the pair")
  expect pair.contains("sulan") and pair.contains("tubil") and tally == daily_tallies(1)[0]
  expect question.contains("situs naror sulan on")
}

test "a tally follows each pair for a verb's root, and nothing else" (seed: Int) {
  tallies = daily_tallies(seed)
  var game = Game(seed, :hard), seen = Set<Text>()
  while not game.is_over() {
    stray = sentences_on(game.respond("notes"))[0]
    for line in ["hint", "hint", "hint", "hint", "my pies don't suspect the wig", stray[..]] {
      var due: Text? = none
      for block in blocks_of(game.respond(line)) {
        expect if due is some(tally) { block == tally } else { not is_tally(block) }
        if is_tally(block) { seen.add(block) }
        day = ["love", "admire", "welcome", "trust"].find_where(
          verb => block.starts_with("These differ only in whether the root is \"{verb}")
        )
        due = day.map(at => tallies[at])
      }
    }

    _ = skip(edit game, 1)
  }

  expect seen == Set.of(tallies)
}

test "the notes have every tally so far, between the examples and the verbs" {
  var game = after_skips(3, mode: :hard)
  (tallies, question) = (daily_tallies(1), blocks_of(game.respond(""))[0])
  verbs: Text = "Kind and rude verbs so far: love/hate, admire/despise."
  notes = blocks_of(game.respond("notes"))
  expect notes[0].starts_with("Your notes. No opinion here can be taken as it stands. 1 ")
  expect sentences_on(game.respond("notes")).size == 13
  expect notes[1..]
    == [tallies[0], tallies[1], verbs, "From example 8 on, a verb may be negated.", question]
  expect sentences_on(game.respond("notes dasur")).size == 1
  expect blocks_of(game.respond("notes hate")) == [verbs, question]
  expect blocks_of(game.respond("notes fingers")) == ["Nothing in your notes has that.", question]
}

test "a search has just the tallies that name an example which it lists" {
  (seed, day) = (each(0..5), each(0..4))
  var game = after_skips(3 * day, seed, :hard)
  so_far = daily_tallies(seed).first_items(day + 1)
  words = sentences_on(game.respond("notes")).join(" ") + " loves the daughter unkind 1"
  for word in Set.of(words.words().map(word => "{word}")) {
    page = game.respond("notes {word}")
    listed = page.lines.filter_map(line => read_example(line)).map(((number, _)) => number - 1)
    expect blocks_of(page).filter(block => is_tally(block))
      == so_far.filter(tally => read_tallies(tally)[0].positions.any(at => listed.has(at)))
  }
}

// Returns the number of each example that the search lists, and the blocks that follow them.
fn Game.search(edit self, line: Str) -> (List<Int>, List<Text>) {
  page = @respond(line)
  numbers = page.lines.filter_map(row => read_example(row)).map(((number, _)) => number)
  blocks = blocks_of(page)
  expect blocks.last() == blocks_of(@respond("")).last()
  (numbers, blocks[..blocks.size - 1].filter(block => not block.starts_with("Your notes.")))
}

test "the examples of a tally can be looked up by number" {
  var game = Game(1, :hard)
  tally: Text = "His daughter counts on her fingers: of 2, 4 and 5, exactly one is unkind."
  expect game.search("notes 2") == ([2], [tally])
  expect game.search("notes 5, 2 and 4 2") == ([2, 4, 5], [tally])
  expect game.search("notes 6 8") == ([6], [])
  for number in ["0", "8", "99999999999999999999999"] {
    expect game.search("notes {number}") == ([], ["Nothing in your notes has that."])
  }
}

test "a number doesn't find the examples whose numbers contain it" {
  var game = after_skips(3, mode: :hard)
  expect game.search("notes 1") == ([1], [])
  expect game.search("notes 2 11") == ([2, 11], daily_tallies(1).first_items(2))
}

type Number = Int where 0 <= it <= 40
type Separator = space | comma | conjunction

test "numbers find just the examples so far that have them, in either game" (
  seed: Int,
  question: u8,
  first: Number,
  rest: List<(Separator, Number)>,
) {
  var game = after_skips(Int(question) % 12, seed, each(puzzle.Mode.all)), line = "notes {first}"
  for (separator, number) in rest { line += "{[" ", ",", " and "][Int(separator)]}{number}" }
  asked = [first] + rest.map(((_, number)) => number)

  (so_far, after) = game.search("notes")
  wanted = so_far.filter(number => asked.has(number))
  var expected = after.filter(
    block => is_tally(block) and read_tallies(block)[0].positions.any(at => wanted.has(at + 1))
  )
  if wanted.is_empty() { expected = ["Nothing in your notes has that."] }
  before = copy game
  expect game.search(line) == (wanted, expected) and game == before
}

test "a number with anything else is searched for as text, and so is a lone and" {
  var game = after_skips(9, mode: :hard)
  line = each("notes 2 cook", "notes 1-2", "notes 1.2", "notes 2nd", "notes and")
  expect game.search(line) == ([], ["Nothing in your notes has that."])
}

test "a number that's too large for any example doesn't hide the rest" {
  var game = Game(1, :hard)
  expect game.search("notes 99999999999999999999999 and 6") == ([6], [])
}
