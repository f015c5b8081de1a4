// What the tests share for playing a game and reading its pages. Most of them use seed 1, where
// "sulan" is "love", "tubil" is "hate", "duris" is "admire", "dasur" is "despise", and "on"
// negates.
import ./english
import ./game { Game }
import ./grammar { Part }
import ./meaning { Statement }
import ./mode { Mode }
import ./page { Page }
import ./player { read_example }

// Returns the whole page as one line, without the blank line that it begins with.
pub fn text_of(page: Page) -> Text {
  expect page.lines[0] == ""
  page.lines[1..].join(" ")
}

fn single_spaced(text: Str) -> Text { text.words().list().join(" ") }

// Returns each of the page's lines, with single spaces.
pub fn rows_of(page: Page) -> List<Text> { page.lines.map(line => single_spaced(line)) }

// Returns each paragraph, with any rows below it, as one line with single spaces.
pub fn blocks_of(page: Page) -> List<Text> {
  page.lines[1..].join("\n").split_text("\n\n").map(block => single_spaced(block))
}

// Returns the rows that mark a part or the order, and not those for spaces.
pub fn marks_on(rows: [Text]) -> List<Text> {
  rows.filter(line => line.cut(' ').0 is "ok" | "XX" and not line.contains("space"))
}

pub fn wrong_marks_on(rows: [Text]) -> List<Text> {
  marks_on(rows).filter(line => line.starts_with("XX"))
}

// Returns the two examples of each pair.
pub fn pairs_on(rows: [Text]) -> List<Text> {
  var examples = List<Text>()
  for at, line in rows {
    if line.starts_with("These differ only in") { examples.extend(rows[at + 1..at + 3]) }
  }

  examples
}

pub const love_pair: List<Text> = [
  "1 nodus tinomor sulan The duke loves the poet.",
  "7* nodus tinomor tubil The duke hates the poet.",
]

// Returns the text of the page that the line gets.
pub fn say(edit game: Game, line: Str) -> Text { text_of(game.respond(line)) }

// Returns the text of the page that the last skip gets.
pub fn skip(edit game: Game, questions: Int) -> Text {
  var text = ""
  for _ in 0..questions { text = say(edit game, "skip") }
  text
}

pub fn after_skips(questions: Int, seed: Int = 1, mode: Mode = :ordinary) -> Game {
  var game = Game(seed, mode)
  _ = skip(edit game, questions)
  game
}

// Returns the statement in the language that the current question is answered in.
fn as_answer(game: Game, statement: Statement) -> Text {
  if game.finished % 3 == 2 {
    game.puzzle.tongue.speak(statement)
  } else {
    english.write(statement)
  }
}

pub fn right_line(game: Game) -> Text { as_answer(game, game.answer()) }

// Returns the right line, but with the opposite verb.
pub fn wrong_line(game: Game) -> Text {
  as_answer(game, Statement { ..game.answer(), verb: game.answer().verb.opposite() })
}

// A word of a stray line. A stump is a part without its last letter.
pub type Scrap = part(Part) | stump(Part) | noise(Text)

pub fn line_of(game: Game, scraps: [Scrap]) -> Text {
  words = scraps.map(scrap => match scrap {
    :part(part) => "{game.puzzle.tongue.spelling(part)}"
    :stump(part) => {
      spelling = game.puzzle.tongue.spelling(part)
      "{spelling[..spelling.size - 1]}"
    }
    :noise(text) => "{text}"
  })

  words.join(" ")
}

pub fn sentences_on(page: Page) -> List<Text> {
  page.lines.filter_map(line => read_example(line)).map(((_, clue)) => clue.sentence)
}

pub fn is_tally(block: Str) -> Bool { block.starts_with("His daughter counts") }

// Returns each day's tally in the hard game, as it's first printed.
pub fn daily_tallies(seed: Int) -> List<Text> {
  var game = Game(seed, :hard)
  var blocks = blocks_of(game.opening())
  while not game.is_over() { blocks.append(blocks_of(game.respond("skip"))) }
  blocks.filter(block => is_tally(block))
}
