// What the tests share for playing a game and reading its pages. Most of them use seed 1, where
// "sulan" is "love", "tubil" is "hate", "duris" is "admire", "dasur" is "despise", and "on"
// negates.
import ./game { Game }
import ./page { Page }
import ./puzzle { Mode }

// Returns the whole page as one line, without the blank line that it begins with.
pub fn text_of(page: Page) -> Text {
  expect page.lines[0] == ""
  page.lines[1..].join(" ")
}

fn single_spaced(text: Str) -> Text { text.words().list().join(" ") }

// Returns each of the page's lines, with single spaces.
pub fn rows_of(page: Page) -> List<Text> { page.lines.map(line => single_spaced(line)) }

// Returns each paragraph, with any rows below it, as one line with single spaces.
pub fn blocks_of(page: Page) -> List<Text> {
  page.lines[1..].join("\n").split_text("\n\n").map(block => single_spaced(block))
}

// Returns the text of the page that the line gets.
pub fn say(edit game: Game, line: Str) -> Text { text_of(game.respond(line)) }

// Returns the text of the page that the last skip gets.
pub fn skip(edit game: Game, questions: Int) -> Text {
  var text = ""
  for _ in 0..questions { text = say(edit game, "skip") }
  text
}

pub fn after_skips(questions: Int, seed: Int = 1, mode: Mode = :ordinary) -> Game {
  var game = Game(seed, mode)
  _ = skip(edit game, questions)
  game
}
