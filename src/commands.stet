// Reads the commands that the player may type at any question. game.stet carries them out.
import ./tidying

pub type Command = repeat | notes(Text) | ask(Text) | hint | skip | help | quit

pub const command_help: List<Text> = [
  "notes        list every example so far",
  "notes TEXT   list those that contain TEXT, in either language",
  "notes 2 5    list those with these numbers",
  "ask TEXT     try a sentence of the tongue on the interpreter, for free",
  "hint         show a pair of examples that helps with this question",
  "skip         be told the answer, and move on",
  "help         show this list",
  "quit         leave the court",
]

pub spec fn is_just(line: Str, word: Str) -> Bool {
  tidying.words_of(line) is [only] and only == word
}

pub spec fn is_ask(line: Str) -> Bool { tidying.words_of(line) is ["ask", ..] }

pub spec fn is_command(line: Str) -> Bool {
  tidying.words_of(line) is [] | ["notes" | "ask", ..] | ["hint" | "skip" | "help" | "quit"]
}

pub fn read_command(line: Str) -> Command? {
  claim (result is not none) == is_command(line)
  claim (result is some(:ask(_))) == is_ask(line)
  claim (result is some(:skip)) == is_just(line, "skip")
  claim (result is some(:quit)) == is_just(line, "quit")

  words = tidying.words_of(line)
  match words {
    [] => :repeat
    ["notes", ..] => :notes(words[1..].join(" "))
    ["ask", ..] => :ask(words[1..].join(" "))
    ["hint"] => :hint
    ["skip"] => :skip
    ["help"] => :help
    ["quit"] => :quit
    else => none
  }
}
