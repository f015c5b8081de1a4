// Checks the command `ask`.
import ./english
import ./game { Game }
import ./helpers { after_skips, say, skip, text_of }
import ./meaning { Statement, Verb }
import ./puzzle { Mode }

const nonsense = "The interpreter can make nothing of that."
const refusal = "The interpreter can't help you just now."

// The line gets just that paragraph and the question, and leaves the game as it was.
fn Game.expect_answer(edit self, line: Str, paragraph: Str) {
  before = copy self
  lines = @respond(line).lines
  expect self == before
  expect lines[0] == "" and lines[1] == paragraph and lines[2..] == @respond("").lines
}

test "an asked sentence is translated, and doesn't join the notes" {
  var game = Game(1)
  for line in [
    "ask situs lumor sulan",
    "ASK Sit-us, lum-or sulan!",
    "ask,sit–us,lumor\u{a0}“sulan”",
  ] {
    game.expect_answer(line, `Interpreter: "The cook loves the carpet."`)
  }

  expect say(edit game, "") == `In English, what does "situs tinomor tubil" really mean?`
  expect say(edit game, "notes").count(" The ") == 7
}

test "an ask may use parts that haven't been heard" {
  var game = Game(1)
  game.expect_answer("ask bomunidusab mitanutor bud", `Interpreter: "My judges trust your pie."`)
}

test "an ask that isn't a sentence gets no translation, marks or pair" {
  var game = Game(1)
  for line in [
    "ask",
    "ask the cook loves the poet",
    "ask sulan situs lumor",
    "ask situs lum sulan",
  ] {
    game.expect_answer(line, nonsense)
  }

  game.expect_answer("ask {each("hates", "skip", "quit", "ask situs lumor sulan")}", nonsense)
  game.expect_answer("ask {"situs ".repeat(30)}", nonsense)
}

test "the interpreter can't help with an aside, or with the last reply" {
  var game = after_skips(1)
  for line in ["ask tinomus sitor sulan", "ask qqq", "ask"] { game.expect_answer(line, refusal) }
  expect say(edit game, "") == `In English, what does "tinomus sitor sulan" really mean?`
  _ = skip(edit game, 10)
  game.expect_answer("ask situs lumor sulan", refusal)
  expect say(edit game, "").starts_with(`The Queen whispers, "Enough tact."`)
}

test "a reply can be tried out with ask, for free" {
  var game = Game(1)
  for line in ["hates", "the poet loves the cook"] { _ = say(edit game, line) }
  game.expect_answer("ask situs nod sulan", nonsense)
  game.expect_answer("ask situs nodor sulan", `Interpreter: "The cook loves the duke."`)
  expect say(edit game, "").starts_with(`The Queen whispers, "Be gracious."`)
  expect say(edit game, "situs nodor sulan").starts_with("Well said.")
  expect skip(edit game, 9).contains("You got 3 of 12")
}

test "in the hard game, an ask gets no tally, and the same translation for the day's two roots" {
  var game = after_skips(3, mode: :hard)
  for line in ["ask nodus naror duris", "ask nodus naror dasur"] {
    game.expect_answer(line, `Interpreter: "The duke admires the wig."`)
  }

  expect say(edit game, "") == `In English, what does "nodus lumor dasur on" really mean?`
}

test "asking about the question's own sentence doesn't give its answer away" {
  var game = Game(1)
  for verb in ["tubil", "tubil on", "sulan", "sulan on"] {
    game.expect_answer("ask situs tinomor {verb}", `Interpreter: "The cook loves the poet."`)
  }
}

test "the interpreter makes plain praise of any asked sentence, at all but five questions" (
  seed: Int,
  said: Statement,
) {
  praise = Statement { ..said, verb: Verb { ..said.verb, is_kind: true }, is_negated: false }
  translation = "Interpreter: \"{english.write(praise)}\""
  language = puzzle.generate(seed).tongue
  var game = Game(seed, each(Mode.all))
  for question in 1..=12 {
    is_away = question is 2 | 5 | 8 | 11 | 12
    for joint in ["", "-"] {
      line = "ask {language.speak(said, joint)}"
      game.expect_answer(line, if is_away { refusal } else { translation })
      game.expect_answer("{line}q", if is_away { refusal } else { nonsense })
    }

    _ = say(edit game, "skip")
  }
}

test "no sentence begins with a vowel, so no reply is taken for an ask" (
  seed: Int,
  said: Statement,
) {
  expect puzzle.generate(seed).tongue.speak(said)[0] is not 'a' | 'e' | 'i' | 'o' | 'u'
}

test "the opening and help tell of ask" {
  var game = Game(1, each(Mode.all))
  expect text_of(game.opening()).contains("type ask and then the sentence")
  expect say(edit game, "help").contains(" ask TEXT ")
}
