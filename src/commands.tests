// Checks what each command does. The tests of `notes` are in notes.tests.
import ./english
import ./evidence { lessons_in }
import ./game { Game }
import ./helpers { after_skips, rows_of, say, skip, text_of }
import ./meaning { Statement, Verb }
import ./mode { Mode }
import ./puzzle

test "a blank line repeats the question, and costs nothing" {
  var game = after_skips(each(0..3))
  question = ["does \"situs tinomor tubil\"", "does \"tinomus sitor sulan\"", "The Queen whispers"]
  expect say(edit game, each("", " \t")).contains(question[game.finished])
  expect not game.score.has_slipped
}

test "hints go through every pair that the answer needs, at every question" (seed: Int) {
  var game = Game(seed, each(Mode.all))
  while not game.is_over() {
    needed = lessons_in(game.answer()).size
    var hints = List<Text>()
    for _ in 0..=needed { hints.push(say(edit game, "hint")) }
    expect Set.of(hints).size == needed and hints[needed] == hints[0]
    _ = say(edit game, "skip")
  }
}

test "hints give the verb, the roles, the subject and the object in turn, and then start again" {
  var game = Game(1)
  verb = (`whether the root is "love" or "hate"`, "7*")
  for (difference, second) in [
    verb,
    ("who is the subject and who is the object", "4"),
    (`the root for "cook"`, "2"),
    (`the root for "poet"`, "2"),
    verb,
  ] {
    rows = rows_of(game.respond("hint"))
    expect rows[1] == "These differ only in {difference}:"
    expect rows[2].starts_with("1 ") and rows[3].starts_with("{second} ")
  }
}

test "skip gives the answer, help changes nothing, and quit ends the game" {
  var game = Game(1)
  expect say(edit game, "skip").contains("The cook hates the poet.")
  expect ["notes TEXT", "notes 2 5"].all(form => say(edit game, "help").contains(form))
  expect game.finished == 1 and not game.is_over()
  expect say(edit game, "quit").contains("--seed 1")
  expect game.is_over()
}

// Here "no-tes" means "does not admire".
test "a reply that begins with the word notes isn't taken for the command" {
  var game = after_skips(5, seed: 196538)
  expect say(edit game, "notes").contains("Your notes.")
  expect say(edit game, "notes nesut").contains("Your notes.")
  expect say(edit game, "notes sirut nesev")
    .contains("You said: \"The judge does not admire the tailor.\"")
  expect say(edit game, "notes nesut sirev").contains("Well said.")
}

const nonsense = "The interpreter can make nothing of that."
const refusal = "The interpreter can't help you just now."

// The line gets just that paragraph and the question, and leaves the game as it was.
fn Game.expect_answer(edit self, line: Str, paragraph: Str) {
  before = copy self
  lines = @respond(line).lines
  expect self == before
  expect lines[0] == "" and lines[1] == paragraph and lines[2..] == @respond("").lines
}

test "an asked sentence is translated, and doesn't join the notes" {
  var game = Game(1)
  for line in [
    "ask situs lumor sulan",
    "ASK Sit-us, lum-or sulan!",
    "ask,sit–us,lumor\u{a0}“sulan”",
  ] {
    game.expect_answer(line, `Interpreter: "The cook loves the carpet."`)
  }

  expect say(edit game, "") == `In English, what does "situs tinomor tubil" really mean?`
  expect say(edit game, "notes").count(" The ") == 7
}

test "an ask may use parts that haven't been heard" {
  var game = Game(1)
  game.expect_answer("ask bomunidusab mitanutor bud", `Interpreter: "My judges trust your pie."`)
}

test "an ask that isn't a sentence gets no translation, marks or pair" {
  var game = Game(1)
  for line in [
    "ask",
    "ask the cook loves the poet",
    "ask sulan situs lumor",
    "ask situs lum sulan",
  ] {
    game.expect_answer(line, nonsense)
  }

  game.expect_answer("ask {each("hates", "skip", "quit", "ask situs lumor sulan")}", nonsense)
  game.expect_answer("ask {"situs ".repeat(30)}", nonsense)
}

test "the interpreter can't help with an aside, or with the last reply" {
  var game = after_skips(1)
  for line in ["ask tinomus sitor sulan", "ask qqq", "ask"] { game.expect_answer(line, refusal) }
  expect say(edit game, "") == `In English, what does "tinomus sitor sulan" really mean?`
  _ = skip(edit game, 10)
  game.expect_answer("ask situs lumor sulan", refusal)
  expect say(edit game, "").starts_with(`The Queen whispers, "Enough tact."`)
}

test "a reply can be tried out with ask, for free" {
  var game = Game(1)
  for line in ["hates", "the poet loves the cook"] { _ = say(edit game, line) }
  game.expect_answer("ask situs nod sulan", nonsense)
  game.expect_answer("ask situs nodor sulan", `Interpreter: "The cook loves the duke."`)
  expect say(edit game, "").starts_with(`The Queen whispers, "Be gracious."`)
  expect say(edit game, "situs nodor sulan").starts_with("Well said.")
  expect skip(edit game, 9).contains("You got 3 of 12")
}

test "in the hard game, an ask gets no tally, and the same translation for the day's two roots" {
  var game = after_skips(3, mode: :hard)
  for line in ["ask nodus naror duris", "ask nodus naror dasur"] {
    game.expect_answer(line, `Interpreter: "The duke admires the wig."`)
  }

  expect say(edit game, "") == `In English, what does "nodus lumor dasur on" really mean?`
}

test "asking about the question's own sentence doesn't give its answer away" {
  var game = Game(1)
  for verb in ["tubil", "tubil on", "sulan", "sulan on"] {
    game.expect_answer("ask situs tinomor {verb}", `Interpreter: "The cook loves the poet."`)
  }
}

test "the interpreter makes plain praise of any asked sentence, at all but five questions" (
  seed: Int,
  said: Statement,
) {
  praise = Statement { ..said, verb: Verb { ..said.verb, is_kind: true }, is_negated: false }
  translation = "Interpreter: \"{english.write(praise)}\""
  language = puzzle.generate(seed).tongue
  var game = Game(seed, each(Mode.all))
  for question in 1..=12 {
    is_away = question is 2 | 5 | 8 | 11 | 12
    for joint in ["", "-"] {
      line = "ask {language.speak(said, joint)}"
      game.expect_answer(line, if is_away { refusal } else { translation })
      game.expect_answer("{line}q", if is_away { refusal } else { nonsense })
    }

    _ = say(edit game, "skip")
  }
}

test "no sentence begins with a vowel, so no reply is taken for an ask" (
  seed: Int,
  said: Statement,
) {
  expect puzzle.generate(seed).tongue.speak(said)[0] is not 'a' | 'e' | 'i' | 'o' | 'u'
}

test "the opening and help tell of ask" {
  var game = Game(1, each(Mode.all))
  expect text_of(game.opening()).contains("type ask and then the sentence")
  expect say(edit game, "help").contains(" ask TEXT ")
}
