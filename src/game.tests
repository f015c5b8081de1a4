fn Game.say(edit self, line: Str) -> Text { @respond(line).lines.join(" ") }

fn Game.right_line(self) -> Text {
  if @question() is :reply { @puzzle.tongue.speak(@answer()) } else { english.write(@answer()) }
}

fn Game.wrong_line(self) -> Text {
  wrong = Statement { ..@answer(), verb: @answer().verb.opposite() }
  if @question() is :reply { @puzzle.tongue.speak(wrong) } else { english.write(wrong) }
}

test "a right answer moves on, and a wrong one is explained and asked again" (seed: Int) {
  var game = Game(seed)
  for finished in 0..12 {
    expect game.say(game.wrong_line()).contains("These differ only in whether the root is")
    expect game.finished == finished
    _ = game.say(game.right_line())
  }

  expect game.is_over()
}

test "the opinion alone answers a translated remark, but not an aside" {
  var game = Game(1)
  expect game.say("hates").contains("sit-us tinom-or tubil  =  The cook hates the poet.")
  expect game.say("loves").contains("Say who has the opinion")
  expect game.finished == 1
}

test "a grammatical reply that's wrong is translated back" {
  var game = Game { ..Game(1), finished: 2 }
  expect game.say("tarus sitor tubil").contains("You said: \"The statue hates the cook.\"")
  expect game.say("nodor situs sulan").contains("That isn't a sentence in his tongue.")
}

test "unreadable English is explained" {
  var game = Game(1)
  expect game.say("the cook eats the poet").contains("The verbs so far are love, hate.")
  expect game.say("the queen hates the poet").contains("I can't place \"the queen\".")
}

test "any line at any question gets an answer" (seed: Int, question: u8, line: Text) {
  var game = Game { ..Game(seed), finished: Int(question) % 12 }
  expect not game.say(line).is_blank()
}
