import ./game { Game }
import ./helpers { right_line, say }

test "a perfect game scores every question" (seed: Int) {
  var game = Game(seed), last_page = ""
  while not game.is_over() { last_page = say(edit game, right_line(game)) }
  expect last_page.contains("You got 12 of 12") and last_page.contains("Royal Interpreter")
}

test "a mistake, a hint or a skip costs that question's point, and nothing else does" {
  var game = Game(1)
  for line in ["loves", "hates", "hint", "poet loves cook", "skip", "notes", "help", "", "eh?"] {
    _ = say(edit game, line)
  }

  var last_page = ""
  while not game.is_over() { last_page = say(edit game, right_line(game)) }
  expect last_page.contains("You got 9 of 12")
}
