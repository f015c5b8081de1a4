import ./game { Game }
import ./helpers { right_line, skip }
import ./puzzle

fn grammar_rows(seed: Int) -> List<Text> {
  var page = Page()
  add_grammar(edit page, puzzle.generate(seed).tongue)
  copy page.lines[2..]
}

test "the grammar describes the language that was spoken" {
  sample = english.read("my judges do not trust your cooks")
  expect puzzle.generate(2).tongue.speak(sample, "-") == "dab-ok-at-ul tek-eb-od-ul ta bovot ar"
  expect grammar_rows(2) == [
    "  Order     object, subject, verb",
    "  Endings   -eb my, -ok your; then -od subject, -at object; then -ul plural",
    "  Negation  ta VERB ar",
    "  Verbs     bevet love, rus hate",
    "            tusek admire, kad despise",
    "            sotab welcome, vabus dread",
    "            bovot trust, bal suspect",
  ]
}

test "a prefix is shown joined to its verb" { expect grammar_rows(3)[2] == "  Negation  nu-VERB" }

test "the title changes at 5, 9 and 12 points" {
  score = each(1..=12)
  expect (title(score) != title(score - 1)) == (score is 5 | 9 | 12)
}

test "the Queen's title for the player goes by the score" {
  (points, name) = each(
    (4, "Assistant to the Ambassador's Daughter"),
    (5, "Under-Secretary for Plain Speaking"),
    (8, "Under-Secretary for Plain Speaking"),
    (9, "Keeper of the Queen's Insults"),
    (11, "Keeper of the Queen's Insults"),
  )
  var game = Game(1)
  for _ in 0..points { _ = game.respond(right_line(game)) }
  expect skip(edit game, 12 - points)
    .ends_with("You got {points} of 12 at the first try, with no hint. The Queen names you {name}.")
}

test "the hard game's confession has the child's former remarks, and its score names the game" {
  var game = Game(1, :hard), lines = List<Text>()
  answers = [
    "hates",
    "the poet loves the cook",
    "situs nodor sulan",
    "does not despise",
    "the cook does not love the wig",
    "tinomus bomunor duris on",
    "do not welcome",
    "the bishop does not admire the carpets",
    "bomunusab lumorab rumul on",
    "do not trust",
    "my judge does not welcome your pies",
    "sitidusab lumutor rim",
  ]

  for answer in answers { lines = game.respond(answer).lines }
  confessed = lines.filter(line => line.trim().cut(' ').0.to_int() is not none)
  expect confessed.size == 15 and confessed.any(line => line.ends_with("The duke hates the poet."))
  expect lines.any(
    line => line.starts_with("In the hard game, you got 12 of 12 at the first try, with no hint.")
  )
}
