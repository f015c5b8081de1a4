import ./puzzle

fn grammar_rows(seed: Int) -> List<Text> {
  var page = Page()
  add_grammar(edit page, puzzle.generate(seed).tongue)
  copy page.lines[2..]
}

test "the grammar describes the language that was spoken" {
  sample = english.read("my judges do not trust your cooks")
  expect puzzle.generate(2).tongue.speak(sample, "-") == "dab-ok-at-ul tek-eb-od-ul ta bovot ar"
  expect grammar_rows(2) == [
    "  Order     object, subject, verb",
    "  Endings   -eb my, -ok your; then -od subject, -at object; then -ul plural",
    "  Negation  ta VERB ar",
    "  Verbs     bevet love, rus hate",
    "            tusek admire, kad despise",
    "            sotab welcome, vabus dread",
    "            bovot trust, bal suspect",
  ]
}

test "a prefix is shown joined to its verb" { expect grammar_rows(3)[2] == "  Negation  nu-VERB" }

test "the title changes at 5, 9 and 12 points" {
  score = each(1..=12)
  expect (title(score) != title(score - 1)) == (score is 5 | 9 | 12)
}
