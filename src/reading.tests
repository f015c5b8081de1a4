import ./english
import ./evidence { teaches }
import ./marks { Fault, lessons_to_review, mistakes_in }
import ./puzzle { Stage }

// Marks a guess in the last audience, when all of the grammar has been taught.
fn mistakes(seed: Int, truth: Str, guess: Str) -> List<(Fault, Lesson)> {
  made = puzzle.generate(seed)
  mistakes_in(
    mark(made.tongue, made.audiences[3].examples, english.read(truth), english.read(guess))
  )
}

test "each slip is traced to its own part" (seed: Int) {
  truth = "my cooks hate the pie"
  expect mistakes(seed, truth, truth) == []
  expect mistakes(seed, truth, "my cooks love the pie") == [(:misread, :topic(:affection))]
  expect mistakes(seed, truth, "my cooks hate the wig") == [(:misread, :noun(:pie))]
  expect mistakes(seed, truth, "your cooks hate the pie") == [(:misread, :owner(:my))]
  expect mistakes(seed, truth, "my cook hates the pie") == [(:misread, :plural)]
  expect mistakes(seed, truth, "my cooks hate the pies") == [(:imagined(:plural), :plural)]
  expect mistakes(seed, truth, "the pie hates my cooks") == [(:misread, :roles), (:misread, :roles)]
  expect mistakes(seed, truth, "my cooks do not hate the pie") is [(:imagined(_), :negation)]
  expect mistakes(seed, truth, "my cooks hate your pies").size == 2
}

test "every wrong translation has a mistake, and every mistake has a pair" (
  seed: Int,
  stage: Stage,
  guess: Statement,
  kept: (Bool, Bool, Bool),
) {
  made = puzzle.generate(seed)
  audience = made.audiences[Int(stage)]
  truth = audience.aside

  // A wholly random guess would seldom come near the truth.
  var near = guess
  if kept.0 { near.subject = truth.subject }
  if kept.1 { near.verb = truth.verb }
  if kept.2 { near.object = truth.object }
  lessons = lessons_to_review(mark(made.tongue, audience.examples, truth, near))
  expect lessons.is_empty() == (near == truth)
  expect lessons.all(lesson => teaches(audience.examples, lesson))
}
