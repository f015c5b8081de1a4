import ./english
import ./marks { Fault, lessons_to_review, mistakes_with_pairs }
import ./meaning { Owner, Phrase }
import ./puzzle { Stage }

// Marks a guess in the last audience, when all of the grammar has been taught.
fn mistakes(seed: Int, truth: Str, guess: Str) -> List<(Fault, Lesson)> {
  made = puzzle.generate(seed)
  mistakes_with_pairs(
    mark(made.tongue, made.audiences[3], english.read(truth), english.read(guess))
  )
}

test "each slip is traced to its own part" (seed: Int) {
  truth = "my cooks hate the pie"
  expect mistakes(seed, truth, truth) == []
  expect mistakes(seed, truth, "my cooks love the pie") == [(:misread, :topic(:affection))]
  expect mistakes(seed, truth, "my cooks hate the wig") == [(:misread, :noun(:pie))]
  expect mistakes(seed, truth, "your cooks hate the pie") == [(:misread, :owner(:my))]
  expect mistakes(seed, truth, "my cook hates the pie") == [(:misread, :plural)]
  expect mistakes(seed, truth, "my cooks hate the pies") == [(:imagined(:plural), :plural)]
  expect mistakes(seed, truth, "the pie hates my cooks") == [(:misread, :roles), (:misread, :roles)]
  expect mistakes(seed, truth, "my cooks do not hate the pie") is [(:imagined(_), :negation)]
  expect mistakes(seed, truth, "my cooks hate your pies").size == 2
}

test "every wrong translation has a mistake, and every mistake has a pair" (
  seed: Int,
  stage: Stage,
  guess: Statement,
  kept: (Bool, Bool, Bool),
) {
  made = puzzle.generate(seed)
  audience = made.audiences[Int(stage)]
  truth = audience.aside

  // A wholly random guess would seldom come near the truth.
  var near = guess
  if kept.0 { near.subject = truth.subject }
  if kept.1 { near.verb = truth.verb }
  if kept.2 { near.object = truth.object }
  lessons = lessons_to_review(mark(made.tongue, audience, truth, near))
  expect lessons.is_empty() == (near == truth)
  expect lessons.all(lesson => audience.teaches(lesson))
}

// Returns each way to say the phrase's noun or the other one.
fn phrases_near(phrase: Phrase, other: Phrase) -> List<Phrase> {
  owners: List<Owner?> = [none, :my, :your]
  [phrase.noun, other.noun]
    .flat_map(noun => owners.map(owner => Phrase { noun, owner }))
    .flat_map(singular => [singular, Phrase { ..singular, is_plural: true }])
}

// A model of what the player got wrong, which compares meanings and knows nothing of word parts.
fn misunderstood(truth: Statement, guess: Statement) -> Set<Lesson> {
  var lessons = Set<Lesson>()
  if guess.verb != truth.verb { lessons.add(:topic(truth.verb.topic)) }
  if guess.is_negated != truth.is_negated { lessons.add(:negation) }
  var compared = [(truth.subject, guess.subject), (truth.object, guess.object)]
  if (guess.object.noun, guess.subject.noun) == (truth.subject.noun, truth.object.noun) {
    lessons.add(:roles)
    compared = [(truth.subject, guess.object), (truth.object, guess.subject)]
  }

  for (said, guessed) in compared {
    if guessed.noun != said.noun { lessons.add(:noun(said.noun)) }
    if guessed.is_plural != said.is_plural { lessons.add(:plural) }
    if guessed.owner != said.owner and (said.owner else guessed.owner) is some(owner) {
      lessons.add(:owner(owner))
    }
  }

  lessons
}

test "every near guess is marked part by part, for just what it got wrong" {
  made = puzzle.generate(each(0..4))
  truth = english.read(each("your cooks do not trust the pie", "the duke dreads my geese"))
  parts = made.tongue.grammar.words(truth).flatten()
  verb = each(truth.verb, truth.verb.opposite(), meaning.Verb { ..truth.verb, topic: :esteem })
  is_negated = each(false, true)
  for subject in phrases_near(truth.subject, truth.object) {
    for object in phrases_near(truth.object, truth.subject) {
      guess = Statement { subject, verb, is_negated, object }
      marked = mark(made.tongue, made.audiences[3], truth, guess)
      expect Set.of(lessons_to_review(marked)) == misunderstood(truth, guess)

      spoken = marked.filter(row => row.verdict is not :mistake(:imagined(_), _))
      expect spoken.size == parts.size
      for at, part in parts {
        expect spoken[at].text == made.tongue.spelling(part)
        expect spoken[at].verdict == :right(part)
          or spoken[at].verdict == :mistake(:misread, lesson_of(part))
      }
    }
  }
}

test "imagining what hasn't been taught points to the root of that word" {
  made = puzzle.generate(1)
  (guess, lesson) = each(
    ("cooks hate poet", Lesson.noun(:cook)),
    ("cook hates my poet", Lesson.noun(:poet)),
    ("cook does not hate poet", Lesson.topic(:affection)),
  )
  marked =
    mark(made.tongue, made.audiences[0], english.read("cook hates poet"), english.read(guess))
  expect lessons_to_review(marked) == [lesson]
}
