import ./detective { Clue, possible_opinions }

fn answers(audience: Audience) -> List<Statement> {
  [audience.remark, audience.aside, audience.model_reply()]
}

test "a seed always gives the same puzzle" (seed: Int) { expect generate(seed) == generate(seed) }

test "different seeds give different puzzles" {
  openings = List.filled_by(50, seed => {
    puzzle = generate(seed)
    puzzle.tongue.speak(puzzle.audiences[0].remark)
  })

  expect Set.of(openings).size == 50
}

test "the child makes a few remarks, all blunt" (seed: Int) {
  remarks = generate(seed).audiences[3].examples.filter(example => example.speaker is :child)
  expect remarks.size == 5
  expect remarks.all(remark => remark.statement.is_unkind())
}

test "each audience adds a handful of examples, and keeps the numbers of the old ones" (seed: Int) {
  var heard = List<Example>()
  for audience in generate(seed).audiences {
    expect audience.examples[..audience.first_new] == heard
    expect 4 <= audience.examples.size - heard.size <= 9
    heard = audience.examples
  }

  expect Set.of(heard.map(example => example.statement)).size == heard.size
}

test "all that's heard has been taught" (seed: Int) {
  for audience in generate(seed).audiences {
    for statement in audience.examples.map(example => example.statement) + answers(audience) {
      expect lessons_in(statement).all(lesson => teaches(audience.examples, lesson))
    }
  }
}

test "no answer can be copied from an example, and each audience hides an insult" (seed: Int) {
  for audience in generate(seed).audiences {
    expect audience.remark.is_unkind() or audience.aside.is_unkind()
    for answer in answers(audience) {
      expect not audience.examples.any(
        example => example.statement.subject.noun == answer.subject.noun
          and example.statement.object.noun == answer.object.noun
      )
    }
  }
}

test "no two questions are about the same subject and object" (seed: Int) {
  asked = generate(seed).audiences.flat_map(answers)
  expect Set.of(asked.map(answer => (answer.subject.noun, answer.object.noun))).size == 12
}

fn clues(language: Tongue, examples: [Example]) -> List<Clue> {
  examples.map(example => Clue {
    sentence: language.speak(example.statement),
    translation: example.translation(),
    is_from_child: example.speaker is :child,
  })
}

// Says whether every language that explains the examples agrees with the puzzle on each answer, and
// on the three opinions that it might be mistaken for.
fn is_settled(language: Tongue, audience: Audience, examples: [Example]) -> Bool {
  has_negation = audience.stage is not :gate
  theories = detective.theories(clues(language, examples), has_negation)
  needed = answers(audience).flat_map(answer => possible_opinions(answer, has_negation))
  not theories.is_empty()
    and theories.all(
      theory => needed.all(statement => theory.say(statement) == language.speak(statement))
    )
}

test "the examples settle every answer" {
  puzzle = generate(each(0..100))
  for audience in puzzle.audiences {
    expect is_settled(puzzle.tongue, audience, audience.examples)
  }
}

test "without the child, they don't" {
  puzzle = generate(1)
  audience = puzzle.audiences[0]
  flattery = audience.examples.filter(example => example.speaker is :ambassador)
  expect not is_settled(puzzle.tongue, audience, flattery)
}
