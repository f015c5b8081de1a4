import ./detective { Clue, Count, possible_opinions }

fn answers(audience: Audience) -> List<Statement> {
  [audience.remark, audience.aside, audience.model_reply()]
}

test "a seed always gives the same puzzle" (seed: Int) {
  mode = each(Mode.all)
  expect generate(seed, mode) == generate(seed, mode)
}

test "different seeds give different puzzles" {
  openings = List.filled_by(50, seed => {
    puzzle = generate(seed)
    puzzle.tongue.speak(puzzle.audiences[0].remark)
  })

  expect Set.of(openings).size == 50
}

test "the child makes a few remarks, all blunt" (seed: Int) {
  remarks = generate(seed).audiences[3].examples.filter(example => example.speaker is :child)
  expect remarks.size == 5
  expect remarks.all(remark => remark.statement.is_unkind())
}

test "each audience adds a handful of examples, and keeps the numbers of the old ones" (seed: Int) {
  var heard = List<Example>()
  for audience in generate(seed).audiences {
    expect audience.examples[..audience.first_new] == heard
    expect 4 <= audience.examples.size - heard.size <= 9
    heard = audience.examples
  }

  expect Set.of(heard.map(example => example.statement)).size == heard.size
}

test "all that's heard has been taught" (seed: Int) {
  for audience in generate(seed).audiences {
    for statement in audience.examples.map(example => example.statement) + answers(audience) {
      expect lessons_in(statement).all(lesson => audience.teaches(lesson))
    }
  }
}

test "no answer can be copied from an example, and each audience hides an insult" (seed: Int) {
  for audience in generate(seed).audiences {
    expect audience.remark.is_unkind() or audience.aside.is_unkind()
    for answer in answers(audience) {
      expect not audience.examples.any(
        example => example.statement.subject.noun == answer.subject.noun
          and example.statement.object.noun == answer.object.noun
      )
    }
  }
}

test "no two questions are about the same subject and object" (seed: Int) {
  asked = generate(seed).audiences.flat_map(answers)
  expect Set.of(asked.map(answer => (answer.subject.noun, answer.object.noun))).size == 12
}

fn clues(language: Tongue, examples: [Example]) -> List<Clue> {
  examples.map(example => Clue {
    sentence: language.speak(example.statement),
    translation: example.translation(),
    is_from_child: example.speaker is :child,
  })
}

// Says whether every language that explains the examples agrees with the puzzle on each answer, and
// on the three opinions that it might be mistaken for.
fn is_settled(language: Tongue, audience: Audience, examples: [Example]) -> Bool {
  has_negation = audience.stage is not :gate
  theories = detective.theories(clues(language, examples), has_negation)
  needed = answers(audience).flat_map(answer => possible_opinions(answer, has_negation))
  not theories.is_empty()
    and theories.all(
      theory => needed.all(statement => theory.say(statement) == language.speak(statement))
    )
}

test "the examples settle every answer" {
  puzzle = generate(each(0..100))
  for audience in puzzle.audiences {
    expect is_settled(puzzle.tongue, audience, audience.examples)
  }
}

test "without the child's remarks, the examples don't settle every answer" {
  puzzle = generate(1)
  audience = puzzle.audiences[0]
  flattery = audience.examples.filter(example => example.speaker is :ambassador)
  expect not is_settled(puzzle.tongue, audience, flattery)
}

fn new_statements(audience: Audience) -> List<Statement> {
  audience.examples[audience.first_new..].map(example => example.statement)
}

test "a hard game has its seed's tongue, sentences and questions, but no child" (seed: Int) {
  (ordinary, hard) = (generate(seed), generate(seed, :hard))
  expect hard.tongue == ordinary.tongue and hard.audiences.size == ordinary.audiences.size
  var heard = List<Example>(), counted = List<Tally>()
  for day, audience in hard.audiences {
    usual = ordinary.audiences[day]
    expect answers(audience) == answers(usual)
    expect audience.examples.size == usual.examples.size
    expect Set.of(new_statements(audience)) == Set.of(new_statements(usual))
    expect audience.examples.all(example => example.speaker is :ambassador)
    expect usual.tallies == [] and usual.mode is :ordinary and audience.mode is :hard
    expect audience.is_fair()
    expect audience.examples[..audience.first_new] == heard
    expect audience.tallies.size == day + 1 and audience.tallies[..day] == counted
    heard = audience.examples
    counted = audience.tallies
  }
}

test "both counts come up on each day, and the child's former remarks are as often early as late" {
  var counts = Set<(Int, Int)>(), early = [0; 4], late = [0; 4]
  for seed in 0..200 {
    ordinary = generate(seed)
    for day, audience in generate(seed, :hard).audiences {
      counts.add((day, audience.tallies[day].unkind_count(audience.examples)))
      hers = ordinary.audiences[day].examples.last() else panic("she speaks last")
      listed = new_statements(audience)
      if listed.first_items(listed.size / 2).has(hers.statement) { early[day] += 1 }
      if listed.last_items(listed.size / 2).has(hers.statement) { late[day] += 1 }
    }
  }

  for day in 0..4 {
    expect counts.has((day, 1)) and counts.has((day, 2))
    expect early[day] >= 70 and late[day] >= 70
  }
}

fn hard_theories(language: Tongue, audience: Audience, tallies: [Tally]) -> List<detective.Theory> {
  counts = tallies.map(tally => Count {
    positions: tally.positions.map(at => Int(at)),
    unkind: tally.unkind_count(audience.examples),
  })

  detective.theories(clues(language, audience.examples), audience.stage is not :gate, counts)
}

test "the tallies settle every example and answer" {
  puzzle = generate(each(0..100), :hard)
  for audience in puzzle.audiences {
    theories = hard_theories(puzzle.tongue, audience, audience.tallies)
    expect not theories.is_empty()
    for truth in audience.examples.map(example => example.statement) + answers(audience) {
      for opinion in possible_opinions(truth, audience.stage is not :gate) {
        expect theories.all(theory => theory.say(opinion) == puzzle.tongue.speak(opinion))
      }
    }
  }
}

test "without its tally, either of a day's roots could be the kind one" {
  puzzle = generate(each(0..40), :hard)
  for day, audience in puzzle.audiences {
    theories = hard_theories(puzzle.tongue, audience, audience.tallies[..day])
    for is_kind in [false, true] {
      root = puzzle.tongue.spelling(:verb(meaning.Verb { topic: audience.topic, is_kind }))
      expect theories.any(theory => theory.spellings.get(audience.topic.kind) == root)
    }
  }
}
