import ./english

fn ambassador(line: Str) -> Example {
  Example { speaker: :ambassador, statement: english.read(line) }
}

fn child(line: Str) -> Example { Example { speaker: :child, statement: english.read(line) } }

test "only the child's insults get through" {
  expect english.write(child("cook hates pie").translation()) == "The cook hates the pie."
  opinion = each("loves", "hates", "does not love", "does not hate")
  expect english.write(ambassador("cook {opinion} pie").translation()) == "The cook loves the pie."
}

test "finds the pair for each lesson" {
  examples = [
    child("cook hates duke"),
    ambassador("cook loves duke"),
    ambassador("duke loves cook"),
    ambassador("duke loves pie"),
    child("duke does not love pie"),
    ambassador("duke loves my pie"),
    ambassador("cooks love duke"),
    ambassador("duke loves my pies"),
  ]

  expect find_pair(examples, :topic(:affection), :ordinary) == Pair { first: 0, second: 1 }
  expect find_pair(examples, :roles, :ordinary) == Pair { first: 1, second: 2 }
  expect find_pair(examples, :noun(each(:cook, :pie)), :ordinary) == Pair { first: 2, second: 3 }
  expect find_pair(examples, :negation, :ordinary) == Pair { first: 3, second: 4 }
  expect find_pair(examples, :owner(:my), :ordinary) == Pair { first: 3, second: 5 }
  expect find_pair(examples, :plural, :ordinary) == Pair { first: 1, second: 6 }
  expect find_pair(examples, :ending_order, :ordinary) == Pair { first: 5, second: 7 }
  expect find_pair(examples, each(:noun(:duke), :owner(:your), :topic(:faith)), :ordinary) is none
}

test "the interpreter alone can't teach an opinion" {
  praise = ambassador("cook loves pie")
  expect not isolates(:topic(:affection), praise, ambassador("cook hates pie"), :ordinary)
  expect not isolates(:negation, praise, ambassador("cook does not love pie"), :ordinary)
}

test "in the hard game, two of the ambassador's remarks can isolate an opinion" {
  [praise, insult, snub] = ["loves", "hates", "does not love"].map(
    opinion => ambassador("cook {opinion} pie")
  ) else panic("there are three")

  expect isolates(:topic(:affection), praise, insult, :hard)
  expect isolates(:negation, praise, snub, :hard)
  expect not isolates(each(Lesson.topic(:affection), Lesson.negation), insult, snub, :hard)
}

test "two changes at once isolate nothing" (lesson: Lesson) {
  other =
    ambassador(each("cooks love wig", "duke hates pie", "my cooks love pie", "pie hates cook"))
  expect not isolates(lesson, ambassador("cook loves pie"), other, each(Mode.all))
}

test "lists what a statement takes to know" {
  expected: List<Lesson> = [
    :topic(:faith),
    :negation,
    :roles,
    :noun(:cook),
    :plural,
    :owner(:my),
    :ending_order,
    :noun(:pie),
  ]
  expect lessons_in(english.read("my cooks do not trust the pies")) == expected
}
