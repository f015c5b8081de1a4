// The examples that the player is shown, and the pairs of them that isolate one thing.
import ./meaning { Noun, Owner, Phrase, Statement, Topic }
import ./mode { Mode }

pub type Speaker = ambassador | child

pub data Example {
  speaker: Speaker,
  statement: Statement,  // what was really said
}

// Something that a pair of examples can teach.
pub type Lesson =
  | roles  // the word order, and the endings of the subject and the object
  | noun(Noun)
  | topic(Topic)  // which of the topic's two roots is the kind one
  | negation
  | plural
  | owner(Owner)
  | ending_order  // how the endings stack, on a noun that has all three

// The positions of two examples.
pub data Pair { first: Size, second: Size }

// Returns what the player is told that the example means.
pub fn Example.translation(self) -> Statement {
  claim result.subject == @statement.subject and result.object == @statement.object
  claim if @speaker is :child { result == @statement } else { not result.is_unkind() }
  claim if @speaker is :ambassador {
    result.verb.topic == @statement.verb.topic and result.verb.is_kind and not result.is_negated
  }

  match @speaker {
    :ambassador => @statement.flattered()
    :child => @statement
  }
}

fn has_every_ending(phrase: Phrase) -> Bool { phrase.is_plural and phrase.owner is not none }

spec fn phrase_uses(lesson: Lesson, phrase: Phrase) -> Bool {
  match lesson {
    :roles => true
    :noun(noun) => phrase.noun == noun
    :plural => phrase.is_plural
    :owner(owner) => phrase.owner == owner
    :ending_order => phrase.is_plural and phrase.owner is not none
    :topic(_) | :negation => false
  }
}

// Counts the places where the statement has the thing that the lesson is about.
spec fn uses_of(lesson: Lesson, statement: Statement) -> Int {
  match lesson {
    :topic(topic) => one_if(statement.verb.topic == topic)
    :negation => one_if(statement.is_negated)
    else =>
      one_if(phrase_uses(lesson, statement.subject)) + one_if(phrase_uses(lesson, statement.object))
  }
}

// Returns all that the player has to know in order to say or to read the statement.
pub fn lessons_in(statement: Statement) -> List<Lesson> {
  claim every lesson: Lesson { result.has(lesson) == (uses_of(lesson, statement) > 0) }

  var lessons: List<Lesson> = [:topic(statement.verb.topic)]
  if statement.is_negated { lessons.push(:negation) }
  lessons.push(:roles)
  for phrase in [statement.subject, statement.object] {
    lessons.push_unique(:noun(phrase.noun))
    if phrase.is_plural { lessons.push_unique(:plural) }
    if phrase.owner is some(owner) { lessons.push_unique(:owner(owner)) }
    if has_every_ending(phrase) { lessons.push_unique(:ending_order) }
  }

  lessons
}

// Says whether `shown` has what the lesson is about, and `other` differs from it only by lacking
// it.
fn phrases_contrast(lesson: Lesson, shown: Phrase, other: Phrase) -> Bool {
  is_singular_of_it = shown.is_plural and other == Phrase { ..shown, is_plural: false }
  match lesson {
    :noun(noun) => shown.noun == noun and other.noun != noun and shown == Phrase { ..other, noun }
    :plural => is_singular_of_it
    :owner(owner) => shown.owner == owner and other == Phrase { ..shown, owner: none }
    :ending_order => is_singular_of_it and has_every_ending(shown)
    :roles | :topic(_) | :negation => false
  }
}

// The same, for examples. Only the child can be believed about an opinion, whether she speaks or
// counts. Any other lesson takes two of the ambassador's remarks, so that their translations also
// differ in nothing else.
fn examples_contrast(lesson: Lesson, shown: Example, other: Example, mode: Mode) -> Bool {
  a = shown.statement
  b = other.statement
  is_vouched_for = shown.speaker is :child or mode is :hard
  is_one_voice = shown.speaker is :ambassador and other.speaker is :ambassador
  match lesson {
    :topic(topic) => is_vouched_for
      and a.verb.topic == topic
      and b == Statement { ..a, verb: a.verb.opposite() }
    :negation => is_vouched_for and a.is_negated and b == Statement { ..a, is_negated: false }
    :roles => is_one_voice
      and a.subject.noun != a.object.noun
      and b == Statement { ..a, subject: a.object, object: a.subject }
    :noun(_) | :plural | :owner(_) | :ending_order => is_one_voice
      and ((b == Statement { ..a, subject: b.subject }
          and phrases_contrast(lesson, a.subject, b.subject))
        or (b == Statement { ..a, object: b.object }
          and phrases_contrast(lesson, a.object, b.object)))
  }
}

spec fn one_if(is_so: Bool) -> Int {
  if is_so { 1 } else { 0 }
}

spec fn phrase_differences(a: Phrase, b: Phrase) -> Int {
  one_if(a.noun != b.noun) + one_if(a.is_plural != b.is_plural) + one_if(a.owner != b.owner)
}

spec fn opinion_differences(a: Statement, b: Statement) -> Int {
  one_if(a.verb != b.verb) + one_if(a.is_negated != b.is_negated)
}

// The statements differ in exactly one thing. For the roles, that's who is subject and who object.
spec fn differ_in_one_thing(lesson: Lesson, a: Statement, b: Statement) -> Bool {
  if lesson is :roles {
    a != b and a.subject == b.object and a.object == b.subject and opinion_differences(a, b) == 0
  } else {
    phrase_differences(a.subject, b.subject)
        + phrase_differences(a.object, b.object)
        + opinion_differences(a, b)
      == 1
  }
}

// What the statements differ in is the thing that the lesson names.
spec fn differ_as_named(lesson: Lesson, a: Statement, b: Statement) -> Bool {
  is_in_just_one = uses_of(lesson, a) != uses_of(lesson, b)
  match lesson {
    :roles => a.subject.noun != b.subject.noun
    :topic(topic) =>
      a.verb.topic == topic and b.verb.topic == topic and a.verb.is_kind != b.verb.is_kind
    :noun(_) | :negation | :plural => is_in_just_one
    // "My" against "your" wouldn't show where either ending begins.
    :owner(_) => is_in_just_one and owner_count(a) != owner_count(b)
    :ending_order => is_in_just_one and uses_of(:plural, a) != uses_of(:plural, b)
  }
}

spec fn owner_count(statement: Statement) -> Int {
  one_if(statement.subject.owner is not none) + one_if(statement.object.owner is not none)
}

pub fn isolates(lesson: Lesson, a: Example, b: Example, mode: Mode) -> Bool {
  spec is_minimal_pair = differ_in_one_thing(lesson, a.statement, b.statement)
    and differ_as_named(lesson, a.statement, b.statement)
  claim if result { is_minimal_pair }

  // Outside the opinion, the translations show the same difference, and no other.
  claim if result and lesson is not :topic(_) | :negation {
    differ_in_one_thing(lesson, a.translation(), b.translation())
      and differ_as_named(lesson, a.translation(), b.translation())
  }

  // In the ordinary game, the player is told which of the two is the negated one.
  claim if result and lesson is :negation and mode is :ordinary {
    a.translation().is_negated != b.translation().is_negated
  }

  // The player is never left to take the interpreter's word for an opinion.
  claim if result and opinion_differences(a.statement, b.statement) > 0 {
    a.speaker is :child or b.speaker is :child or mode is :hard
  }

  examples_contrast(lesson, a, b, mode) or examples_contrast(lesson, b, a, mode)
}

// Returns the earliest two examples that isolate the lesson.
pub fn find_pair(examples: [Example], lesson: Lesson, mode: Mode) -> Pair? {
  claim if result is some(pair) {
    pair.first < pair.second < examples.size
      and isolates(lesson, examples[pair.first], examples[pair.second], mode)
  }

  claim if result is none {
    every second in 0..examples.size {
      every first in 0..second {
        not isolates(lesson, examples[first], examples[second], mode)
      }
    }
  }

  for second in 0..examples.size {
    for first in 0..second {
      if isolates(lesson, examples[first], examples[second], mode) { return Pair { first, second } }
    }
  }

  none
}

pub spec fn has_pair(examples: [Example], lesson: Lesson, mode: Mode) -> Bool {
  not every second in 0..examples.size {
    every first in 0..second {
      not isolates(lesson, examples[first], examples[second], mode)
    }
  }
}

// There's a pair for each thing that the statement uses.
pub spec fn explain(examples: [Example], statement: Statement, mode: Mode) -> Bool {
  every lesson: Lesson {
    uses_of(lesson, statement) == 0 or has_pair(examples, lesson, mode)
  }
}

pub fn teaches(examples: [Example], lesson: Lesson, mode: Mode) -> Bool {
  claim result == has_pair(examples, lesson, mode)

  find_pair(examples, lesson, mode) is not none
}
