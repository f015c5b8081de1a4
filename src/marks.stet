// What the player is told about each part of an answer.
import ./evidence { Lesson }
import ./grammar { Part }
import ./puzzle { Audience }
import ./spacing { WrongSpace }

pub type Fault =
  | wrong(Part)  // Something else stands where this part should.
  | missing(Part)
  | extra
  | misplaced_negation
  | ending_order
  | word_order
  | misread  // This one and the next are mistakes in a translation.
  | imagined(Part)

// A wrong space needs no pair, so it has no lesson.
pub type Verdict = right(Part) | mistake(Fault, Lesson) | wrong_space(WrongSpace)

// `text` is the part as it was written, and is empty for a part that's missing, or a space.
pub data Mark { text: Text, verdict: Verdict }

pub fn lesson_of(part: Part) -> Lesson {
  match part {
    :noun(noun) => :noun(noun)
    :verb(verb) => :topic(verb.topic)
    :role(_) => :roles
    :plural => :plural
    :owner(owner) => :owner(owner)
    :not_before | :not_after => :negation
  }
}

// Says whether one part could take the other's place in a word.
pub fn are_alternatives(a: Part, b: Part) -> Bool {
  (a.is_root() and b.is_root()) or (a, b) is (:role(_), :role(_)) | (:owner(_), :owner(_))
}

// Returns the lesson for something that shouldn't be there. It may be nonsense, or a part that
// hasn't been heard yet, and then the best that the examples can show is how the word should look.
pub fn lesson_for_extra(part: Part?, word_lesson: Lesson, audience: Audience) -> Lesson {
  if part is some(known) and not known.is_root() and audience.teaches(lesson_of(known)) {
    return lesson_of(known)
  }

  if audience.teaches(word_lesson) { word_lesson } else { :roles }
}

// Returns every mistake but the wrong spaces, which cost the point too, but have no pair.
pub fn mistakes_with_pairs(marks: [Mark]) -> List<(Fault, Lesson)> {
  marks.filter_map(mark => if mark.verdict is :mistake(fault, lesson) {
    (fault, lesson)
  } else {
    none
  })
}

// Returns the lesson of each mistake, without repeats.
pub fn lessons_to_review(marks: [Mark]) -> List<Lesson> {
  var lessons = List<Lesson>()
  for (_, lesson) in mistakes_with_pairs(marks) { lessons.push_unique(lesson) }
  lessons
}
