// Marks the player's translation of a remark against each part of that remark.
import ./evidence { Lesson }
import ./grammar { Slot }
import ./marks { Mark, Verdict, are_alternatives, lesson_for_extra, lesson_of }
import ./meaning { Statement }
import ./puzzle { Audience }
import ./tongue { Tongue }

fn root_lesson(statement: Statement, slot: Slot) -> Lesson {
  match slot {
    :subject => :noun(statement.subject.noun)
    :verb => :topic(statement.verb.topic)
    :object => :noun(statement.object.noun)
  }
}

pub fn mark(
  language: Tongue,
  audience: Audience,
  truth: Statement,
  guess: Statement,
) -> List<Mark> {
  // A player who has the two nouns the wrong way round knows their roots, and has misread their
  // roles.
  is_swapped = guess.subject.noun == truth.object.noun and guess.object.noun == truth.subject.noun
  aligned = if is_swapped {
    Statement { ..guess, subject: guess.object, object: guess.subject }
  } else {
    guess
  }

  var marked = List<Mark>()
  for slot in language.grammar.word_order.slots {
    said = language.grammar.slot_parts(truth, slot)
    guessed = language.grammar.slot_parts(aligned, slot)
    for part in said {
      is_right = guessed.has(part) and not (is_swapped and part is :role(_))
      verdict: Verdict = if is_right { :right(part) } else { :mistake(:misread, lesson_of(part)) }
      marked.push(Mark { text: language.spelling(part), verdict })
    }

    // Negation may have two markers, but imagining it is one mistake.
    var imagined =
      guessed.filter(part => not said.any(other => other == part or are_alternatives(other, part)))
    imagined.dedup_by(lesson_of)
    for part in imagined {
      lesson = lesson_for_extra(part, root_lesson(truth, slot), audience)
      marked.push(Mark { text: "", verdict: :mistake(:imagined(part), lesson) })
    }
  }

  marked
}
