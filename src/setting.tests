// What the tests share for judging a reply without playing a game.
import ./evidence { Lesson }
import ./grammar { Word }
import ./marks { Fault, Mark, lesson_of }
import ./meaning { Statement, Topic }
import ./mode { Mode }
import ./puzzle { Audience, Stage }
import ./reply { Judgment, judge }
import ./tongue { Tongue }

// One audience of one puzzle.
pub data Setting { language: Tongue, audience: Audience }

pub fn setting_of(seed: Int, stage: Stage, mode: Mode = :ordinary) -> Setting {
  made = puzzle.generate(seed, mode)
  Setting { language: made.tongue, audience: made.audiences[Int(stage)] }
}

pub fn Setting.right_words(self) -> List<Word> { @language.grammar.words(@audience.model_reply()) }

pub fn Setting.judge_words(self, words: [Word]) -> Judgment {
  line = words.map(word => word.map(part => @language.spelling(part)).join("")).join(" ")
  judge(@language, @audience, line)
}

// Here and below, wrong spaces are left out.
pub fn mistakes(judgment: Judgment) -> List<(Fault, Lesson)> {
  :rejected(_, marked) = judgment else panic("it should have been rejected")
  marks.mistakes_with_pairs(marked)
}

pub fn Setting.mistakes_in_line(self, line: Str) -> List<(Fault, Lesson)> {
  mistakes(judge(@language, @audience, line))
}

pub fn Setting.mistakes_in(self, statement: Statement) -> List<(Fault, Lesson)> {
  @mistakes_in_line(@language.speak(statement))
}

pub fn Setting.is_made_of_parts(self, text: Str) -> Bool {
  @language.hear(text).flatten().all(piece => piece.part is not none)
}

pub fn is_about_space(mark: Mark) -> Bool { mark.verdict is :wrong_space(_) }

// Each typed piece is marked, in order, and what the mark says of it is so.
pub fn Setting.expect_true_marks(self, words: [Word]) {
  :rejected(_, marked) = @judge_words(words) else return
  typed = words.flatten()
  about_parts = marked.filter(
    mark => mark.verdict is not :mistake(:missing(_) | :ending_order | :word_order, _)
      | :wrong_space(_)
  )
  expect about_parts.size == typed.size
  for at, part in typed {
    expect about_parts[at].text == @language.spelling(part)
    expect match about_parts[at].verdict {
      :right(named) => named == part
      :mistake(:wrong(wanted), lesson) => wanted != part and lesson == lesson_of(wanted)
      :mistake(:misplaced_negation, lesson) => part.is_negation() and lesson is :negation
      :mistake(fault, _) => fault is :extra
      :wrong_space(_) => false
    }
  }

  // All the parts that the marks approve of or ask for belong to one right reply.
  approved = marked.filter_map(mark => match mark.verdict {
    :right(part) | :mistake(:wrong(part) | :missing(part), _) => part
    else => none
  })

  expect Topic.all.any(topic => {
    right = @language.grammar.words(@audience.brief.on_topic(topic)).flatten()
    approved.all(
      part => approved.count(other => other == part) <= right.count(other => other == part)
    )
  })
}
