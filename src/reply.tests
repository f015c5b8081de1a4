import ./grammar { Word }
import ./marks { Fault, lessons_to_review }
import ./meaning { Topic }
import ./puzzle { Stage }

// One audience of one puzzle.
data Setting { language: Tongue, audience: Audience }

fn setting_of(seed: Int, stage: Stage) -> Setting {
  made = puzzle.generate(seed)
  Setting { language: made.tongue, audience: made.audiences[Int(stage)] }
}

fn Setting.right_words(self) -> List<Word> { @language.grammar.words(@audience.model_reply()) }

fn Setting.judge_words(self, words: [Word]) -> Judgment {
  line = words.map(word => word.map(part => @language.spelling(part)).join("")).join(" ")
  judge(@language, @audience, line)
}

fn mistakes(judgment: Judgment) -> List<(Fault, Lesson)> {
  :rejected(_, marked) = judgment else panic("it should have been rejected")
  marks.mistakes_in(marked)
}

fn Setting.mistakes_in(self, statement: Statement) -> List<(Fault, Lesson)> {
  mistakes(judge(@language, @audience, @language.speak(statement)))
}

test "any verb in the right tone is accepted" (seed: Int, stage: Stage, topic: Topic) {
  setting = setting_of(seed, stage)
  said = setting.audience.brief.on_topic(topic)
  expect judge(setting.language, setting.audience, setting.language.speak(said)) == :accepted(said)
}

test "the opposite verb is one mistake, and the player learns what was said" (
  seed: Int,
  stage: Stage,
) {
  setting = setting_of(seed, stage)
  right = setting.audience.brief.on_topic(:affection)
  said = Statement { ..right, verb: right.verb.opposite() }
  expect setting.mistakes_in(said) == [(:wrong(:verb(right.verb)), :topic(:affection))]
  expect judge(setting.language, setting.audience, setting.language.speak(said))
      is :rejected(meaning, _)
    and meaning == said
}

test "another noun is one mistake" (
  seed: Int,
  stage: Stage,
  role: meaning.Role,
  noun: meaning.Noun,
) {
  setting = setting_of(seed, stage)
  right = setting.audience.model_reply()
  wanted = right.phrase(role)
  if noun == wanted.noun { return }
  said = right.with_phrase(role, meaning.Phrase { ..wanted, noun })
  expect setting.mistakes_in(said) == [(:wrong(:noun(wanted.noun)), :noun(wanted.noun))]
}

test "swapping the nouns is a mistake about roles" (seed: Int, stage: Stage) {
  setting = setting_of(seed, stage)
  right = setting.audience.model_reply()
  found = setting.mistakes_in(Statement { ..right, subject: right.object, object: right.subject })
  expect found.size == 3 and found.all(((_, lesson)) => lesson is :roles)
}

test "a part that's left out is one mistake" (
  seed: Int,
  stage: Stage,
  word_choice: u8,
  part_choice: u8,
) {
  setting = setting_of(seed, stage)
  var words = setting.right_words()
  edit word = words[Int(word_choice) % words.size]
  part = word.remove(Int(part_choice) % word.size)

  expect mistakes(setting.judge_words(words)) == [(:missing(part), lesson_of(part))]
}

test "negation that isn't wanted points to its pair, once there is one" (seed: Int) {
  stage = each(Stage.gate, Stage.treaty)
  setting = setting_of(seed, stage)
  found = setting.mistakes_in(Statement { ..setting.audience.model_reply(), is_negated: true })
  expect found.all(
    ((fault, lesson)) => fault is :extra and (lesson is :negation) == (stage is :treaty)
  )
}

test "negation in the wrong place is marked as that" (seed: Int) {
  setting = setting_of(seed, :banquet)
  var words = setting.right_words()
  if words.size == 3 {
    words = words.flat_map(word => if word.any(part => part is :verb(_)) {
      word.map(part => copy [part][..])
    } else {
      [word]
    })
  } else {
    at = words.find_where(word => not word.any(part => part is :noun(_)))
      else panic("there's a verb")
    next = words.remove(at + 1)
    words[at].append(next)
  }

  expect mistakes(setting.judge_words(words))
    .all(mistake => mistake == (:misplaced_negation, :negation))
}

test "words or endings out of order are one mistake" (seed: Int) {
  setting = setting_of(seed, :treaty)
  expect mistakes(setting.judge_words(setting.right_words().reversed())) == [(:word_order, :roles)]
  var words = setting.right_words()
  edit longest = words.first_where(word => word.size == 4) else panic("a noun has every ending")
  longest.swap(1, 2)
  expect mistakes(setting.judge_words(words)) == [(:ending_order, :ending_order)]
}

test "a misspelled root is one mistake" (seed: Int, stage: Stage) {
  setting = setting_of(seed, stage)
  right = setting.audience.model_reply()
  root = Part.noun(right.object.noun)
  spelling = setting.language.spelling(root)
  line = setting.language.speak(right, "-")
    .split(' ')
    .map(word => if word.starts_with("{spelling}-") {
      "xyx{word[spelling.size..]}"
    } else {
      "{word}"
    })
    .join(" ")
  expect mistakes(judge(setting.language, setting.audience, line))
    == [(:wrong(root), lesson_of(root))]
}

type Slip = insert(Part) | remove | new_word(Part) | join | move_to_end

fn Setting.expect_help(self, judgment: Judgment) {
  :rejected(_, marked) = judgment else return
  lessons = lessons_to_review(marked)
  expect not lessons.is_empty()
  expect lessons.all(lesson => teaches(@audience.examples, lesson))
}

test "every rejected reply has a mistake, and every mistake has a pair" (
  seed: Int,
  stage: Stage,
  slips: List<(Slip, u8, u8)>,
) {
  setting = setting_of(seed, stage)
  var words = setting.right_words()
  for (slip, word_choice, part_choice) in slips {
    at = Int(word_choice) % words.size
    place = Int(part_choice) % (words[at].size + 1)
    match slip {
      :insert(part) => words[at].insert(place, part)
      :remove => if place < words[at].size { _ = words[at].remove(place) }
      :new_word(part) => words.insert(at, [part])
      :join => if at > 0 {
        word = words.remove(at)
        words[at - 1].append(word)
      }
      :move_to_end => {
        word = words.remove(at)
        words.push(word)
      }
    }

    setting.expect_help(setting.judge_words(words))
  }
}

test "so does any text at all" (seed: Int, stage: Stage, line: Text) {
  setting = setting_of(seed, stage)
  setting.expect_help(judge(setting.language, setting.audience, line))
}

test "a speech is too long to mark" {
  setting = setting_of(1, :gate)
  expect judge(setting.language, setting.audience, "la ".repeat(11)) is :rejected(_, _)
  expect judge(setting.language, setting.audience, "la ".repeat(12)) is :far_too_long
  expect judge(setting.language, setting.audience, "us".repeat(50)) is :rejected(_, _)
  expect judge(setting.language, setting.audience, "us".repeat(51)) is :far_too_long
}

test "a stray verb that hasn't been heard yet still leads to a pair" {
  setting = setting_of(0, :banquet)
  stray: Word = [:noun(:cook), :verb(meaning.Verb { topic: :faith, is_kind: true })]
  setting.expect_help(setting.judge_words([stray] + setting.right_words()))
}
