import ./grammar { Part, Word }
import ./marks { lessons_to_review }
import ./meaning { Topic }
import ./puzzle { Stage }
import ./setting { Setting, is_about_space, setting_of }

test "any verb in the right tone is accepted" (seed: Int, stage: Stage, topic: Topic) {
  setting = setting_of(seed, stage)
  said = setting.audience.brief.on_topic(topic)
  expect judge(setting.language, setting.audience, setting.language.speak(said)) == :accepted(said)
}

test "the opposite verb is one mistake, and the player learns what was said" (
  seed: Int,
  stage: Stage,
) {
  setting = setting_of(seed, stage)
  right = setting.audience.brief.on_topic(:affection)
  said = Statement { ..right, verb: right.verb.opposite() }
  expect setting.mistakes_in(said) == [(:wrong(:verb(right.verb)), :topic(:affection))]
  expect judge(setting.language, setting.audience, setting.language.speak(said))
      is :rejected(meaning, _)
    and meaning == said
}

test "a speech is too long to mark" {
  setting = setting_of(1, :gate)
  expect judge(setting.language, setting.audience, "la ".repeat(11)) is :rejected(_, _)
  expect judge(setting.language, setting.audience, "la ".repeat(12)) is :far_too_long
  expect judge(setting.language, setting.audience, "us".repeat(50)) is :rejected(_, _)
  expect judge(setting.language, setting.audience, "us".repeat(51)) is :far_too_long
}

type Slip = insert(Part) | remove | new_word(Part) | join | move_to_end

fn Setting.expect_help(self, judgment: Judgment) {
  :rejected(_, marked) = judgment else return
  lessons = lessons_to_review(marked)
  expect not lessons.is_empty() or marked.any(is_about_space)
  expect lessons.all(lesson => @audience.teaches(lesson))
}

test "every rejected reply has a mistake, and every mistake but a space has a pair" (
  seed: Int,
  stage: Stage,
  slips: List<(Slip, u8, u8)>,
) {
  setting = setting_of(seed, stage)
  var words = setting.right_words()
  for (slip, word_choice, part_choice) in slips {
    at = Int(word_choice) % words.size
    place = Int(part_choice) % (words[at].size + 1)
    match slip {
      :insert(part) => words[at].insert(place, part)
      :remove => if place < words[at].size { _ = words[at].remove(place) }
      :new_word(part) => words.insert(at, [part])
      :join => if at > 0 {
        word = words.remove(at)
        words[at - 1].append(word)
      }
      :move_to_end => {
        word = words.remove(at)
        words.push(word)
      }
    }

    setting.expect_help(setting.judge_words(words))
    setting.expect_true_marks(words)
  }
}

test "any text that's rejected has a mistake, and every mistake but a space has a pair" (
  seed: Int,
  stage: Stage,
  line: Text,
) {
  setting = setting_of(seed, stage)
  setting.expect_help(judge(setting.language, setting.audience, line))
}

test "a stray verb that hasn't been heard yet still leads to a pair" {
  setting = setting_of(0, :banquet)
  stray: Word = [:noun(:cook), :verb(meaning.Verb { topic: :faith, is_kind: true })]
  setting.expect_help(setting.judge_words([stray] + setting.right_words()))
}
