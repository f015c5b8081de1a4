import ./evidence { Lesson }
import ./grammar { Part }
import ./helpers { after_skips, blocks_of, love_pair, pairs_on, rows_of, wrong_marks_on }
import ./marks { Fault, lesson_of }
import ./puzzle { Stage }
import ./reply { Judgment, judge }
import ./setting { Setting, mistakes, setting_of }
import ./slips { slips_of }
import ./tidying

type ShortWord = List<Letter> where it.size <= 5
type Letter = a | b | c

test "a slip is one letter added, dropped or changed, or two neighbors swapped, and nothing else" (
  typed: ShortWord,
  meant: ShortWord,
) {
  (one, other) =
    (typed.map(letter => letter.name).join(""), meant.map(letter => letter.name).join(""))
  slips = "abc".char_list().flat_map(letter => slips_of(other, letter))
  for text in [one] + slips {
    expect is_slip_for(text, other) == (text != other and slips.has(text))
  }
}

expect is_slip_for("sul\u{e9}n", "sulan")

fn Setting.right_texts(self, topic: Topic) -> List<Text> {
  tidying.tongue_words(@language.speak(@audience.brief.on_topic(topic)))
}

// Says whether the words are the right reply on this topic, but for one slip in one of them.
fn Setting.is_one_slip_from(self, topic: Topic, texts: [Text]) -> Bool {
  right = @right_texts(topic)
  [at] = List.filled_by(right.size, at => at).filter(at => texts[at] != right[at]) else return false
  texts[at].char_list().any(letter => slips_of(right[at], letter).has(texts[at]))
}

// Judges the line as if no other verb would do, as in the hard game on that verb's day.
fn Setting.judge_against(self, topic: Topic, line: Str) -> Judgment {
  var audience = copy @audience
  audience.topic = topic
  audience.mode = :hard
  judge(@language, audience, line)
}

test "any slip in a heard verb or its negation is marked against a verb that's so near" (
  seed: Int,
  stage: Stage,
  day: u8,
  letter: u8,
) {
  setting = setting_of(seed, stage)
  heard = Topic.all[..=Int(stage)]
  topic = heard[Int(day) % heard.size]
  for at, word in setting.language.grammar.words(setting.audience.brief.on_topic(topic)) {
    if word[0] is :noun(_) { continue }
    var texts = setting.right_texts(topic)
    for typo in slips_of(texts[at], Char('a' + letter % 26)) {
      if setting.is_made_of_parts(typo) { continue }
      texts[at] = typo
      line = texts.join(" ")
      judgment = judge(setting.language, setting.audience, line)
      near = heard.filter(other => setting.is_one_slip_from(other, texts))
      expect near.any(other => judgment == setting.judge_against(other, line))
    }
  }
}

// With seed 1, "bud" means "trust", which isn't heard until the treaty.
test "a slip in a verb that hasn't been heard, or is of the other tone, gets the day's verb" {
  wanted = Part.verb(meaning.Verb { topic: :esteem, is_kind: true })
  expect setting_of(1, :banquet).mistakes_in_line("tinomus bomunor {each("bux", "tubel")} on")
    == [(:wrong(wanted), :topic(:esteem))]
}

// The right replies are "tinomus bomunor sulan on" and, with seed 3, "nusulad bukus duleb".
test "a slip in an earlier verb is still marked against it when something else is wrong too" {
  (seed, line) = each(
    (1, "tinomus bomunor sulen"),
    (1, "tinomus bomunor sulenon"),
    (1, "tinomor bomunor sulen on"),
    (1, "sulen on tinomus bomunor"),
    (1, "tinomus duros sulen on"),
    (3, "sulod bukus duleb"),
    (3, "nu sulod bukus duleb"),
  )
  setting = setting_of(seed, :banquet)
  expect judge(setting.language, setting.audience, line) == setting.judge_against(:affection, line)
}

// "Duris" means "admire", which isn't heard until the banquet, and "dasur" means "despise".
test "a verb that would be accepted isn't blamed" {
  (stage, line, mistake) = each(
    (Stage.gate, "sitor nodor duris", (Fault.wrong(:role(:subject)), Lesson.roles)),
    (Stage.banquet, "tinomus bomunor dasur sulan on", (Fault.extra, Lesson.negation)),
  )
  expect setting_of(1, stage).mistakes_in_line(line) == [mistake]
}

test "a slip gets the same marks whichever verb the player chose" (
  seed: Int,
  stage: Stage,
  topic: Topic,
) {
  setting = setting_of(seed, stage)
  right = setting.language.grammar.words(setting.audience.brief.on_topic(topic))
  for at, word in right {
    for place, part in word {
      if part is :verb(_) { continue }
      var words = copy right
      _ = words[at].remove(place)
      expect mistakes(setting.judge_words(words)) == [(:missing(part), lesson_of(part))]
    }
  }
}

test "if the day's verb is asked for, any other is one mistake" (seed: Int, stage: Stage) {
  setting = setting_of(seed, stage, :hard)
  right = setting.audience.model_reply()
  expect setting.judge_words(setting.right_words()) == :accepted(right)
  for verb in meaning.all_verbs().filter(verb => verb != right.verb) {
    expect setting.mistakes_in(Statement { ..right, verb })
      == [(:wrong(:verb(right.verb)), :topic(setting.audience.topic))]
  }
}

test "if the day's verb is asked for, another verb and a missing part are both marked" (
  seed: Int,
  stage: Stage,
  topic: Topic,
) {
  setting = setting_of(seed, stage, :hard)
  if topic == setting.audience.topic { return }
  wanted = Part.verb(setting.audience.model_reply().verb)
  said = setting.language.grammar.words(setting.audience.brief.on_topic(topic))
  for at, word in said {
    for place, part in word {
      if part is :verb(_) { continue }
      var words = copy said
      _ = words[at].remove(place)
      found = mistakes(setting.judge_words(words))
      expect found.size == 2
      expect found.has((:wrong(wanted), lesson_of(wanted)))
      expect found.has((:missing(part), lesson_of(part)))
    }
  }
}

test "a slip in an earlier day's verb is marked against that verb" {
  var game = after_skips(5)
  typo = each("sulen", "suln", "sualn")
  page = rows_of(game.respond("tinomus bomunor {typo} on"))
  expect wrong_marks_on(page) == ["XX {typo} doesn't mean \"love\" (compare 1 and 7)"]
  expect pairs_on(page) == love_pair
}

test "a slip in an earlier verb's negation leaves its root unblamed" {
  var game = after_skips(5, seed: 3)
  page = rows_of(game.respond("nuusulad bukus duleb"))
  expect wrong_marks_on(page) == ["XX u doesn't belong here (compare 9 and 14)"]
  expect page.has(`ok sulad means "love"`)
}

test "a slip in the day's verb, or in any verb in the hard game, is marked against the day's" {
  var ordinary = after_skips(5), hard = after_skips(5, mode: :hard)
  expect wrong_marks_on(rows_of(ordinary.respond("tinomus bomunor dures on")))
    == [`XX dures doesn't mean "admire" (compare 10 and 12)`]
  expect wrong_marks_on(rows_of(hard.respond("tinomus bomunor sulen on")))
    == [`XX sulen doesn't mean "admire" (compare 8 and 11)`]
}

test "a slip in a rude verb is marked against that verb, but in the hard game against the day's" {
  var ordinary = after_skips(11), hard = after_skips(11, mode: :hard)
  line = "sitidusab lumutor tubli"
  expect rows_of(ordinary.respond(line)).filter(row => row.starts_with("XX"))
    == [`XX tubli doesn't mean "hate" (compare 1 and 7)`]
  [marks, pair, tally, _] = blocks_of(hard.respond(line)) else panic("a tally follows the pair")
  expect marks.count("XX") == 1
  expect marks.contains(`XX tubli doesn't mean "suspect" (compare 20 and 25)`)
  expect pair.starts_with(`These differ only in whether the root is "trust" or "suspect": 20 `)
  expect tally == "His daughter counts on her fingers: of 16, 21 and 25, exactly two are unkind."
}
