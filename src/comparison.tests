import ./marks { Fault }
import ./meaning
import ./puzzle { Stage }
import ./reply { judge }
import ./setting { Setting, is_about_space, mistakes, setting_of }
import ./slips { misspellings }

test "another noun is one mistake" (
  seed: Int,
  stage: Stage,
  role: meaning.Role,
  noun: meaning.Noun,
) {
  setting = setting_of(seed, stage)
  right = setting.audience.model_reply()
  wanted = right.phrase(role)
  if noun == wanted.noun { return }
  said = right.with_phrase(role, meaning.Phrase { ..wanted, noun })
  expect setting.mistakes_in(said) == [(:wrong(:noun(wanted.noun)), :noun(wanted.noun))]
}

test "swapping the nouns is a mistake about roles" (seed: Int, stage: Stage) {
  setting = setting_of(seed, stage)
  right = setting.audience.model_reply()
  found = setting.mistakes_in(Statement { ..right, subject: right.object, object: right.subject })
  expect found.size == 3 and found.all(((_, lesson)) => lesson is :roles)
}

test "a part that's left out is one mistake" (
  seed: Int,
  stage: Stage,
  word_choice: u8,
  part_choice: u8,
) {
  setting = setting_of(seed, stage)
  var words = setting.right_words()
  edit word = words[Int(word_choice) % words.size]
  part = word.remove(Int(part_choice) % word.size)

  expect mistakes(setting.judge_words(words)) == [(:missing(part), lesson_of(part))]
}

test "negation that isn't wanted points to its pair, once there is one" (seed: Int) {
  stage = each(Stage.gate, Stage.treaty)
  setting = setting_of(seed, stage)
  found = setting.mistakes_in(Statement { ..setting.audience.model_reply(), is_negated: true })
  expect found.all(
    ((fault, lesson)) => fault is :extra and (lesson is :negation) == (stage is :treaty)
  )
}

test "negation in the wrong place is marked as that" (seed: Int) {
  setting = setting_of(seed, :banquet)
  var words = setting.right_words()
  if words.size == 3 {
    words = words.flat_map(word => if word.any(part => part is :verb(_)) {
      word.map(part => copy [part][..])
    } else {
      [word]
    })
  } else {
    at = words.find_where(word => not word.any(part => part is :noun(_)))
      else panic("there's a verb")
    next = words.remove(at + 1)
    words[at].append(next)
  }

  expect mistakes(setting.judge_words(words))
    .all(mistake => mistake == (:misplaced_negation, :negation))
}

test "words or endings out of order are one mistake" (seed: Int) {
  setting = setting_of(seed, :treaty)
  expect mistakes(setting.judge_words(setting.right_words().reversed())) == [(:word_order, :roles)]
  var words = setting.right_words()
  edit longest = words.first_where(word => word.size == 4) else panic("a noun has every ending")
  longest.swap(1, 2)
  expect mistakes(setting.judge_words(words)) == [(:ending_order, :ending_order)]
}

test "a misspelled root is one mistake" (seed: Int, stage: Stage) {
  setting = setting_of(seed, stage)
  right = setting.audience.model_reply()
  root = Part.noun(right.object.noun)
  spelling = setting.language.spelling(root)
  line = setting.language.speak(right, "-")
    .split(' ')
    .map(word => if word.starts_with("{spelling}-") {
      "xyx{word[spelling.size..]}"
    } else {
      "{word}"
    })
    .join(" ")
  expect mistakes(judge(setting.language, setting.audience, line))
    == [(:wrong(root), lesson_of(root))]
}

// Returns the words with the part in each place that it could go, as a word or inside one.
fn ways_to_add(part: Part, words: [Word]) -> List<List<Word>> {
  var attempts = List<List<Word>>()
  for at in 0..=words.size {
    var apart = copy words
    apart.insert(at, [part])
    attempts.push(apart)
  }

  for at, word in words {
    for place in 0..=word.size {
      var inside = copy words
      inside[at].insert(place, part)
      attempts.push(inside)
    }
  }

  attempts
}

test "a marker of negation is misplaced anywhere but in its own place" {
  setting = setting_of(each(0..30), :banquet)
  right = setting.right_words()
  for marker in right.flatten().filter(part => part.is_negation()) {
    others =
      right.map(word => word.filter(part => part != marker)).filter(word => not word.is_empty())
    expected = Mark {
      text: setting.language.spelling(marker),
      verdict: :mistake(:misplaced_negation, :negation),
    }

    for words in ways_to_add(marker, others).filter(words => words != right) {
      :rejected(_, marked) = setting.judge_words(words) else panic("it isn't a sentence")

      // If it's only run into the noun beside it, that's a missing space.
      is_in_order = words.flatten() == right.flatten()
      is_on_noun = words.any(word => word.has(marker) and word.any(part => part is :noun(_)))
      expect marked.any(is_about_space) == (is_in_order and is_on_noun)

      is_joined = words.any(word => word.has(marker) and word.any(part => part is :verb(_)))
      should_join = right.size == 3
      expect marked.has(expected) == (not is_in_order or is_joined != should_join)
    }
  }
}

test "negation isn't blamed for a verb that's left out" (seed: Int) {
  setting = setting_of(seed, :banquet)
  words = setting.right_words().map(word => word.filter(part => part is not :verb(_)))
  expect mistakes(setting.judge_words(words)) is [(:missing(:verb(_)), _)]
  setting.expect_true_marks(words)
}

test "a noun's parts out of order point to a pair that has those endings" (seed: Int) {
  setting = setting_of(seed, each(Stage.all))
  for at, word in setting.right_words() {
    if word[0] is not :noun(_) { continue }
    var words = setting.right_words()
    words[at].swap(word.size - 2, word.size - 1)
    [(:ending_order, lesson)] = mistakes(setting.judge_words(words)) else panic("it's one mistake")
    examples = setting.audience.examples
    pair = evidence.find_pair(examples, lesson, :ordinary) else panic("the lesson has a pair")
    shown = [pair.first, pair.second].flat_map(
      position => setting.language.grammar.words(examples[position].statement)
    )
    expect shown.any(other => shape_of(other) == shape_of(word))
    expect (lesson is :roles) == (word.size == 2)
  }
}

fn shape_of(word: [Part]) -> List<Str> {
  word.map(part => match part {
    :noun(_) => "noun"
    :role(_) => "role"
    :plural => "number"
    :owner(_) => "owner"
    :verb(_) | :not_before | :not_after => "verb"
  })
}

test "a doubled ending is one too many" (seed: Int, stage: Stage, role: meaning.Role) {
  setting = setting_of(seed, stage)
  words = setting.right_words()
    .map(word => if word.has(:role(role)) { word + [:role(role)] } else { word })
  expect mistakes(setting.judge_words(words)) == [(:extra, :roles)]
}

// The right replies are "situs nodor sulan" at the gate, and "tinomus bomunor sulan on" at the
// banquet.
test "an extra part with no pair of its own points to a pair for its word" {
  (stage, line, lesson) = each(
    (Stage.gate, "situsx nodor sulan", Lesson.roles),
    (Stage.gate, "situs nodorab sulan", Lesson.roles),
    (Stage.gate, "situs nodor sulanx", Lesson.topic(:affection)),
    (Stage.gate, "situs nodor sulanlum", Lesson.topic(:affection)),
    (Stage.gate, "situs nodor sulan x", Lesson.roles),
    (Stage.banquet, "tinomus bomunor sulanx on", Lesson.negation),
    (Stage.banquet, "tinomus bomunor sulan on x", Lesson.negation),
  )
  setting = setting_of(1, stage)
  expect mistakes(judge(setting.language, setting.audience, line)) == [(:extra, lesson)]
}

test "a part in its right place isn't blamed for a stray one" {
  (stage, line, lesson) = each(
    (Stage.banquet, "tinomus bomunor on sulan on", Lesson.negation),
    (Stage.banquet, "tinomus bomunor sulan onn", Lesson.negation),
    (Stage.treaty, "sit-us-id-us-ab lum-ut-or rim", Lesson.roles),
  )
  expect setting_of(1, stage).mistakes_in_line(line) == [(:extra, lesson)]
}

// Returns the words without the pieces that are marked as extra.
fn without_extras(words: [Word], marked: [Mark]) -> List<Word> {
  var kept = List<Word>(), next = 0
  for word in words {
    var parts = List<Part>()
    for part in word {
      if marked[next].verdict is not :mistake(:extra, _) { parts.push(part) }
      next += 1
    }

    kept.push(parts)
  }

  kept
}

test "any part added anywhere is one mistake, and striking that out mends the reply" (
  seed: Int,
  stage: Stage,
  stray: Part,
) {
  setting = setting_of(seed, stage)
  right = setting.right_words()
  for part in right.flatten() + [stray] {
    for words in ways_to_add(part, right) {
      :rejected(_, marked) = setting.judge_words(words) else panic("it has a part too many")
      expect marks.mistakes_with_pairs(marked) is [(:extra, _)]
      expect setting.judge_words(without_extras(words, marked)) is :accepted(_)
    }
  }
}

// The roots should be "sit" and "tinom", and the plural "ab". "On" marks negation.
test "a misspelling isn't blamed on other parts" {
  (stage, line, misspelled) = each(
    (Stage.gate, "si-us nod-or sulan", [Part.noun(:cook)][..]),
    (Stage.banquet, "tinonus bomunor sulan on", [Part.noun(:poet)][..]),
    (Stage.treaty, "sat-id-us-ap lum-ut-or rim", [Part.noun(:cook), Part.plural][..]),
  )
  expect setting_of(1, stage).mistakes_in_line(line)
    == misspelled.map(part => (Fault.wrong(part), lesson_of(part)))
}

fn Setting.right_spellings(self) -> List<List<Text>> {
  @right_words().map(word => word.map(part => "{@language.spelling(part)}"))
}

fn Setting.has_verb(self, text: Str) -> Bool {
  meaning.all_verbs().any(verb => text.contains(@language.spelling(:verb(verb))))
}

fn Setting.lessons_for(self, spellings: [List<Text>]) -> Set<Lesson> {
  line = spellings.map(word => word.join("")).join(" ")
  Set.of(@mistakes_in_line(line).map(((_, lesson)) => lesson))
}

test "a slip of one letter points to its own part's pair, and no other" (
  seed: Int,
  stage: Stage,
  letter: u8,
) {
  setting = setting_of(seed, stage)
  for at, word in setting.right_words() {
    for place, part in word {
      for typo in misspellings(setting.language.spelling(part), Char('a' + letter % 26)) {
        var spellings = setting.right_spellings()
        spellings[at][place] = typo

        // Such a slip looks just like a choice of other parts, or of another verb.
        if setting.is_made_of_parts(spellings[at].join("")) or setting.has_verb(typo) { continue }
        expect setting.lessons_for(spellings) == Set.of([lesson_of(part)])
      }
    }
  }
}

test "however many parts of a noun are misspelled, the rest are found" (
  seed: Int,
  stage: Stage,
  choice: u8,
) {
  setting = setting_of(seed, stage)
  for at, word in setting.right_words() {
    if word[0] is not :noun(_) { continue }
    var spellings = setting.right_spellings(), expected = Set<Lesson>()
    for place, part in word {
      if (Int(choice) >> place) % 2 == 0 {
        spellings[at][place] = "xy"
        expected.add(lesson_of(part))
      }
    }

    if not expected.is_empty() { expect setting.lessons_for(spellings) == expected }
  }
}
