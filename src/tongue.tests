import unicode
import ./meaning { Owner, Phrase, Verb }

fn tongue_of(seed: Int) -> Tongue {
  var rng = random.new(seed)
  invent(edit rng)
}

fn hyphenated(tongue: Tongue, word: Str) -> Text {
  tongue.split(word)
    .map(piece => if piece.part is none { "({piece.text})" } else { piece.text })
    .join("-")
}

test "no two spellings begin alike" (seed: Int) {
  spellings = tongue_of(seed).spellings.values()
  expect spellings.size == 27
  expect Set.of(spellings.map(spelling => "{spelling[..2]}")).size == spellings.size
}

test "the seeds use every word order, ending order and negation" {
  grammars = List.filled_by(100, seed => tongue_of(seed).grammar)
  expect Set.of(grammars.map(each_one => each_one.word_order)).size == 6
  expect Set.of(grammars.map(each_one => each_one.ending_order)).size == 6
  expect Set.of(grammars.map(each_one => each_one.negation)).size == 6
}

test "what's spoken is understood, however it's typed" (seed: Int, statement: Statement) {
  tongue = tongue_of(seed)
  expect tongue.understand(tongue.speak(statement)) == statement
  expect tongue.understand("  \"{tongue.speak(statement, "-").upper_ascii()}!\"") == statement
}

test "a changed letter never leaves the meaning as it was" (
  seed: Int,
  statement: Statement,
  position: u8,
  letter: u8,
) {
  tongue = tongue_of(seed)
  sentence = tongue.speak(statement)
  at = Int(position) % sentence.size
  changed = "{sentence[..at]}{Char('a' + letter % 26)}{sentence[at + 1..]}"
  if tongue.understand(changed) is some(other) { expect tongue.speak(other) == changed }
}

test "splitting loses no letters" (seed: Int, word: Text) {
  expect tongue_of(seed).split(word).map(piece => piece.text).join("") == word
}

test "the parts around a misspelling are still found" (seed: Int) {
  tongue = tongue_of(seed)
  cook = tongue.spelling(:noun(:cook))
  plural = tongue.spelling(:plural)
  hate = tongue.spelling(:verb(Verb { topic: :affection, is_kind: false }))
  expect hyphenated(tongue, "xyx{plural}") == "(xyx)-{plural}"
  expect hyphenated(tongue, "{cook}é{plural}") == "{cook}-(é)-{plural}"
  expect hyphenated(tongue, "xy{hate}") == "(xy)-{hate}"
}

test "any punctuation around the words is ignored, but not inside them" {
  tongue = tongue_of(1)
  (opening, closing) = each(("'", "'"), ("“", "”"), ("(", ");"), ("«", "»…"), ("*", ":"))
  said = tongue.understand("situs nodor sulan") else panic("that's a sentence")
  expect tongue.understand("{opening}situs nodor{closing} sulan {closing}") == said
  expect tongue.understand("sit{opening}us nodor sulan") is none
}

fn characters_in(category: unicode.Category) -> List<Char> {
  List
    .filled_by(0x10000, code => code)
    .filter_map(code => Char.of(u32(code)))
    .filter(char => unicode.category(char) == category)
}

test "any space may stand between words, and any hyphen or dash between parts" {
  tongue = tongue_of(1)
  said = english.read("my cooks do not trust your geese")
  for space in characters_in(:space_separator) {
    expect tongue.understand(tongue.speak(said).replace(" ", ",{space}")) == said
    expect english.read(english.write(said).replace(" ", "{space}")) == said
  }

  for hyphen in characters_in(:dash_punctuation) {
    expect tongue.understand(tongue.speak(said, "{hyphen}")) == said
  }
}

// Here "sut" is a verb too.
test "a verb after a misspelling isn't taken for a shorter one that it ends with" {
  expect hyphenated(tongue_of(-344), "xynusut") == "(xy)-nusut"
}

test "every verb is found whole after a misspelling" {
  tongue = tongue_of(each(0..500))
  for verb in all_verbs() {
    root = tongue.spelling(:verb(verb))
    expect hyphenated(tongue, "xy{root}") == "(xy)-{root}"
  }
}

// Returns sentences that between them have each root with every choice of endings or negation.
fn sample_sentences(tongue: Tongue) -> List<Text> {
  var sentences = List<Text>()
  owners: List<Owner?> = [none, :my, :your]
  for noun in Noun.all {
    for owner in owners {
      for is_plural in [false, true] {
        phrase = Phrase { noun, is_plural, owner }
        verb = all_verbs()[sentences.size % 8]
        is_negated = sentences.size / 8 % 2 == 1
        sentences.push(tongue.speak(Statement {
          subject: phrase,
          verb,
          is_negated,
          object: phrase,
        }))
      }
    }
  }

  sentences
}

fn has_ugly_word(tongue: Tongue) -> Bool {
  var english_words = Noun.all.flat_map(noun => ["{noun.singular}", "{noun.plural}"])
  for verb in all_verbs().map(english.verb_text) { english_words += ["{verb}", "{verb}s"] }
  sample_sentences(tongue)
    .join(" ")
    .words()
    .any(
      word => english_words.has(word)
        or ["nazi", "sodom", "semen", "moron", "boner"].any(ugly => word.starts_with(ugly))
    )
}

// The first tongue that each of these draws has such a word: a noun, a bare verb, or a verb with
// negation before it, after it or on both sides.
const unlucky_seeds: List<Int> = [
  87, 1155, 7811, 1650, 2351, 8329, 760, 1611, 17036, 64978, 86054, 618, 1467, 35111,
]

test "no word is offensive, or is one of the game's nouns or verbs in English" (seed: Int) {
  expect not has_ugly_word(tongue_of(seed))
}

test "a seed that has to draw again has no offensive word, nor any of the game's English ones" {
  expect not has_ugly_word(tongue_of(each(unlucky_seeds)))
}

test "a seed keeps its first draw, and so its puzzle, unless that has an unwanted word" {
  var first = random.new(each(0..300))
  var rng = copy first
  drawn = draw(edit first)
  is_kept = invent(edit rng) == drawn and rng.below(1 << 40) == first.below(1 << 40)
  expect is_kept == not has_ugly_word(drawn)
}
