// Writes statements in English, and reads the player's translations.
import unicode
import ./meaning { Noun, Owner, Phrase, Statement, Verb, all_verbs }

pub fn verb_text(verb: Verb) -> Str {
  if verb.is_kind { verb.topic.kind } else { verb.topic.rude }
}

pub fn phrase_text(phrase: Phrase) -> Text {
  determiner = if phrase.owner is some(owner) { owner.name } else { "the" }
  "{determiner} {if phrase.is_plural { phrase.noun.plural } else { phrase.noun.singular }}"
}

fn opinion_text(statement: Statement) -> Text {
  verb = verb_text(statement.verb)
  match (statement.is_negated, statement.subject.is_plural) {
    (false, false) => "{verb}s"
    (false, true) => "{verb}"
    (true, false) => "does not {verb}"
    (true, true) => "do not {verb}"
  }
}

pub fn write(statement: Statement) -> Text {
  subject = phrase_text(statement.subject)
  opening = subject[..1].upper_ascii() + subject[1..]
  "{opening} {opinion_text(statement)} {phrase_text(statement.object)}."
}

// This makes an emoji of the digit before it.
const keycap: Char = '\u{20e3}'

// Returns the first and last code of each range of characters that have the property.
fn ranges_with(property: Str) -> List<(Int, Int)> {
  codes = unicode.property_ranges(property) else panic("Unicode has that property")
  codes.chunks(2).map(range => (range[0], range[1]))
}

// These take in the codes that are set aside for later emoji.
const pictographs: List<(Int, Int)> = ranges_with("Extended_Pictographic")

// Most emoji are symbols to Unicode, but not all.
fn is_emoji(char: Char) -> Bool {
  code = Int(char)
  char == keycap or (code > 0x7f and pictographs.any(((first, last)) => first <= code <= last))
}

// A proof can't see into Unicode's tables, so this names the letters of the tongues itself.
fn is_punctuation(char: Char) -> Bool {
  char is not 'a'..='z' and (unicode.is_punctuation_or_symbol(char) or is_emoji(char))
}

// Variation selectors are among the characters that Unicode calls ignorable.
fn is_invisible(char: Char) -> Bool {
  unicode.category(char) is :format or unicode.is_default_ignorable(char)
}

// Drops whatever prints nothing. A keycap's digit goes too, or trimming would leave it behind.
fn tidied(line: Str) -> Text {
  claim if is_printable_ascii(line) { result == line }

  if is_printable_ascii(line) { return line }
  var text = ""
  for char in line.chars {
    if char == keycap and text.bytes.last() is some('0'..='9') { _ = text.pop() }
    if not is_invisible(char) { text.push_char(char) }
  }

  text
}

pub spec fn is_letters(text: [u8]) -> Bool {
  every letter in text { 'a' <= letter <= 'z' }
}

fn bare(word: Str) -> Text {
  claim if is_letters(word) { result == word }

  unicode.trim_where(word, is_punctuation).lower_ascii()
}

fn is_printable_ascii(line: [u8]) -> Bool { line.all(byte => byte is ' '..='~') }

// A proof can't see into Unicode's spaces either, so an ordinary line is split without them.
fn split_at_spaces(line: Str) -> List<Str> {
  claim if is_printable_ascii(line) { result == line.word_list() }

  if is_printable_ascii(line) { line.words().list() } else { unicode.words(line) }
}

// Returns a typed line's words, in lower case and without the punctuation or emoji around them. A
// comma separates them just as a space does.
pub fn words_of(line: Str) -> List<Text> {
  spec spaced = line.replace(",", " ")
  spec is_plain = is_printable_ascii(spaced)
    and every word in spaced.word_list() { word.size > 0 and is_letters(word) }
  claim if is_plain { result == spaced.word_list() }

  words = split_at_spaces(tidied(line.replace(",", " "))).map(word => bare(word))
  words.filter(word => word != "")
}

pub type Unreadable = no_verb | not_a_phrase(Text)

fn read_verb(word: Str) -> Verb? {
  all_verbs().first_where(verb => word == verb_text(verb) or word == "{verb_text(verb)}s")
}

fn read_noun(word: Str, owner: Owner?) -> Phrase? {
  noun = try Noun.all.first_where(noun => word == noun.singular or word == noun.plural)
  Phrase { noun, is_plural: word == noun.plural, owner }
}

pub fn is_noun_or_verb(word: Str) -> Bool {
  read_noun(word, none) is not none or read_verb(word) is not none
}

fn read_phrase(words: [Text]) -> Phrase {
  phrase = match words {
    [noun] | ["the" | "a", noun] => read_noun(noun, none)
    ["my", noun] => read_noun(noun, :my)
    ["your", noun] => read_noun(noun, :your)
    else => none
  }

  phrase else fail Unreadable.not_a_phrase(words.join(" "))
}

// Takes the likes of "does not" off the end of the words before a verb, and says if they negate it.
fn strip_auxiliary(edit words: List<Text>) -> Bool {
  last = words.last() else ""
  is_negated = last is "not" | "doesn't" | "don't" | "doesn’t" | "don’t" | "doesnt" | "dont"
  if is_negated { _ = words.pop() }
  if (words.last() else "") is "do" | "does" { _ = words.pop() }
  is_negated
}

// Reads a translation. The puzzle isn't about English, so "the" and agreement are optional. If the
// people and objects are `given`, an opinion alone, such as "does not love", is enough.
pub fn read(line: Str, given: Statement? = none) -> Statement {
  words = words_of(line)
  for at, word in words {
    verb = read_verb(word) else continue
    var before = copy words[..at]
    after = words[at + 1..]
    is_negated = strip_auxiliary(edit before)
    if before.is_empty() and after.is_empty() and given is some(statement) {
      return Statement { ..statement, verb, is_negated }
    }

    return Statement { subject: read_phrase(before), verb, is_negated, object: read_phrase(after) }
  }

  fail Unreadable.no_verb
}
