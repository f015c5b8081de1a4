// Tidies a typed line into plain words, before it's read as a command, a translation or a reply.
// A comma counts as a space. Capitals, invisible characters, and the punctuation and emoji around
// words are ignored, and so are hyphens in the ambassador's tongue.
import unicode

// This makes an emoji of the digit before it.
const keycap: Char = '\u{20e3}'

// Returns the first and last code of each range of characters that have the property.
fn ranges_with(property: Str) -> List<(Int, Int)> {
  codes = unicode.property_ranges(property) else panic("Unicode has that property")
  codes.chunks(2).map(range => (range[0], range[1]))
}

// These take in the codes that are set aside for later emoji.
const pictographs: List<(Int, Int)> = ranges_with("Extended_Pictographic")

// Most emoji are symbols to Unicode, but not all.
fn is_emoji(char: Char) -> Bool {
  code = Int(char)
  char == keycap or (code > 0x7f and pictographs.any(((first, last)) => first <= code <= last))
}

// Says whether it's punctuation, a symbol or an emoji. A proof can't see into Unicode's tables, so
// this names the letters of the tongues itself.
fn is_decoration(char: Char) -> Bool {
  char is not 'a'..='z' and (unicode.is_punctuation_or_symbol(char) or is_emoji(char))
}

// Variation selectors are among the characters that Unicode calls ignorable.
fn is_invisible(char: Char) -> Bool {
  unicode.category(char) is :format or unicode.is_default_ignorable(char)
}

// Drops whatever prints nothing. A keycap's digit goes too, or trimming would leave it behind.
fn without_invisibles(line: Str) -> Text {
  claim if is_printable_ascii(line) { result == line }

  if is_printable_ascii(line) { return line }
  var text = ""
  for char in line.chars {
    if char == keycap and text.bytes.last() is some('0'..='9') { _ = text.pop() }
    if not is_invisible(char) { text.push_char(char) }
  }

  text
}

pub spec fn is_letters(text: [u8]) -> Bool {
  every letter in text { 'a' <= letter <= 'z' }
}

fn bare(word: Str) -> Text {
  claim if is_letters(word) { result == word }

  unicode.trim_where(word, is_decoration).lower_ascii()
}

fn is_printable_ascii(line: [u8]) -> Bool { line.all(byte => byte is ' '..='~') }

// A proof can't see into Unicode's spaces either, so an ordinary line is split without them.
fn split_at_spaces(line: Str) -> List<Str> {
  claim if is_printable_ascii(line) { result == line.word_list() }

  if is_printable_ascii(line) { line.words().list() } else { unicode.words(line) }
}

// Returns a typed line's words, in lower case and without the punctuation or emoji around them. A
// comma separates them just as a space does.
pub fn words_of(line: Str) -> List<Text> {
  spec spaced = line.replace(",", " ")
  spec is_plain = is_printable_ascii(spaced)
    and every word in spaced.word_list() { word.size > 0 and is_letters(word) }
  claim if is_plain { result == spaced.word_list() }

  words = split_at_spaces(without_invisibles(line.replace(",", " "))).map(word => bare(word))
  words.filter(word => word != "")
}

// Dashes go too, since in a terminal they look like hyphens.
pub fn without_hyphens(line: Str) -> Text {
  claim if line.replace("-", "").is_ascii() { result == line.replace("-", "") }

  text = line.replace("-", "")
  if text.is_ascii() { return text }
  unicode.split_where(text, char => unicode.category(char) is :dash_punctuation).join("")
}

// Returns the words of a line in the tongue, where the player may put hyphens between the parts.
pub fn tongue_words(line: Str) -> List<Text> { words_of(without_hyphens(line)) }
