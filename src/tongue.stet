// An invented language: a grammar, and a spelling for each word part.
part proofs/inventing, proofs/speaking, proofs/splitting

import random
import ./english
import ./grammar { Grammar, Part, Word }
import ./meaning { Noun, Statement, all_verbs }
import ./tidying { tongue_words }

pub type Tongue { pub readonly grammar: Grammar, spellings: Map<Part, Text> }
  claim every part: Part { @spellings.has(part) }
  claim are_distinctive(@spellings)

spec fn is_spelling(text: [u8]) -> Bool { text.size >= 2 and tidying.is_letters(text) }

spec fn begin_alike(a: [u8], b: [u8]) -> Bool {
  a.size >= 2 and b.size >= 2 and a[0] == b[0] and a[1] == b[1]
}

// No two spellings begin with the same two letters, so a word splits into parts in only one way.
spec fn are_distinctive(spellings: Map<Part, Text>) -> Bool {
  every part, spelling in spellings {
    is_spelling(spelling)
      and every other, text in spellings { other == part or not begin_alike(spelling, text) }
  }
}

// A stretch of a typed word, and the part that it spells, if it spells one.
pub data Piece { text: Text, part: Part? }

const endings: List<Part> = [
  :role(:subject),
  :role(:object),
  :plural,
  :owner(:my),
  :owner(:your),
  :not_after,
]

const shortest_root = 3

// These two lists decide which tongue a seed draws. Adding to either, or taking from it, changes
// the puzzles of some seeds that players may have noted down, and test/seeds.sh tries too few seeds
// to be sure of noticing.
//
// They overlap because they act at different times. `invent_root` tries again at once if a root
// begins with one of the first. That can't catch a word whose letters come from several parts, such
// as the negation "na" before the root "zis", so `invent` then checks every whole word against the
// second, and draws the whole tongue again. The first was in use before the second, and has to stay
// for those seeds' sake.
const unwanted_root_openings: List<Text> = ["dik", "kum", "naz", "not", "sem", "ret"]
const unwanted_word_openings: List<Text> = ["nazi", "sodom", "semen", "moron", "boner"]

const all_consonants: List<Text> = ["b", "d", "k", "l", "m", "n", "r", "s", "t", "v", "z"]
const all_vowels: List<Text> = ["a", "e", "i", "o", "u"]

fn pick(edit rng: random.Rng, letters: [Text]) -> Text { letters[rng.below(letters.size)] }

// Extends a syllable such as "ka" to a root such as "kal" or "kalon". A root repeats no consonant,
// and doesn't look as if it had an ending already.
fn invent_root(
  edit rng: random.Rng,
  syllable: Str,
  is_long: Bool,
  consonants: [Text],
  vowels: [Text],
  ending_spellings: [Text],
) -> Text {
  proved require is_spelling(syllable), are_consonants(consonants), are_vowels(vowels)
  claim is_spelling(result) and begin_alike(result, syllable)

  loop {
    var root = "{syllable}{pick(edit rng, consonants)}"
    if is_long { root += pick(edit rng, vowels) + pick(edit rng, consonants) }
    is_usable = consonants.all(consonant => root.count(consonant) <= 1)
      and not ending_spellings.any(ending => root.contains(ending))
      and not unwanted_root_openings.any(opening => root.starts_with(opening))
    if is_usable { return root }
  }
}

// Each ending has a consonant of its own, so that endings are easy to tell apart. They take turns
// with the vowels, since if they all had the same one, `invent_root` could be left with no choice.
fn spell_endings(consonants: [Text], vowels: [Text]) -> Map<Part, Text> {
  proved require are_consonants(consonants), are_vowels(vowels)
  claim are_distinctive(result)
  claim every ending in endings { result.has(ending) }
  claim every _, spelling in result { starts_with_vowel(spelling) }

  var spellings = Map<Part, Text>()
  for at, ending in endings {
    invariant are_distinctive(spellings)
    invariant every _, spelling in spellings {
      starts_with_vowel(spelling)
        and every later in at..consonants.size { spelling[1] != consonants[later][0] }
    }

    spellings[ending] = vowels[at % vowels.size] + consonants[at]
  }

  spellings
}

fn shuffled_syllables(edit rng: random.Rng, consonants: [Text], vowels: [Text]) -> List<Text> {
  proved require are_consonants(consonants), are_vowels(vowels)
  claim are_syllables(result)

  var syllables = List<Text>()
  for at, consonant in consonants {
    invariant are_syllables(syllables)
    invariant every syllable in syllables {
      every later in at..consonants.size { syllable[0] != consonants[later][0] }
    }

    syllables.append(vowels.map(vowel => consonant + vowel))
  }

  rng.shuffle(edit syllables)
  syllables
}

fn all_roots() -> List<Part> {
  claim every part: Part {
    if part.is_root() { result.has(part) }
  }

  Noun.all.map(noun => Part.noun(noun)) + all_verbs().map(verb => Part.verb(verb))
}

fn draw(edit rng: random.Rng) -> Tongue {
  // Each language leaves out some letters, which gives it a sound of its own.
  consonants = rng.sample(all_consonants, 8)
  vowels = rng.sample(all_vowels, 4)

  var spellings = spell_endings(consonants, vowels)
  ending_spellings = spellings.values()

  syllables = shuffled_syllables(edit rng, consonants, vowels)
  spellings[:not_before] = syllables[0]
  roots = all_roots()
  for at, root in roots {
    invariant are_distinctive(spellings)
    invariant every part: Part { part.is_root() or spellings.has(part) }
    invariant every done in 0..at { spellings.has(roots[done]) }
    invariant every _, spelling in spellings {
      every later in at + 1..syllables.size { not begin_alike(spelling, syllables[later]) }
    }

    // Nouns take up to three endings, so most of them are short.
    is_long = rng.below(4) < if root is :noun(_) { 1 } else { 3 }
    spellings[root] =
      invent_root(edit rng, syllables[at + 1], is_long, consonants, vowels, ending_spellings)
  }

  Tongue { grammar: grammar.invent(edit rng), spellings }
}

// The game's own English words would mislead, so a change to those changes some seeds' puzzles too.
fn is_unwanted_word(word: Str) -> Bool {
  unwanted_word_openings.any(opening => word.starts_with(opening)) or english.is_noun_or_verb(word)
}

pub fn invent(edit rng: random.Rng) -> Tongue {
  // No sentence has an unwanted word, even one that only the player would think of saying.
  claim every statement: Statement {
    every word in result.grammar.words(statement) { not is_unwanted_word(result.write_word(word)) }
  }

  // Players note their seeds down, so each keeps its first draw if it can.
  loop {
    drawn = draw(edit rng)
    if not drawn.grammar.all_words().any(word => is_unwanted_word(drawn.write_word(word))) {
      return drawn
    }
  }
}

pub fn Tongue.spelling(self, part: Part) -> Str {
  claim never panics

  @spellings.get(part) else panic("every part is given a spelling")
}

// The parts' spellings, one after another.
pub spec fn Tongue.spelled(self, parts: [Part]) -> [u8] {
  first = parts.first() else return []
  @spelling(first).bytes + @spelled(parts[1..])
}

// The texts are these words, letter for letter.
pub spec fn Tongue.spells(self, words: [Word], texts: [Text]) -> Bool {
  texts.size == words.size and every at in 0..words.size { texts[at] == @spelled(words[at]) }
}

pub fn Tongue.write_word(self, word: [Part], joint: Str = "") -> Text {
  claim if joint is "" | "-" { unhyphenated(result) == @spelled(word) }
  claim if joint == "" { result == @spelled(word) }

  texts = word.map(part => @spelling(part))
  proof parts_are_joined(self, word, texts, joint)
  texts.join(joint)
}

fn Tongue.write(self, words: [Word], joint: Str) -> Text {
  spec plain = words.map(word => @spelled(word)).join(" ")
  claim if joint is "" | "-" { unhyphenated(result) == plain }
  claim if joint == "" { result == plain }

  texts = words.map(word => @write_word(word, joint))
  proof words_are_joined(texts, words.map(word => @spelled(word)))
  texts.join(" ")
}

// Returns the sentence, with `joint` between the parts of each word.
pub fn Tongue.speak(self, statement: Statement, joint: Str = "") -> Text {
  @write(@grammar.words(statement), joint)
}

fn Tongue.first_piece(self, text: Str) -> Piece? {
  claim if result is some(piece) {
    piece.part is some(part) and piece.text == @spelling(part) and text.starts_with(piece.text)
  }

  claim every part: Part {
    if text.starts_with(@spelling(part)) { result is some(piece) and piece.part == part }
  }

  for part, spelling in @spellings {
    if text.starts_with(spelling) { return Piece { text: spelling, part } }
  }

  none
}

// Finds the longest part at the end of misspelled text, since one verb may end with another. So as
// not to find one in the misspelling itself, it leaves room for a root before an ending.
fn Tongue.last_piece(self, text: Str, is_root_found: Bool) -> Piece? {
  claim if result is some(piece) {
    piece.part is some(part) and piece.text == @spelling(part) and text.ends_with(piece.text)
  }

  var longest: Piece? = none
  for part, spelling in @spellings {
    invariant if longest is some(piece) {
      piece.part is some(found) and piece.text == @spelling(found) and text.ends_with(piece.text)
    }

    before = text.strip_suffix(spelling) else continue
    fits = if endings.has(part) {
      is_root_found or before.size >= shortest_root
    } else {
      part is :verb(_) and not is_root_found
    }

    if fits and spelling.size > (longest?.text.size else 0) {
      longest = Piece { text: spelling, part }
    }
  }

  longest
}

fn has_root(pieces: [Piece]) -> Bool {
  pieces.any(piece => piece.part is some(part) and part.is_root())
}

fn is_known(pieces: [Piece]) -> Bool { pieces.all(piece => piece.part is not none) }

fn parts_of(pieces: [Piece]) -> Word {
  claim if is_known(pieces) { are_pieces_of(pieces, result) }

  pieces.filter_map(piece => piece.part)
}

spec fn are_pieces_of(pieces: [Piece], parts: [Part]) -> Bool {
  pieces.size == parts.size and every at in 0..parts.size { pieces[at].part == parts[at] }
}

// Splits a word into its parts. Whatever can't be read from either end is one unknown piece.
fn Tongue.split(self, word: Str) -> List<Piece> {
  claim if is_known(result) {
    word == @spelled(parts_of(result))
  } else {
    every parts: Word { word != @spelled(parts) }
  }

  var front = List<Piece>(), back = List<Piece>(), rest = word
  spec var found: [Part] = []
  while @first_piece(rest) is some(piece) {
    invariant are_pieces_of(front, found) and word == @spelled(found) + rest

    spec part = piece.part else Part.plural  // A first piece always has a part.
    proof spelling_one_more(self, found, part)
    spec found = found + [part]
    rest = rest[piece.text.size..]
    front.push(piece)
  }

  prove every parts: Word { rest.is_empty() or word != @spelled(parts) } by {
    no_other_split(self, found, rest, parts)
  }

  spec is_all_read = rest.is_empty()

  var is_root_found = has_root(front)
  while @last_piece(rest, is_root_found) is some(piece) {
    invariant @begins_with_no_part(rest)
    invariant rest.is_empty() == is_all_read and (back.is_empty() or not is_all_read)

    rest = rest[..rest.size - piece.text.size]
    is_root_found = is_root_found or has_root([piece])
    back.push(piece)
  }

  if not rest.is_empty() { front.push(Piece { text: rest, part: none }) }
  front + back.reversed()
}

// Splits a word that was meant to have the `wanted` parts. Those are found even in the middle of a
// misspelling, and a misspelled root is left whole, though it may seem to hold other parts.
pub fn Tongue.split_as(self, text: Str, wanted: [Part]) -> List<Piece> {
  pieces = @split(text)
  if is_known(pieces) { return pieces }
  if wanted.first() is some(part) and text.strip_prefix(@spelling(part)) is some(rest) {
    return [Piece { text: @spelling(part), part }] + @split_as(rest, wanted[1..])
  }

  for at, part in reverse wanted {
    spelling = @spelling(part)
    (before, some(after)) = text.cut_last_text(spelling) else continue
    return @split_as(before, wanted[..at])
      + [Piece { text: spelling, part }]
      + @split_as(after, wanted[at + 1..])
  }

  if wanted is [part] and part.is_root() { [Piece { text, part: none }] } else { pieces }
}

// Says whether the word has a root, and nothing that isn't a part.
pub fn Tongue.is_noun_or_verb(self, word: Str) -> Bool {
  pieces = @split(word)
  is_known(pieces) and has_root(pieces)
}

// No word of the line contains the root of any noun or verb.
pub spec fn Tongue.is_rootless(self, line: Str) -> Bool {
  every word in tongue_words(line) {
    every part: Part { not (part.is_root() and word.contains(@spelling(part))) }
  }
}

// A root counts anywhere in a word, even where `split` wouldn't find it.
pub fn Tongue.has_root_in(self, line: Str) -> Bool {
  claim result == not @is_rootless(line)

  roots = all_roots()
  tongue_words(line).any(word => roots.any(root => word.contains(@spelling(root))))
}

// Splits each word of a typed line into pieces.
pub fn Tongue.hear(self, line: Str) -> List<List<Piece>> {
  tongue_words(line).map(word => @split(word))
}

// Returns the parts of each typed word, or none if some of the line isn't a part.
fn Tongue.words_in(self, line: Str) -> List<Word>? {
  claim every words: List<Word> { (result == words) == @spells(words, tongue_words(line)) }

  heard = @hear(line)
  spec texts = tongue_words(line)
  if not heard.all(word => is_known(word)) { return none }
  found = heard.map(word => parts_of(word))
  prove every words: List<Word> {
    if @spells(words, texts) { words == found }
  } by {
    one_reading(self, words, found, texts)
  }

  found
}

// Returns what a typed line means, or none if it isn't a sentence of this language.
pub fn Tongue.understand(self, line: Str) -> Statement? {
  // Each sentence is understood as it was meant, and no other words are taken for it.
  claim every statement: Statement {
    (result == statement) == @spells(@grammar.words(statement), tongue_words(line))
  }

  words = try @words_in(line)
  prove every statement: Statement { @grammar.meaning(@grammar.words(statement)) == statement } by {
    grammar.sentences_are_understood(@grammar, statement)
  }

  @grammar.meaning(words)
}

// Returns what the letters would mean if they had the right spaces between them.
pub fn Tongue.understand_unspaced(self, letters: Str) -> Statement? {
  pieces = @split(letters)
  if is_known(pieces) { @grammar.unspaced_meaning(parts_of(pieces)) } else { none }
}

// Whatever the ambassador says can be typed back, with or without hyphens, and means the same.
pub proof fn speech_is_understood(tongue: Tongue, statement: Statement, joint: Str) {
  require joint is "" | "-"
  claim tongue.understand(tongue.speak(statement, joint)) == statement

  // An empty word would be lost between its spaces.
  grammar.no_word_is_empty(tongue.grammar, statement)
  words_are_typed(tongue, tongue.grammar.words(statement), tongue.speak(statement, joint))
}

// A line means something only if its words are just those that the ambassador would use.
pub proof fn only_speech_is_understood(tongue: Tongue, statement: Statement, line: Str) {
  require tongue.understand(line) == statement
  claim tongue_words(line).join(" ") == tongue.speak(statement)
}

// Every sentence has its subject's root, so a line with no root in it can't pass as a reply.
pub proof fn no_sentence_is_rootless(tongue: Tongue, line: Str) {
  claim tongue.understand(line) is none or not tongue.is_rootless(line)

  if tongue.understand(line) is some(statement) {
    spec word = tongue.grammar.noun_word(statement.subject, :subject)
    prove tongue.grammar.words(statement).has(word)
    prove appears_at(tongue.spelled(word), tongue.spelling(word[0]), 0)
    prove tongue.spelled(word).contains(tongue.spelling(word[0]))
  }
}
