// An invented language: a grammar, and a spelling for each word part.
part proofs/inventing

import random
import ./english
import ./grammar { Grammar, Part }
import ./meaning { Noun, Statement, all_verbs }

pub type Tongue { pub readonly grammar: Grammar, spellings: Map<Part, Text> }
  claim every part: Part { @spellings.has(part) }
  claim are_distinctive(@spellings)

spec fn is_letters(text: [u8]) -> Bool {
  every letter in text { 'a' <= letter <= 'z' }
}

spec fn is_spelling(text: [u8]) -> Bool { text.size >= 2 and is_letters(text) }

spec fn begin_alike(a: [u8], b: [u8]) -> Bool {
  a.size >= 2 and b.size >= 2 and a[0] == b[0] and a[1] == b[1]
}

// No two spellings begin with the same two letters, so a word splits into parts in only one way.
spec fn are_distinctive(spellings: Map<Part, Text>) -> Bool {
  every part, spelling in spellings {
    is_spelling(spelling)
      and every other, text in spellings { other == part or not begin_alike(spelling, text) }
  }
}

// A stretch of a typed word, and the part that it spells, if it spells one.
pub data Piece { text: Text, part: Part? }

const endings: List<Part> = [
  :role(:subject),
  :role(:object),
  :plural,
  :owner(:my),
  :owner(:your),
  :not_after,
]

const shortest_root = 3

// A root doesn't begin with one of these, which would make a rude or misleading English word.
const unwanted_openings: List<Text> = ["dik", "kum", "naz", "not", "sem", "ret"]

const all_consonants: List<Text> = ["b", "d", "k", "l", "m", "n", "r", "s", "t", "v", "z"]
const all_vowels: List<Text> = ["a", "e", "i", "o", "u"]

fn pick(edit rng: random.Rng, letters: [Text]) -> Text { letters[rng.below(letters.size)] }

// Extends a syllable such as "ka" to a root such as "kal" or "kalon". A root repeats no consonant,
// and doesn't look as if it had an ending already.
fn invent_root(
  edit rng: random.Rng,
  syllable: Str,
  is_long: Bool,
  consonants: [Text],
  vowels: [Text],
  ending_spellings: [Text],
) -> Text {
  proved require is_spelling(syllable), are_consonants(consonants), are_vowels(vowels)
  claim is_spelling(result) and begin_alike(result, syllable)

  loop {
    var root = "{syllable}{pick(edit rng, consonants)}"
    if is_long { root += pick(edit rng, vowels) + pick(edit rng, consonants) }
    is_usable = consonants.all(consonant => root.count(consonant) <= 1)
      and not ending_spellings.any(ending => root.contains(ending))
      and not unwanted_openings.any(opening => root.starts_with(opening))
    if is_usable { return root }
  }
}

// Each ending has a consonant of its own, so that endings are easy to tell apart. They take turns
// with the vowels, since if they all had the same one, `invent_root` could be left with no choice.
fn spell_endings(consonants: [Text], vowels: [Text]) -> Map<Part, Text> {
  proved require are_consonants(consonants), are_vowels(vowels)
  claim are_distinctive(result)
  claim every ending in endings { result.has(ending) }
  claim every _, spelling in result { starts_with_vowel(spelling) }

  var spellings = Map<Part, Text>()
  for at, ending in endings {
    invariant are_distinctive(spellings)
    invariant every done in 0..at { spellings.has(endings[done]) }
    invariant every _, spelling in spellings {
      starts_with_vowel(spelling)
        and every later in at..consonants.size { spelling[1] != consonants[later][0] }
    }

    spellings[ending] = vowels[at % vowels.size] + consonants[at]
  }

  spellings
}

fn shuffled_syllables(edit rng: random.Rng, consonants: [Text], vowels: [Text]) -> List<Text> {
  proved require are_consonants(consonants), are_vowels(vowels)
  claim are_syllables(result)

  var syllables = List<Text>()
  for at, consonant in consonants {
    invariant are_syllables(syllables)
    invariant every syllable in syllables {
      every later in at..consonants.size { syllable[0] != consonants[later][0] }
    }

    row = vowels.map(vowel => consonant + vowel)
    prove every i in 0..row.size {
      row[i].size == 2 and row[i][0] == consonant[0] and row[i][1] == vowels[i][0]
    }

    prove are_syllables(row)
    syllables.append(row)
  }

  rng.shuffle(edit syllables)
  syllables
}

fn all_roots() -> List<Part> {
  claim every part: Part {
    if part.is_root() { result.has(part) }
  }

  Noun.all.map(noun => Part.noun(noun)) + all_verbs().map(verb => Part.verb(verb))
}

pub fn invent(edit rng: random.Rng) -> Tongue {
  // Each language leaves out some letters, which gives it a sound of its own.
  consonants = rng.sample(all_consonants, 8)
  vowels = rng.sample(all_vowels, 4)

  var spellings = spell_endings(consonants, vowels)
  ending_spellings = spellings.values()

  syllables = shuffled_syllables(edit rng, consonants, vowels)
  spellings[:not_before] = syllables[0]
  roots = all_roots()
  for at, root in roots {
    invariant are_distinctive(spellings)
    invariant every part: Part { part.is_root() or spellings.has(part) }
    invariant every done in 0..at { spellings.has(roots[done]) }
    invariant every _, spelling in spellings {
      every later in at + 1..syllables.size { not begin_alike(spelling, syllables[later]) }
    }

    // Nouns take up to three endings, so most of them are short.
    is_long = rng.below(4) < if root is :noun(_) { 1 } else { 3 }
    spellings[root] =
      invent_root(edit rng, syllables[at + 1], is_long, consonants, vowels, ending_spellings)
  }

  Tongue { grammar: grammar.invent(edit rng), spellings }
}

pub fn Tongue.spelling(self, part: Part) -> Str {
  @spellings.get(part) else panic("every part is given a spelling")
}

// Returns the sentence, with `joint` between the parts of each word.
pub fn Tongue.speak(self, statement: Statement, joint: Str = "") -> Text {
  @grammar.words(statement).map(word => word.map(part => @spelling(part)).join(joint)).join(" ")
}

fn Tongue.first_piece(self, text: Str) -> Piece? {
  for part, spelling in @spellings {
    if text.starts_with(spelling) { return Piece { text: spelling, part } }
  }

  none
}

// Finds a part at the end of misspelled text. So as not to find one in the misspelling itself, it
// leaves room for a root before an ending, and for a prefix before a verb.
fn Tongue.last_piece(self, text: Str, has_root: Bool) -> Piece? {
  for part, spelling in @spellings {
    before = text.strip_suffix(spelling) else continue
    fits = if endings.has(part) {
      has_root or before.size >= shortest_root
    } else {
      part is :verb(_) and not has_root
    }

    if fits { return Piece { text: spelling, part } }
  }

  none
}

fn has_root(pieces: [Piece]) -> Bool {
  pieces.any(piece => piece.part is some(part) and part.is_root())
}

// Splits a word into its parts. Whatever can't be read from either end is one unknown piece.
fn Tongue.split(self, word: Str) -> List<Piece> {
  var front = List<Piece>(), back = List<Piece>(), rest = word
  while @first_piece(rest) is some(piece) {
    rest = rest[piece.text.size..]
    front.push(piece)
  }

  var is_root_found = has_root(front)
  while @last_piece(rest, is_root_found) is some(piece) {
    rest = rest[..rest.size - piece.text.size]
    is_root_found = is_root_found or has_root([piece])
    back.push(piece)
  }

  if not rest.is_empty() { front.push(Piece { text: rest, part: none }) }
  front + back.reversed()
}

// Returns a typed line's words. The player may put hyphens between the parts.
fn typed_words(line: Str) -> List<Text> { english.words_of(line.replace("-", "")) }

// Splits each word of a typed line into pieces.
pub fn Tongue.hear(self, line: Str) -> List<List<Piece>> {
  typed_words(line).map(word => @split(word))
}

// Returns what a typed line means, or none if it isn't a sentence of this language.
pub fn Tongue.understand(self, line: Str) -> Statement? {
  heard = @hear(line)
  if heard.any(word => word.any(piece => piece.part is none)) { return none }
  @grammar.meaning(heard.map(word => word.filter_map(piece => piece.part)))
}
