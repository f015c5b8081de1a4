// Finds the wrong spaces in a line that spells a sentence but for them.
import ./meaning { Statement }
import ./tidying
import ./tongue { Tongue }

// A space that's missing or doesn't belong, and the letters on each side of it.
pub data WrongSpace { is_missing: Bool, before: Text, after: Text }

pub data Mended { line: Text, wrong_spaces: List<WrongSpace> = [] }

// Returns how many letters come before the end of each word.
fn ends_of(words: [Text]) -> Set<Int> {
  var ends = Set<Int>(), letters = 0
  for word in words {
    letters += word.size
    ends.add(letters)
  }

  ends
}

// Returns where the statement's words should end. Whether a negation is joined to its verb is a
// rule with a pair of its own, so that's left as it was typed, for the marks to find.
fn mended_ends(language: Tongue, said: Statement, typed_ends: Set<Int>) -> Set<Int> {
  var ends = ends_of(tidying.tongue_words(language.speak(said))), letters = 0
  for part in language.grammar.words(said).flatten() {
    start = letters
    letters += language.spelling(part).size
    if not part.is_negation() { continue }
    joint = if part is :not_before { letters } else { start }
    if typed_ends.has(joint) { ends.add(joint) } else { _ = ends.swap_remove(joint) }
  }

  ends
}

// Puts the line's spaces right. If no spacing would make it a sentence, it's left as it is.
pub fn mend(language: Tongue, line: Str) -> Mended {
  words = tidying.tongue_words(line)
  letters = words.join("")
  said = language.understand_unspaced(letters) else return Mended { line }
  typed = ends_of(words)
  right = mended_ends(language, said, typed)
  cuts = [0] + typed.union(right).keys().sorted()

  var mended = Mended { line: "" }
  for at in 1..cuts.size {
    end = cuts[at]
    before = letters[cuts[at - 1]..end]
    mended.line.add(if right.has(end) { "{before} " } else { before })
    if right.has(end) != typed.has(end) {
      after = letters[end..cuts[at + 1]]
      mended.wrong_spaces.push(WrongSpace { is_missing: right.has(end), before, after })
    }
  }

  mended
}
