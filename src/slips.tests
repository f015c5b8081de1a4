// Lists the slips that can be made in a word. It shares no code with nearest.stet, which it checks.

// Returns the spelling with each letter in turn left out, or changed to this one.
pub fn misspellings(spelling: Str, letter: Char) -> List<Text> {
  var found = List<Text>()
  for at in 0..spelling.size {
    found.push("{spelling[..at]}{spelling[at + 1..]}")
    found.push("{spelling[..at]}{letter}{spelling[at + 1..]}")
  }

  found
}

// Returns the word with this letter added or changed to, with one dropped, or with two swapped.
pub fn slips_of(word: Str, letter: Char) -> List<Text> {
  var found = misspellings(word, letter)
  for at in 0..=word.size { found.push("{word[..at]}{letter}{word[at..]}") }
  for at in 1..word.size {
    found.push("{word[..at - 1]}{word[at..=at]}{word[at - 1..at]}{word[at + 1..]}")
  }

  found
}
