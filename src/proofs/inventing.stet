// What's known of the letters and syllables that a tongue's spellings are made from.
part of tongue

spec fn starts_with_vowel(text: [u8]) -> Bool {
  text.size > 0 and text[0] is 'a' | 'e' | 'i' | 'o' | 'u'
}

spec fn are_different_letters(letters: [Text]) -> Bool {
  (every letter in letters { letter.size == 1 and 'a' <= letter[0] <= 'z' })
    and every j in 0..letters.size {
      every i in 0..j { letters[i][0] != letters[j][0] }
    }
}

spec fn are_consonants(letters: [Text]) -> Bool {
  are_different_letters(letters) and every letter in letters { not starts_with_vowel(letter) }
}

spec fn are_vowels(letters: [Text]) -> Bool {
  are_different_letters(letters) and every letter in letters { starts_with_vowel(letter) }
}

spec fn are_syllables(texts: [Text]) -> Bool {
  (every text in texts { is_spelling(text) and not starts_with_vowel(text) })
    and every j in 0..texts.size {
      every i in 0..j { not begin_alike(texts[i], texts[j]) }
    }
}
