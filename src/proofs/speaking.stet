// Why the words of a spoken sentence come back when it's typed.
part of tongue

spec fn unhyphenated(text: [u8]) -> [u8] { text.filter(letter => letter != '-') }

proof fn replacing_drops_hyphens(text: [u8]) {
  decreases text.size
  claim text.replace("-", "") == unhyphenated(text)

  if text.find_bytes("-") is some(at) {
    replacing_drops_hyphens(text[at + 1..])
    prove unhyphenated(text[..at]) == text[..at]
  }
}

proof fn parts_are_joined(tongue: Tongue, word: [Part], texts: [[u8]], joint: [u8]) {
  require texts.size == word.size,
    every at in 0..word.size { texts[at] == tongue.spelling(word[at]) }
  claim if joint == "" or joint == "-" { unhyphenated(texts.join(joint)) == tongue.spelled(word) }
  claim if joint == "" { texts.join(joint) == tongue.spelled(word) }

  if word.size == 0 { return }
  spec last = word.size - 1
  parts_are_joined(tongue, word[..last], texts[..last], joint)
  spelling_one_more(tongue, word[..last], word[last])
  prove unhyphenated(texts[last]) == texts[last]
}

proof fn words_are_joined(texts: [[u8]], plain: [[u8]]) {
  claim if texts.size == plain.size
      and every at in 0..texts.size { unhyphenated(texts[at]) == plain[at] } {
    unhyphenated(texts.join(" ")) == plain.join(" ")
  }

  claim if texts.size == plain.size and every at in 0..texts.size { texts[at] == plain[at] } {
    texts.join(" ") == plain.join(" ")
  }

  if texts.size == plain.size and texts.size > 1 {
    words_are_joined(texts[..texts.size - 1], plain[..texts.size - 1])
  }
}

proof fn a_word_is_letters(tongue: Tongue, word: [Part]) {
  claim word.size == 0 or is_spelling(tongue.spelled(word))

  if word.size > 0 { a_word_is_letters(tongue, word[1..]) }
}

proof fn words_are_typed(tongue: Tongue, words: [Word], line: Str) {
  spec texts = words.map(word => tongue.spelled(word))

  require every word in words { word.size > 0 }
  require unhyphenated(line) == texts.join(" ")

  claim tongue.spells(words, tongue_words(line))

  replacing_drops_hyphens(line)
  prove every at in 0..words.size { is_spelling(texts[at]) } by {
    a_word_is_letters(tongue, words[at])
  }
}
