// Why the words of a spoken sentence come back when it's typed.
part of tongue

spec fn unhyphenated(text: [u8]) -> [u8] { text.filter(letter => letter != '-') }

proof fn replacing_drops_hyphens(text: [u8]) {
  decreases text.size
  claim text.replace("-", "") == unhyphenated(text)

  if text.find_bytes("-") is some(at) {
    replacing_drops_hyphens(text[at + 1..])
    prove every before in 0..at { text[before] != '-' }
    prove text == text[..at] + ['-'] + text[at + 1..]
    prove unhyphenated(text[..at]) == text[..at]
  } else {
    prove every letter in text { letter != '-' }
  }
}

proof fn parts_are_joined(tongue: Tongue, word: [Part], texts: [[u8]], joint: [u8]) {
  require texts.size == word.size,
    every at in 0..word.size { texts[at] == tongue.spelling(word[at]) }
  claim if joint == "" or joint == "-" { unhyphenated(texts.join(joint)) == tongue.spelled(word) }
  claim if joint == "" { texts.join(joint) == tongue.spelled(word) }

  if word.size == 0 { return }
  spec last = word.size - 1
  parts_are_joined(tongue, word[..last], texts[..last], joint)
  spelling_one_more(tongue, word[..last], word[last])
  prove word == word[..last] + [word[last]]
  prove unhyphenated(texts[last]) == texts[last]
}

proof fn words_are_joined(texts: [[u8]], plain: [[u8]]) {
  claim if texts.size == plain.size
      and every at in 0..texts.size { unhyphenated(texts[at]) == plain[at] } {
    unhyphenated(texts.join(" ")) == plain.join(" ")
  }

  claim if texts.size == plain.size and every at in 0..texts.size { texts[at] == plain[at] } {
    texts.join(" ") == plain.join(" ")
  }

  if texts.size == plain.size and texts.size > 1 {
    words_are_joined(texts[..texts.size - 1], plain[..texts.size - 1])
  }
}

proof fn joining_from_the_front(texts: [[u8]]) {
  require texts.size > 1
  claim texts.join(" ") == texts[0] + [' '] + texts[1..].join(" ")

  if texts.size > 2 {
    joining_from_the_front(texts[..texts.size - 1])
    prove texts[..texts.size - 1][1..] == texts[1..][..texts.size - 2]
  }
}

proof fn first_word_comes_off(word: [u8], rest: [u8]) {
  require is_spelling(word), rest.size > 0, 'a' <= rest[0] <= 'z'
  claim (word + [' '] + rest).word_list() == [word] + rest.word_list()

  spec spaced = [' '] + rest
  spec line = word + [' '] + rest
  prove line.word_start(0) == 0
  prove line[word.size] == ' '
  prove line.word_end(1) == word.size
  prove line[word.size..] == spaced
  prove spaced[1] == rest[0]
  prove spaced.word_start(0) == 1 and rest.word_start(0) == 0
  spec end = rest.word_end(1)
  prove spaced.word_end(2) == end + 1
  prove spaced[end + 1..] == rest[end..]
  prove spaced.word_list() == rest.word_list()
}

proof fn words_come_apart(texts: [[u8]]) {
  require every text in texts { is_spelling(text) }
  claim texts.join(" ").word_list() == texts
  claim texts.size == 0 or texts[0].is_prefix_of(texts.join(" "))

  if texts.size > 1 {
    joining_from_the_front(texts)
    words_come_apart(texts[1..])
    first_word_comes_off(texts[0], texts[1..].join(" "))
  } else if texts.size == 1 {
    prove texts[0].word_start(0) == 0 and texts[0].word_end(1) == texts[0].size
  }
}

proof fn a_word_is_letters(tongue: Tongue, word: [Part]) {
  claim word.size == 0 or is_spelling(tongue.spelled(word))

  if word.size > 0 { a_word_is_letters(tongue, word[1..]) }
}

proof fn words_are_typed(tongue: Tongue, words: [Word], line: Str) {
  spec texts = words.map(word => tongue.spelled(word))

  require every word in words { word.size > 0 }
  require unhyphenated(line) == texts.join(" ")

  claim tongue.spells(words, typed_words(line))

  replacing_drops_hyphens(line)
  prove every at in 0..words.size { is_spelling(texts[at]) } by {
    a_word_is_letters(tongue, words[at])
  }

  words_come_apart(texts)
}
