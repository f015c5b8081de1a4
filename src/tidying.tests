fn characters_with(property: Str) -> List<Char> {
  ranges = unicode.property_ranges(property) else panic("Unicode has that property")
  var chars = List<Char>()
  for range in ranges.chunks(2) {
    for code in range[0]..=range[1] {
      chars.push(Char.of(u32(code)) else panic("it's a character"))
    }
  }

  chars
}

test "a character that prints nothing is ignored wherever it stands" {
  for char in characters_with(
    each("Format", "Variation_Selector", "Default_Ignorable_Code_Point")
  ) {
    expect words_of("{char}“{char}Co{char}ok{char}!{char} {char} pie{char}") == ["cook", "pie"]
  }
}

// Pictographs take in the codes that are set aside for later emoji.
fn every_kind_of_emoji() -> List<Text> {
  singles = (characters_with("Emoji") + characters_with("Extended_Pictographic")).filter(
    char => not char.is_digit()
  )
  var emoji = singles.flat_map(char => ["{char}", "{char}\u{fe0f}"])
  for key in "0123456789#*".chars { emoji += ["{key}\u{20e3}", "{key}\u{fe0f}\u{20e3}"] }

  // A skin tone in a joined emoji, a country's flag, and Wales's, which is spelled in tags.
  emoji + [
    "\u{1f937}\u{1f3fd}\u{200d}\u{2642}\u{fe0f}",
    "\u{1f1eb}\u{1f1f7}",
    "\u{1f3f4}\u{e0067}\u{e0062}\u{e0077}\u{e006c}\u{e0073}\u{e007f}",
  ]
}

test "any emoji is ignored around a word, but not inside one" {
  for emoji in every_kind_of_emoji() {
    expect words_of("{emoji}cook{emoji}!{emoji} {emoji} pie") == ["cook", "pie"]
    expect words_of("co{emoji}ok") is [word] and word != "cook"
  }
}

test "digits, accents and other letters aren't ignored" {
  word = each("cook2", "2cook", "cook\u{301}", "cook\u{e9}", "\u{3042}cook")
  expect words_of("{word}\u{fe0f} {word}1\u{fe0f}\u{20e3}") == [word, word]
}
