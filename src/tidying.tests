import ./english
import ./game { Game }
import ./helpers { Scrap, after_skips, line_of, right_line, say, skip, wrong_line }
import ./mode { Mode }

fn characters_with(property: Str) -> List<Char> {
  ranges = unicode.property_ranges(property) else panic("Unicode has that property")
  var chars = List<Char>()
  for range in ranges.chunks(2) {
    for code in range[0]..=range[1] {
      chars.push(Char.of(u32(code)) else panic("it's a character"))
    }
  }

  chars
}

test "a character that prints nothing is ignored wherever it stands" {
  for char in characters_with(
    each("Format", "Variation_Selector", "Default_Ignorable_Code_Point")
  ) {
    expect words_of("{char}“{char}Co{char}ok{char}!{char} {char} pie{char}") == ["cook", "pie"]
  }
}

// Pictographs take in the codes that are set aside for later emoji.
fn every_kind_of_emoji() -> List<Text> {
  singles = (characters_with("Emoji") + characters_with("Extended_Pictographic")).filter(
    char => not char.is_digit()
  )
  var emoji = singles.flat_map(char => ["{char}", "{char}\u{fe0f}"])
  for key in "0123456789#*".chars { emoji += ["{key}\u{20e3}", "{key}\u{fe0f}\u{20e3}"] }

  // A skin tone in a joined emoji, a country's flag, and Wales's, which is spelled in tags.
  emoji + [
    "\u{1f937}\u{1f3fd}\u{200d}\u{2642}\u{fe0f}",
    "\u{1f1eb}\u{1f1f7}",
    "\u{1f3f4}\u{e0067}\u{e0062}\u{e0077}\u{e006c}\u{e0073}\u{e007f}",
  ]
}

test "any emoji is ignored around a word, but not inside one" {
  for emoji in every_kind_of_emoji() {
    expect words_of("{emoji}cook{emoji}!{emoji} {emoji} pie") == ["cook", "pie"]
    expect words_of("co{emoji}ok") is [word] and word != "cook"
  }
}

test "digits, accents and other letters aren't ignored" {
  word = each("cook2", "2cook", "cook\u{301}", "cook\u{e9}", "\u{3042}cook")
  expect words_of("{word}\u{fe0f} {word}1\u{fe0f}\u{20e3}") == [word, word]
}

test "a right answer may have a no-break space or a typesetter's hyphen" {
  var game = after_skips(1)
  expect say(edit game, "the poet loves the\u{a0}cook").contains("Right.")
  expect say(edit game, each("situs\u{a0}nodor sulan", "sit\u{2010}us nodor sulan"))
    .contains("Well said.")
}

test "spaces and punctuation around a line never change what it does" (noise: Text) {
  ignored =
    noise.char_list().filter(char => char.is_space() or unicode.is_punctuation_or_symbol(char))
  padding = ignored.map(char => "{char}").join("")
  for finished in 0..3 {
    start = after_skips(finished)
    for line in ["", "notes cook", "hint", "skip", "quit", wrong_line(start), right_line(start)] {
      var plain = copy start, padded = copy start
      expect say(edit padded, "{padding}{line}{padding}") == say(edit plain, line)
      expect padded == plain
    }
  }
}

test "a comma needs no space after it" {
  var game = Game(1)
  expect say(edit game, "the cook,hates,the poet").starts_with("Right.")
  _ = skip(edit game, 1)
  expect say(edit game, "situs,nodor,sulan").starts_with("Well said.")
  expect skip(edit game, 9).contains("You got 2 of 12")
}

test "a comma inside a word splits it, as a space would" {
  var game = after_skips(2)
  marked = say(edit game, "sit,us nodor sulan")
  expect marked.contains("XX") and game.score.has_slipped
  expect marked == say(edit game, "sit us nodor sulan")
}

// Puts a comma in place of each space, unless that space's item in `is_kept` is true.
fn with_commas(line: Str, is_kept: [Bool]) -> Text {
  var text = ""
  for at, stretch in line.split(' ').list() {
    if at > 0 {
      text.add(if is_kept.get(at - 1) == true { " " } else { "," })
    }

    text.add(stretch)
  }

  text
}

test "a comma in place of a space never changes what a line does" (
  seed: Int,
  question: u8,
  scraps: List<Scrap>,
  is_kept: List<Bool>,
) {
  start = after_skips(Int(question) % 12, seed)
  stray = line_of(start, scraps)
  lines: List<Text> = [
    right_line(start),
    wrong_line(start),
    english.write(start.answer()),
    start.puzzle.tongue.speak(start.answer(), " "),
    "“{right_line(start).replace(" ", "” - “")}”",
    "la ".repeat(12),
    " skip  ",
    "notes loves the",
    "notes {stray}",
    "ask {start.puzzle.tongue.speak(start.answer())}",
    "ask {stray}",
    stray,
  ]

  for line in lines {
    var spaced = copy start, punctuated = copy start
    expect say(edit punctuated, with_commas(line, is_kept)) == say(edit spaced, line)
    expect punctuated == spaced
  }
}

test "an emoji or an invisible character doesn't spoil a right answer" {
  var game = Game(1)
  expect say(edit game, "ask situs lumor sulan \u{2714}\u{fe0f}")
    .starts_with(`Interpreter: "The cook loves the carpet."`)
  expect say(edit game, "hates \u{2764}\u{fe0f}").starts_with("Right.")
  _ = skip(edit game, 1)
  line = each(
    "situs nodor sulan \u{2764}\u{fe0f}",
    "situs nodor sulan \u{1f937}\u{200d}\u{2642}\u{fe0f}",
    "situs nodor sulan\u{200b}",
    "situs no\u{ad}dor sulan",
  )
  expect say(edit game, line).starts_with("Well said.")
  expect skip(edit game, 9).contains("You got 2 of 12")
}

test "emoji around a line and invisible characters in it never change what it does" (
  seed: Int,
  question: u8,
  place: u8,
) {
  start = after_skips(Int(question) % 12, seed, each(Mode.all))
  ask = "ask {start.puzzle.tongue.speak(start.answer())}"
  for line in [
    "",
    "notes cook",
    "hint",
    "skip",
    "quit",
    ask,
    wrong_line(start),
    right_line(start),
  ] {
    at = Int(place) % (line.size + 1)
    typed = "\u{2139}\u{fe0f}{line[..at]}\u{2060}{line[at..]}7\u{fe0f}\u{20e3}"
    var plain = copy start, decorated = copy start
    expect say(edit decorated, typed) == say(edit plain, line)
    expect decorated == plain
  }
}
