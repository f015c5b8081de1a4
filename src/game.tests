import ./grammar { Part }
import ./helpers { Scrap, after_skips, line_of, right_line, say, skip, wrong_line }

test "a right answer moves on, and a wrong one is explained and asked again" (seed: Int) {
  var game = Game(seed, each(Mode.all))
  for finished in 0..12 {
    expect say(edit game, wrong_line(game)).contains("These differ only in whether the root is")
    expect game.finished == finished
    _ = say(edit game, right_line(game))
  }

  expect game.is_over()
}

test "the opinion alone answers a translated remark, but not an aside" {
  var game = Game(1)
  expect say(edit game, "hates").contains("sit-us tinom-or tubil  =  The cook hates the poet.")
  expect say(edit game, "loves").contains("Say who has the opinion")
  expect game.finished == 1
}

test "a grammatical reply that's wrong is translated back" {
  var game = after_skips(2)
  expect say(edit game, "tarus sitor tubil").contains("You said: \"The statue hates the cook.\"")
  expect say(edit game, "nodor situs sulan").contains("That isn't a sentence in his tongue.")
}

test "unreadable English is explained" {
  var game = Game(1)
  expect say(edit game, "the cook eats the poet").contains("The verbs so far are love, hate.")
  expect say(edit game, "the queen hates the poet").contains("I can't place \"the queen\".")
}

test "any line at any question gets an answer" (seed: Int, question: u8, line: Text) {
  var game = after_skips(Int(question) % 12, seed, each(Mode.all))
  expect not say(edit game, line).is_blank()
}

test "a reply in English isn't counted as a mistake" {
  var game = after_skips(2)
  expect say(edit game, "The cook loves the duke.").contains("Say it in his tongue.")
  expect game.finished == 2 and not game.score.has_slipped
}

test "a wrong translation is marked against his sentence, and not the guess" {
  var game = Game(1)
  expect game.respond("the cook loves the duke").lines[2..7] == [
    `  ok  sit    means "cook"`,
    "  ok  us     marks the subject",
    "  XX  tinom  you misread or overlooked this (compare 1 and 2)",
    "  ok  or     marks the object",
    "  XX  tubil  you misread or overlooked this (compare 1 and 7)",
  ]
}

test "a speech isn't counted as a mistake" {
  var game = after_skips(2)
  expect say(edit game, "la ".repeat(12)).contains("That's a speech.")
  expect game.finished == 2 and not game.score.has_slipped
}

test "a translation with no opinion is told the verbs of every day so far" {
  var game = after_skips(3)
  expect say(edit game, "eh").contains("The verbs so far are love, hate, admire, despise.")
}

test "a question mark isn't counted as a wrong reply" {
  var game = after_skips(2)
  expect not say(edit game, "?").contains("XX") and not game.score.has_slipped
}

test "a reply in English is free even if it couldn't be a translation" {
  var game = after_skips(2)
  expect say(edit game, each("loves", "The cook likes the duke.")).contains("Say it in his tongue.")
  expect not game.score.has_slipped
}

test "any English that names a noun or a verb is sent back for free" (seed: Int, said: Statement) {
  var game = after_skips(2, seed)
  verb = english.verb_text(said.verb)
  (subject, object) = (english.phrase_text(said.subject), english.phrase_text(said.object))
  for line in [english.write(said), "not {verb}", "I {verb} {object}", "{subject} is fond of him"] {
    expect say(edit game, line).contains("Say it in his tongue.") and not game.score.has_slipped
  }
}

test "a reply with just one word left in English is marked" (seed: Int) {
  var game = after_skips(2, seed)
  var words = tidying.tongue_words(right_line(game))
  words[each(0..3)] = "cook"
  expect say(edit game, words.join(" ")).contains("That isn't a sentence")
    and game.score.has_slipped
}

const no_root_page =
  "None of that is a noun or a verb of his. Type your reply, or notes, hint, skip, help or quit."

test "a mistyped command isn't counted as a wrong reply" {
  var game = after_skips(2)
  for line in ["hnt", "exit", "hint please", "I don't know", "us or"] {
    expect say(edit game, line) == no_root_page
  }

  expect say(edit game, "the cook loves the duke") == "He has no English. Say it in his tongue."
  expect say(edit game, "situs nodor sulan").starts_with("Well said.")
  expect skip(edit game, 9).contains("You got 1 of 12")
}

test "a misspelled word that contains a root is counted as a wrong reply" {
  var game = after_skips(2)
  expect say(edit game, "sitxs").contains("XX  xs   doesn't mark the subject")
  expect say(edit game, "situs nodor sulan").starts_with("Well said.")
  expect skip(edit game, 9).contains("You got 0 of 12")
}

fn Game.roots(self) -> List<Text> {
  parts =
    meaning.Noun.all.map(noun => Part.noun(noun)) + meaning.all_verbs().map(verb => Part.verb(verb))
  parts.map(part => "{@puzzle.tongue.spelling(part)}")
}

test "a line with no root in it is never marked as a reply" (
  seed: Int,
  day: u8,
  scraps: List<Scrap>,
) {
  start = after_skips(Int(day) % 4 * 3 + 2, seed)
  rootless = scraps.filter(scrap => {
    word = tidying.without_hyphens(line_of(start, [scrap])).lower_ascii()
    not start.roots().any(root => word.contains(root))
  })

  var game = copy start
  expect [
    no_root_page,
    "He has no English. Say it in his tongue.",
    "That's a speech. One short sentence will do.",
  ].has(say(edit game, "hnt {line_of(start, rootless)}"))
  expect game == start
}

test "any root gets a line marked, whether or not it has been heard, and however it's typed" (
  seed: Int,
) {
  start = after_skips(2, seed)

  // A root could be spelled "dukes", and that alone is a reply in English.
  for root in start.roots().filter(root => not english.is_noun_or_verb(root)) {
    for line in [root, "eh x{root}x", "{root[..1]}-{root[1..].upper_ascii()}"] {
      var game = copy start
      expect say(edit game, line).contains("XX") and game.score.has_slipped
    }
  }
}

test "seeds whose first tongue has an unwanted word play to their end without one" {
  var game = Game(each(427, 1155, 1310, 1467, 4546, 14902, 192409), each(Mode.all))
  while not game.is_over() {
    said = game.audience().examples.map(example => example.statement) + [game.answer()]
    for word in said.flat_map(
      statement => tidying.tongue_words(game.puzzle.tongue.speak(statement))
    ) {
      expect not ["nazi", "sodom", "semen", "moron", "boner"].any(ugly => word.starts_with(ugly))
      expect word[..] is not "dukes" | "loves"
    }

    _ = skip(edit game, 1)
  }
}
