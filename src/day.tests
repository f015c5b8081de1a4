import ./game { Game }
import ./helpers { after_skips, blocks_of, sentences_on, text_of }
import ./player { read_tallies }

test "the hard game's day 1 has seven flattered examples, and then a tally" {
  var game = Game(1, :hard)
  opening = game.opening()
  [title, .., listed, tally, remark, _] = blocks_of(opening) else panic("a day is longer than that")
  expect title == "THE FLATTERING INTERPRETER (seed 1, hard)"
  sentences = sentences_on(opening)
  expect sentences.size == 7 and listed.count(" loves ") == 7 and not listed.contains("*")
  expect listed.contains("nodus tinomor tubil The duke loves the poet.")
  [count] = read_tallies(tally) else panic("the tally follows the examples")
  expect count.unkind == count.positions.count(at => sentences[at].ends_with("tubil"))
  expect remark.contains(`"situs tinomor tubil"`)
  expect blocks_of(game.respond("quit"))
    == ["You slip away. To meet this ambassador again, use --seed 1 --hard."]
}

test "day 2's tally has an old verb and a negation" {
  var game = after_skips(2, mode: :hard)
  day = game.respond("skip")
  sentences = sentences_on(Game(1, :hard).opening()) + sentences_on(day)
  expect sentences.size == 13
  [count] = read_tallies(text_of(day)) else panic("a day has one tally")
  named = count.positions.map(at => sentences[at])
  expect named.any(sentence => sentence.contains("sulan") or sentence.contains("tubil"))
  expect named.any(sentence => sentence.ends_with(" on"))
  unkind = ["tubil", "dasur", "sulan on", "duris on"]
  expect count.unkind == named.count(sentence => unkind.any(verb => sentence.ends_with(verb)))
}

test "the opening and help explain the tally, in the hard game alone" {
  is_hard = each(false, true)
  var game = Game(1, if is_hard { :hard } else { :ordinary })
  for blocks in [blocks_of(game.opening()), blocks_of(game.respond("help"))] {
    expect blocks.any(block => block.contains("tally")) == is_hard
    expect blocks.any(block => block.contains("A sentence is unkind if")) == is_hard
  }
}
