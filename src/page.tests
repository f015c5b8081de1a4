import ./puzzle
import ./reply

fn marked_reply(line: Str) -> Text {
  made = puzzle.generate(1)
  audience = made.audiences[0]
  :rejected(_, marked) =
    reply.judge(made.tongue, audience, line) else panic("it should be rejected")
  var page = Page()
  page.marks(made.tongue, audience.examples, marked)
  page.lines.join("\n")
}

// The right reply is "situs nodor sulan", which means "The cook loves the duke".
test "marks each part, and shows the pair for each mistake" {
  expect marked_reply("sitor nodor tubil") == """
      ok  sit    means "cook"
      XX  or     doesn't mark the subject (compare 1 and 4)
      ok  nod    means "duke"
      ok  or     marks the object
      XX  tubil  doesn't mean "love" (compare 1 and 7)

    These differ only in who is the subject and who is the object:
       1  nodus tinomor sulan  The duke loves the poet.
       4  tinomus nodor sulan  The poet loves the duke.

    These differ only in whether the root is "love" or "hate":
       1  nodus tinomor sulan  The duke loves the poet.
       7* nodus tinomor tubil  The duke hates the poet.
    """
}

test "a missing part has a line of its own" {
  expect marked_reply("sit nodor sulan").lines()[1]
    == "  XX  ...    missing: a part that marks the subject (compare 1 and 4)"
}

test "many mistakes show only three pairs, but each names its own" {
  text = marked_reply("x y z")
  expect text.count("These differ") == 3
  expect text.count("XX") == 5 and text.count("(compare ") == 5
}

test "control codes aren't echoed" {
  expect not marked_reply("\u{1b}[2J nodor sulan").contains("\u{1b}")
}
