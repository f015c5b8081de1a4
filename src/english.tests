const love = Verb { topic: :affection, is_kind: true }

const cook_loves_pie = Statement {
  subject: Phrase { noun: :cook },
  verb: love,
  object: Phrase { noun: :pie },
}

test "a statement is written in plain English" {
  expect write(cook_loves_pie) == "The cook loves the pie."
  expect write(Statement { ..cook_loves_pie, is_negated: true })
    == "The cook does not love the pie."
  statement = Statement {
    subject: Phrase { noun: :duke, is_plural: true, owner: :my },
    verb: Verb { topic: :faith, is_kind: false },
    is_negated: true,
    object: Phrase { noun: :goose, is_plural: true, owner: :your },
  }

  expect write(statement) == "My dukes do not suspect your geese."
  expect write(statement.flattered()) == "My dukes trust your geese."
}

test "any statement that's written in English is read back" (statement: Statement) {
  expect read(write(statement)) == statement
}

test "casual English is understood" {
  expect read(each("cook love pie", "  \"A COOK does love the pie!\" ", "‘cook loves pie’;"))
    == cook_loves_pie
  expect read(each("cook not love pie", "the cook doesn't love the pie", "cook don’t loves pie"))
    == Statement { ..cook_loves_pie, is_negated: true }
}

test "an opinion alone is enough only where the rest is given" {
  expect write(read("does not hate", cook_loves_pie)) == "The cook does not hate the pie."
  expect read("hates") fails :not_a_phrase("")
  expect read("duke hates", cook_loves_pie) fails :not_a_phrase("")
}

test "unreadable English fails with what couldn't be read" {
  expect read(each("", "the cook eats the pie")) fails :no_verb
  expect read("the queen hates the pie") fails :not_a_phrase("the queen")
  expect read("cook hates pie not") fails :not_a_phrase("pie not")
}

test "a contraction may have either apostrophe, or none" {
  expect read("cook {each("doesn", "don")}{each("'", "’", "")}t love pie")
    == Statement { ..cook_loves_pie, is_negated: true }
}
