const hate = Verb { topic: :affection, is_kind: false }

const sample = Statement {
  subject: Phrase { noun: :cook, is_plural: true, owner: :my },
  verb: hate,
  is_negated: true,
  object: Phrase { noun: :pie },
}

test "lays a statement out in the grammar's order" {
  grammar = Grammar { word_order: :ovs, ending_order: :owner_role_number, negation: :two_words }
  expected: List<Word> = [
    [:noun(:pie), :role(:object)],
    [:not_before],
    [:verb(hate)],
    [:not_after],
    [:noun(:cook), :owner(:my), :role(:subject), :plural],
  ]
  expect grammar.words(sample) == expected
}

test "each order is the one that its name gives" {
  order = each(WordOrder.all)
  expect order.slots.map(slot => "{slot.name[..1]}").join("") == order.name
  ending_order = each(EndingOrder.all)
  expect ending_order.endings.map(ending => ending.name).join("_") == ending_order.name
}

test "a sentence means what was said" (grammar: Grammar, statement: Statement) {
  expect grammar.meaning(grammar.words(statement)) == statement
}

test "words out of order mean nothing" (grammar: Grammar, statement: Statement) {
  var words = grammar.words(statement)
  words.swap(0, 1)
  expect grammar.meaning(words) is none
}

test "a doubled part means nothing" (grammar: Grammar, statement: Statement) {
  var words = grammar.words(statement)
  words[0].push(words[0][0])
  expect grammar.meaning(words) is none
}
