// The last page: what the interpreter hid, how the language worked, and how the player did.
import ./english
import ./evidence { Example }
import ./grammar { Ending }
import ./meaning { Topic, Verb }
import ./page { Page }
import ./puzzle { Puzzle }
import ./tongue { Tongue }

fn add_confession(edit page: Page, examples: [Example]) {
  page.paragraph("When the interpreter comes round, he confesses what was really said:")
  for at, example in examples {
    if example.translation() != example.statement {
      page.row("{"{at + 1}".pad_start(2)}  {english.write(example.statement)}")
    }
  }
}

fn ending_text(language: Tongue, ending: Ending) -> Text {
  match ending {
    :number => "-{language.spelling(:plural)} plural"
    :owner => "-{language.spelling(:owner(:my))} my, -{language.spelling(:owner(:your))} your"
    :role =>
      "-{language.spelling(:role(:subject))} subject, -{language.spelling(:role(:object))} object"
  }
}

fn negation_text(language: Tongue) -> Text {
  any_verb = Verb { topic: :affection, is_kind: true }
  words = language.grammar.verb_words(any_verb, is_negated: true)
  words
    .map(
      word => word
        .map(part => if part.is_root() { "VERB" } else { language.spelling(part) })
        .join("-")
    )
    .join(" ")
}

fn verb_entry(language: Tongue, verb: Verb) -> Text {
  "{language.spelling(:verb(verb))} {english.verb_text(verb)}"
}

fn add_grammar(edit page: Page, language: Tongue) {
  page.paragraph("You write the first grammar of the language:")
  page.row("Order     {language.grammar.word_order.slots.map(slot => slot.name).join(", ")}")
  endings = language.grammar.ending_order.endings.map(ending => ending_text(language, ending))
  page.row("Endings   {endings.join("; then ")}")
  page.row("Negation  {negation_text(language)}")
  for at, topic in Topic.all {
    kind = Verb { topic, is_kind: true }
    label = if at == 0 { "Verbs" } else { "" }
    page.row(
      "{label.pad_end(10)}{verb_entry(language, kind)}, {verb_entry(language, kind.opposite())}"
    )
  }
}

table title(points: Int) -> Str {
  12     => "Royal Interpreter, with orders to be kind only when it's true"
  9..=11 => "Keeper of the Queen's Insults"
  5..=8  => "Under-Secretary for Plain Speaking"
  else   => "Assistant to the Ambassador's Daughter"
}

pub fn add(edit page: Page, puzzle: Puzzle, points: Int, question_count: Int) {
  last = puzzle.audiences.last() else panic("a puzzle has audiences")
  add_confession(edit page, last.examples)
  add_grammar(edit page, puzzle.tongue)
  you = if last.mode is :hard { "In the hard game, you" } else { "You" }
  page.paragraph(
    "{you} got {points} of {question_count} at the first try, with no hint. The Queen names you {title(points)}."
  )
}
