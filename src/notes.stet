// The player's notes, which have the examples, tallies and verbs so far, and can be searched.
import ./english
import ./evidence { Example }
import ./page { Page }
import ./puzzle { Audience, Puzzle, first_stage_with_negation }
import ./tidying
import ./tongue { Tongue }

// Returns the numbers in a search that has nothing else but "and". One that's too large for an Int
// is no example's, so it's left out.
fn numbers_in(search: Str) -> List<Int>? {
  words = search.words().filter(word => word != "and")
  if words.is_empty() or not words.all(word => word.bytes.all(byte => byte.is_digit())) {
    return none
  }

  words.filter_map(word => word.to_int())
}

// It looks only at what the player was told, so a search can't see through the interpreter.
fn has_text(language: Tongue, example: Example, text: Str) -> Bool {
  language.speak(example.statement).contains(text)
    or english.write(example.translation()).lower_ascii().contains(text)
}

fn negation_note(puzzle: Puzzle, audience: Audience) -> Text {
  if not audience.stage.has_negation() { return "No verb is negated yet." }
  first = puzzle.audiences[Int(first_stage_with_negation)].first_new
  "From example {first + 1} on, a verb may be negated."
}

// Adds what the search finds. An empty one finds everything.
pub fn add(edit page: Page, puzzle: Puzzle, audience: Audience, search: Str) {
  examples = audience.examples
  text = tidying.without_hyphens(search)
  numbers = numbers_in(search)
  found = List.filled_by(examples.size, at => at).filter(at => match numbers {
    some(listed) => listed.has(at + 1)
    none => has_text(puzzle.tongue, examples[at], text)
  })

  if not found.is_empty() {
    page.paragraph(match audience.mode {
      :ordinary => "Your notes. Only the daughter's opinions (*) can be taken as they stand."
      :hard => "Your notes. No opinion here can be taken as it stands."
    })

    page.examples(puzzle.tongue, examples, found)
  }

  for tally in audience.tallies {
    if tally.positions.any(at => found.has(at)) { page.tally(examples, tally) }
  }

  // A question may need a verb that no example is translated with.
  topics = audience.topics_so_far()
  if topics.any(topic => topic.kind.contains(text) or topic.rude.contains(text)) {
    verbs = topics.map(topic => "{topic.kind}/{topic.rude}").join(", ")
    page.paragraph("Kind and rude verbs so far: {verbs}.")
  } else if found.is_empty() {
    page.paragraph("Nothing in your notes has that.")
  }

  if search.is_empty() { page.paragraph(negation_note(puzzle, audience)) }
}
