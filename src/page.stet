// Lays out prose, examples and marks as lines of text.
import printf
import unicode/wrapping
import ./english
import ./evidence { Example, Lesson, find_pair }
import ./grammar { Part }
import ./marks { Mark, Verdict, lessons_to_review }
import ./puzzle { Audience }
import ./tally { Tally }
import ./tongue { Tongue }

const prose_width = 78.0

// With more pairs than this, the marks would scroll away. The rest are given by their numbers.
const most_pairs_shown = 3

pub type Page { pub readonly lines: List<Text> = [] }

pub fn Page.new() -> Page { Page {} }

// Starts a block, which a blank line sets apart.
pub fn Page.paragraph(edit self, text: Str) {
  @lines.push("")
  for row in wrapping.at_spaces(text, prose_width, word => F64(word.char_count())) {
    @lines.push(row)
  }
}

// Adds an indented line to the latest block.
pub fn Page.row(edit self, text: Str) { @lines.push("  {text}") }

// Adds the examples at these positions, each with the translation that the player was given.
pub fn Page.examples(edit self, language: Tongue, examples: [Example], positions: [Int]) {
  sentences = positions.map(at => language.speak(examples[at].statement))
  width = sentences.map(sentence => sentence.size).max() else 0
  for row, at in positions {
    example = examples[at]
    number = "{at + 1}".pad_start(2) + if example.speaker is :child { "*" } else { " " }
    @row("{number} {sentences[row].pad_end(width)}  {english.write(example.translation())}")
  }
}

pub fn Page.tally(edit self, examples: [Example], counted: Tally) {
  [first, second, third] = counted.positions
  how_many = match counted.unkind_count(examples) {
    1 => "one is"
    2 => "two are"
    else => panic("a tally's count is 1 or 2")
  }

  @paragraph(
    "His daughter counts on her fingers: of {first + 1}, {second + 1} and {third + 1}, exactly {how_many} unkind."
  )
}

fn pair_for(audience: Audience, lesson: Lesson) -> evidence.Pair {
  find_pair(audience.examples, lesson, audience.mode)
    else panic("only a lesson that has been taught is pointed to")
}

fn difference(lesson: Lesson) -> Text {
  match lesson {
    :roles => "who is the subject and who is the object"
    :noun(noun) => "the root for \"{noun.singular}\""
    :topic(topic) => "whether the root is \"{topic.kind}\" or \"{topic.rude}\""
    :negation => "negation"
    :plural => "the plural"
    :owner(owner) => "the part for \"{owner.name}\""
    :ending_order => "one of three endings, so they show their order"
  }
}

// Adds the two examples that isolate the lesson, and any tally that tells a verb's roots apart.
pub fn Page.pair(edit self, language: Tongue, audience: Audience, lesson: Lesson) {
  examples = audience.examples
  pair = pair_for(audience, lesson)
  @paragraph("These differ only in {difference(lesson)}:")
  @examples(language, examples, [pair.first, pair.second])
  if audience.mode is :hard and lesson is :topic(topic) {
    @tally(examples, audience.tally_for(topic))
  }
}

// Returns what a part does, as a verb and its object.
fn job_of(part: Part) -> (Str, Text) {
  match part {
    :noun(noun) => ("mean", "\"{noun.singular}\"")
    :verb(verb) => ("mean", "\"{english.verb_text(verb)}\"")
    :role(role) => ("mark", "the {role.name}")
    :plural => ("mark", "the plural")
    :owner(owner) => ("mean", "\"{owner.name}\"")
    :not_before | :not_after => ("mark", "negation")
  }
}

fn does(part: Part) -> Text {
  (verb, object) = job_of(part)
  "{verb}s {object}"
}

fn fault_text(fault: marks.Fault) -> Text {
  match fault {
    :wrong(part) => {
      (verb, object) = job_of(part)
      "doesn't {verb} {object}"
    }
    :missing(part) => "missing: a part that {does(part)}"
    :extra => "doesn't belong here"
    :misplaced_negation => "marks negation, but isn't in its place"
    :ending_order => "has its parts in the wrong order"
    :word_order => "the words are in the wrong order"
    :misread => "you misread or overlooked this"
    :imagined(part) => "nothing here {does(part)}"
  }
}

fn verdict_text(verdict: Verdict, audience: Audience) -> Text {
  match verdict {
    :right(part) => does(part)
    :mistake(fault, lesson) => {
      pair = pair_for(audience, lesson)
      "{fault_text(fault)} (compare {pair.first + 1} and {pair.second + 1})"
    }
    :wrong_space(space) => {
      fault = if space.is_missing { "is missing" } else { "doesn't belong" }
      "a space {fault} between \"{space.before}\" and \"{space.after}\""
    }
  }
}

// Adds a line for each mark, and then the pairs that explain the first mistakes.
pub fn Page.marks(edit self, language: Tongue, audience: Audience, marked: [Mark]) {
  // What was typed may hold anything, including a terminal's control codes.
  texts = marked.map(mark => if mark.text.is_empty() {
    "..."
  } else {
    printf.replace_control_chars(mark.text)
  })

  width = texts.map(text => text.char_count()).max() else 0
  for at, mark in marked {
    sign = if mark.verdict is :right(_) { "ok" } else { "XX" }
    @row("{sign}  {texts[at].pad_end(width)}  {verdict_text(mark.verdict, audience)}")
  }

  for lesson in lessons_to_review(marked).first_items(most_pairs_shown) {
    @pair(language, audience, lesson)
  }
}
