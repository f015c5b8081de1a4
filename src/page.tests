import ./meaning { Noun, Owner, Topic, Verb }
import ./mode { Mode }
import ./player { read_example }
import ./puzzle
import ./reply

fn marked_reply(line: Str) -> Text {
  made = puzzle.generate(1)
  audience = made.audiences[0]
  :rejected(_, marked) =
    reply.judge(made.tongue, audience, line) else panic("it should be rejected")
  var page = Page()
  page.marks(made.tongue, audience, marked)
  page.lines.join("\n")
}

// The right reply is "situs nodor sulan", which means "The cook loves the duke".
test "marks each part, and shows the pair for each mistake" {
  expect marked_reply("sitor nodor tubil") == """
      ok  sit    means "cook"
      XX  or     doesn't mark the subject (compare 1 and 4)
      ok  nod    means "duke"
      ok  or     marks the object
      XX  tubil  doesn't mean "love" (compare 1 and 7)

    These differ only in who is the subject and who is the object:
       1  nodus tinomor sulan  The duke loves the poet.
       4  tinomus nodor sulan  The poet loves the duke.

    These differ only in whether the root is "love" or "hate":
       1  nodus tinomor sulan  The duke loves the poet.
       7* nodus tinomor tubil  The duke hates the poet.
    """
}

test "a missing part has a line of its own" {
  expect marked_reply("sit nodor sulan").lines()[1]
    == "  XX  ...    missing: a part that marks the subject (compare 1 and 4)"
}

test "many mistakes show only three pairs, but each names its own" {
  text = marked_reply("x y z")
  expect text.count("These differ") == 3
  expect text.count("XX") == 5 and text.count("(compare ") == 5
}

test "control codes aren't echoed" {
  expect not marked_reply("\u{1b}[2J nodor sulan").contains("\u{1b}")
}

test difference {
  :roles         => "who is the subject and who is the object"
  :noun(:goose)  => `the root for "goose"`
  :topic(:faith) => `whether the root is "trust" or "suspect"`
  :negation      => "negation"
  :plural        => "the plural"
  :owner(:my)    => `the part for "my"`
  :owner(:your)  => `the part for "your"`
  :ending_order  => "one of three endings, so they show their order"
}

test does {
  :noun(:goose)                                 => `means "goose"`
  :verb(Verb { topic: :faith, is_kind: true })  => `means "trust"`
  :verb(Verb { topic: :faith, is_kind: false }) => `means "suspect"`
  :role(:subject)                               => "marks the subject"
  :role(:object)                                => "marks the object"
  :plural                                       => "marks the plural"
  :owner(:my)                                   => `means "my"`
  :owner(:your)                                 => `means "your"`
  :not_before                                   => "marks negation"
  :not_after                                    => "marks negation"
}

test fault_text {
  :wrong(:plural)       => "doesn't mark the plural"
  :missing(:owner(:my)) => `missing: a part that means "my"`
  :extra                => "doesn't belong here"
  :misplaced_negation   => "marks negation, but isn't in its place"
  :ending_order         => "has its parts in the wrong order"
  :word_order           => "the words are in the wrong order"
  :misread              => "you misread or overlooked this"
  :imagined(:not_after) => "nothing here marks negation"
}

// Returns the parts of the sentence in a printed example.
fn parts_in_row(language: Tongue, row: Str) -> List<Part> {
  (_, clue) = read_example(row) else panic("the row is an example")
  language.hear(clue.sentence).flat_map(word => word.filter_map(piece => piece.part))
}

// Returns the parts that are left over when those that both sentences have are crossed out.
fn unshared(first: [Part], second: [Part]) -> List<Part> {
  var left = copy first, added = List<Part>()
  for part in second {
    if left.find(part) is some(at) { _ = left.remove(at) } else { added.push(part) }
  }

  left + added
}

test "a pair's heading names what its two sentences differ in" (seed: Int) {
  made = puzzle.generate(seed, each(Mode.all))
  var lessons: List<Lesson> = [:roles, :negation, :plural, :ending_order]
  lessons += Owner.all.map(owner => Lesson.owner(owner))
  lessons += Topic.all.map(topic => Lesson.topic(topic))
  lessons += Noun.all
    .map(noun => Lesson.noun(noun))
    .filter(lesson => made.audiences[3].teaches(lesson))
  for lesson in lessons {
    var page = Page()
    page.pair(made.tongue, made.audiences[3], lesson)
    ["", heading, first_row, second_row, ..] =
      page.lines else panic("a pair is a heading and two rows")
    expect page.lines.size == 4 or (made.audiences[3].mode is :hard and lesson is :topic(_))
    first = parts_in_row(made.tongue, first_row)
    second = parts_in_row(made.tongue, second_row)
    expect match unshared(first, second) {
      [] => first != second and heading.contains("who is the subject")
      [:noun(a), :noun(b)] => [a, b].any(noun => heading.contains("root for \"{noun.singular}\""))
      [:verb(a), :verb(b)] => [a, b].all(verb => heading.contains("\"{english.verb_text(verb)}\""))
      [:not_before | :not_after] | [:not_before, :not_after] => heading.contains("negation")
      [:plural] => heading.contains(if lesson is :plural { "the plural" } else { "three endings" })
      [:owner(owner)] => heading.contains("\"{owner.name}\"")
      else => false
    }
  }
}

test "the pair for a part has that part in just one sentence" (seed: Int) {
  made = puzzle.generate(seed, each(Mode.all))
  examples = made.audiences[3].examples
  heard = examples.flat_map(example => made.tongue.grammar.words(example.statement).flatten())
  for part in Set.of(heard) {
    var page = Page()
    page.pair(made.tongue, made.audiences[3], marks.lesson_of(part))
    differences =
      unshared(parts_in_row(made.tongue, page.lines[2]), parts_in_row(made.tongue, page.lines[3]))

    // Every sentence has both roles, so their pair only moves them to the other noun.
    expect if part is :role(_) { differences.is_empty() } else { differences.has(part) }
  }
}
