// A player who sees only the sentences, their translations and any tallies, and tries every
// language that could explain them. It knows nothing of how roots and endings are spelled, or of
// how pairs and tallies are chosen, and it calls nothing in grammar.stet, tongue.stet,
// evidence.stet or tally.stet.
import ./meaning { Noun, Owner, Phrase, Statement, Topic, all_verbs }

pub data Clue { sentence: Text, translation: Statement, is_from_child: Bool }

// Of the clues at these positions, exactly this many are unkind.
pub data Count { positions: List<Int>, unkind: Int }

// One possible language. Each order is a string of initials, and a marker of negation may hold a
// space.
pub data Theory { word_order: Text, ending_order: Text, negation: Text, spellings: Map<Text, Text> }

// A stretch of a sentence, and each list of named parts that it might be spelling. Only a verb's
// has a topic.
data Equation { text: Text, options: List<List<Text>>, topic: Topic? }

fn noun_parts(theory: Theory, phrase: Phrase, role: Str) -> List<Text> {
  var parts: List<Text> = [phrase.noun.name]
  for initial in theory.ending_order.chars {
    if initial == 'n' and phrase.is_plural { parts.push("plural") }
    if initial == 'o' and phrase.owner is some(owner) { parts.push(owner.name) }
    if initial == 'r' { parts.push(role) }
  }

  parts
}

fn verb_parts(theory: Theory, statement: Statement) -> List<Text> {
  topic = statement.verb.topic
  var parts: List<Text> = [if statement.verb.is_kind { topic.kind } else { topic.rude }]
  if statement.is_negated and theory.negation != "after" { parts.insert(0, "not before") }
  if statement.is_negated and theory.negation != "before" { parts.push("not after") }
  parts
}

// Returns all that the interpreter's praise could be hiding.
pub fn possible_opinions(translation: Statement, has_negation: Bool) -> List<Statement> {
  var opinions = List<Statement>()
  for is_kind in [true, false] {
    var opinion = translation
    opinion.verb.is_kind = is_kind
    opinions.push(Statement { ..opinion, is_negated: false })
    if has_negation { opinions.push(Statement { ..opinion, is_negated: true }) }
  }

  opinions
}

// The subject and the object are a word each, and the verb has the words that are left.
fn equations_of(theory: Theory, clue: Clue, has_negation: Bool) -> List<Equation> {
  var words = clue.sentence.words().map(word => "{word}"), equations = List<Equation>()
  verb_size = words.size - 2
  for initial in theory.word_order.chars {
    size = if initial == 'v' { verb_size } else { 1 }
    options: List<List<Text>> = match initial {
      's' => [noun_parts(theory, clue.translation.subject, "subject")]
      'o' => [noun_parts(theory, clue.translation.object, "object")]
      _ if clue.is_from_child => [verb_parts(theory, clue.translation)]
      else => possible_opinions(clue.translation, has_negation)
        .map(opinion => verb_parts(theory, opinion))
    }

    topic: Topic? = if initial == 'v' { clue.translation.verb.topic } else { none }
    equations.push(Equation { text: words[..size].join(" "), options, topic })
    words.remove_range(0, size)
  }

  equations
}

// Adds each way of extending the theory so that the parts spell the text. No two parts are spelled
// alike.
fn fit(theory: Theory, parts: [Text], text: Str, edit found: List<Theory>) {
  part = parts.first() else {
    if text.is_empty() { found.push(theory) }
    return
  }

  if theory.spellings.get(part) is some(spelling) {
    if text.strip_prefix(spelling) is some(rest) { fit(theory, parts[1..], rest, edit found) }
    return
  }

  for size in 1..=text.size {
    if theory.spellings.any((_, spelling) => spelling == text[..size]) { continue }
    var extended = theory
    extended.spellings[part] = text[..size]
    fit(extended, parts[1..], text[size..], edit found)
  }
}

fn Theory.allows(self, count: Count, clues: [Clue], has_negation: Bool) -> Bool {
  var least = 0, most = 0
  for at in count.positions {
    are_unkind = possible_opinions(clues[at].translation, has_negation)
      .filter(opinion => @say(opinion) == clues[at].sentence)
      .map(opinion => if opinion.verb.is_kind {
        opinion.is_negated
      } else {
        not opinion.is_negated
      })

    if not are_unkind.has(false) { least += 1 }
    if are_unkind.has(true) { most += 1 }
  }

  least <= count.unkind <= most
}

// Keeps the theories that can be extended to fit the equations.
fn solve(edit theories: List<Theory>, equations: [Equation]) {
  for equation in equations.sorted_by(equation => (equation.options.size, equation.text.size)) {
    var found = List<Theory>()
    for theory in theories {
      for parts in equation.options { fit(theory, parts, equation.text, edit found) }
    }

    theories = found
  }
}

// The nouns go first, and then a topic at a time, which only keeps the list short.
fn theories_of_shape(
  shape: Theory,
  clues: [Clue],
  has_negation: Bool,
  counts: [Count],
) -> List<Theory> {
  equations = clues.flat_map(clue => equations_of(shape, clue, has_negation))
  var theories: List<Theory> = [shape]
  solve(edit theories, equations.filter(equation => equation.topic is none))
  for topic in Topic.all {
    solve(edit theories, equations.filter(equation => equation.topic == topic))
    usable = counts.filter(
      count => count.positions.all(at => Int(clues[at].translation.verb.topic) <= Int(topic))
    )
    theories.retain(theory => usable.all(count => theory.allows(count, clues, has_negation)))
  }

  theories
}

// Returns every language that explains all the clues and counts.
pub fn theories(clues: [Clue], has_negation: Bool, counts: [Count] = []) -> List<Theory> {
  var found = List<Theory>()
  for word_order in ["svo", "sov", "vso", "vos", "osv", "ovs"] {
    for ending_order in ["nor", "nro", "onr", "orn", "rno", "ron"] {
      for negation in ["before", "after", "both"] {
        shape = Theory { word_order, ending_order, negation, spellings: Map() }
        found.append(theories_of_shape(shape, clues, has_negation, counts))
      }
    }
  }

  found
}

fn Theory.spell(self, parts: [Text]) -> Text? {
  var stretch = ""
  for part in parts { stretch.add(try @spellings.get(part)) }
  stretch
}

// Returns the sentence, or none if it has a part that no clue has shown.
pub fn Theory.say(self, statement: Statement) -> Text? {
  var stretches = List<Text>()
  for initial in @word_order.chars {
    parts = match initial {
      's' => noun_parts(self, statement.subject, "subject")
      'o' => noun_parts(self, statement.object, "object")
      else => verb_parts(self, statement)
    }

    stretches.push(try @spell(parts))
  }

  stretches.join(" ")
}

fn Theory.phrases_in(self, sentence: Str, role: Str) -> List<Phrase> {
  owners: List<Owner?> = [none, :my, :your]
  Noun.all
    .flat_map(noun => owners.map(owner => Phrase { noun, owner }))
    .flat_map(phrase => [phrase, Phrase { ..phrase, is_plural: true }])
    .filter(
      phrase => @spell(noun_parts(self, phrase, role)) is some(word) and sentence.words().has(word)
    )
}

// Returns each statement that this language would put as the sentence.
pub fn Theory.meanings(self, sentence: Str) -> List<Statement> {
  var guesses = List<Statement>()
  for subject in @phrases_in(sentence, "subject") {
    for object in @phrases_in(sentence, "object") {
      for verb in all_verbs() {
        for is_negated in [false, true] {
          guesses.push(Statement { subject, verb, is_negated, object })
        }
      }
    }
  }

  guesses.filter(guess => @say(guess) == sentence)
}
