// The daughter's tallies in the hard game, and which ones settle a day's two new roots.
import ./evidence { Example }
import ./meaning { Statement, Topic, Verb }

// The positions of three examples, and the topic that's new on the day when she counts them.
pub data Tally { topic: Topic, positions: [Size; 3] }

// Counts 1 for a rude verb without negation, or a kind verb with it.
spec fn unkindness(examples: [Example], at: Int, swapped: Topic?) -> Int {
  example = examples.get(at) else return 0
  said = example.statement
  is_kind = if swapped == said.verb.topic { not said.verb.is_kind } else { said.verb.is_kind }
  if (not is_kind and not said.is_negated) or (is_kind and said.is_negated) { 1 } else { 0 }
}

// What a player counts, who may have one topic's roots the wrong way round.
spec fn Tally.count_if(self, examples: [Example], swapped: Topic?) -> Int {
  @positions.sum(at => unkindness(examples, at, swapped))
}

// It names three different examples, in order, and one or two of them are unkind.
pub spec fn Tally.is_well_formed(self, examples: [Example]) -> Bool {
  @positions[0] < @positions[1] < @positions[2] < examples.size
    and 1 <= @count_if(examples, swapped: none) <= 2
}

// A player who takes the day's kind root for the rude one can't get her count.
pub spec fn Tally.exposes_swap(self, examples: [Example]) -> Bool {
  @count_if(examples, swapped: @topic) != @count_if(examples, swapped: none)
}

pub fn Tally.unkind_count(self, examples: [Example]) -> Int {
  claim result == @count_if(examples, swapped: none)

  @positions.count(at => examples[at].statement.is_unkind())
}

// A wrong idea of a day's two roots, which its examples can't rule out.
data Misreading {
  topic: Topic,
  is_swapped: Bool,     // The kind root is taken for the rude one, and the rude for the kind.
  fused: Verb? = none,  // This verb's marker of negation is taken for part of its root.
}

fn Misreading.of(self, truth: Statement) -> Statement {
  if truth.verb.topic != @topic { return truth }
  Statement {
    ..truth,
    verb: if @is_swapped { truth.verb.opposite() } else { truth.verb },
    is_negated: truth.is_negated and @fused != truth.verb,
  }
}

fn misreadings(examples: [Example], topic: Topic) -> List<Misreading> {
  var found: List<Misreading> = [Misreading { topic, is_swapped: true }]

  // If "kal" is only ever heard as "kal-on", then "kalon" could be the root.
  for verb in [Verb { topic, is_kind: true }, Verb { topic, is_kind: false }] {
    is_heard_bare =
      examples.any(example => example.statement.verb == verb and not example.statement.is_negated)
    if is_heard_bare { continue }
    for is_swapped in [false, true] { found.push(Misreading { topic, is_swapped, fused: verb }) }
  }

  found
}

// Says whether the player needs an earlier day's verb, and negation, to make use of the tally.
fn Tally.looks_back(self, examples: [Example]) -> Bool {
  @positions.any(at => examples[at].statement.verb.topic != @topic)
    and @positions.any(at => examples[at].statement.is_negated)
}

fn all_tallies(topic: Topic, example_count: Size) -> List<Tally> {
  claim every tally in result {
    tally.topic == topic
      and tally.positions[0] < tally.positions[1] < tally.positions[2] < example_count
  }

  var tallies = List<Tally>()
  for third in 0..example_count {
    for second in 0..third {
      for first in 0..second {
        tallies.push(Tally { topic, positions: [first, second, third] })
      }
    }
  }

  tallies
}

// Returns the tallies that she may give on the day when the topic is new. A player who has that
// day's roots wrong gets another count for each of them.
pub fn fair_tallies(examples: [Example], topic: Topic, is_first_day: Bool) -> List<Tally> {
  claim every tally in result {
    tally.topic == topic and tally.is_well_formed(examples) and tally.exposes_swap(examples)
  }

  mistakes = misreadings(examples, topic)
  all_tallies(topic, examples.size).filter(tally => {
    count = tally.unkind_count(examples)
    1 <= count <= 2
      and (is_first_day or tally.looks_back(examples))
      and mistakes.all(
        mistake => tally.positions.count(at => mistake.of(examples[at].statement).is_unkind())
          != count
      )
  })
}
