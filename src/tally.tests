import ./english

fn examples_of(opinions: [Str]) -> List<Example> {
  opinions.map(opinion => Example {
    speaker: :ambassador,
    statement: english.read("cook {opinion} pie"),
  })
}

fn fair_positions(opinions: [Str], topic: Topic) -> List<[Size; 3]> {
  fair_tallies(examples_of(opinions), topic, is_first_day: topic is :affection)
    .map(tally => tally.positions)
}

test "a rude verb is unkind unless it's negated, and a kind one only if it is" {
  (opinion, count) = each(("loves", 0), ("hates", 1), ("does not love", 1), ("does not hate", 0))
  examples = examples_of(["loves", "hates", opinion, "loves"])
  expect Tally { topic: :affection, positions: [0, 2, 3] }.unkind_count(examples) == count
}

test "on day 1, a tally may name any three examples that aren't all alike" {
  expect fair_positions(["loves", "loves", "loves", "hates"], :affection)
    == [[0, 1, 3], [0, 2, 3], [1, 2, 3]]
}

test "from day 2, a tally names an old verb and a negation, and no two new verbs that cancel out" {
  expect fair_positions(["loves", "hates", "admires", "despises", "does not admire"], :esteem)
    == [[0, 1, 4], [0, 3, 4]]
}

test "a root that's only heard negated is counted along with the bare one" {
  opinions = ["loves", "hates", "does not despise", "despises", "does not admire"]
  expect fair_positions(opinions, :esteem) == [[0, 3, 4]]
}
