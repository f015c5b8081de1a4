// Chooses the right reply that a wrong one is marked against. The Queen gives the people, objects
// and tone, so only the verb has to be chosen.
import ./comparison { Comparison, Typed }
import ./evidence { teaches }
import ./marks { Mark }
import ./meaning { Topic }
import ./puzzle { Audience }
import ./tongue { Tongue }

// A slip is a letter that's added, dropped or changed, or two neighbors that are swapped.
fn is_slip_for(typed: Str, meant: Str) -> Bool {
  (a, b) = (typed.char_list(), meant.char_list())
  var same = 0
  while same < min(a.size, b.size) and a[same] == b[same] { same += 1 }
  (got, wanted) = (a[same..], b[same..])
  if got.is_empty() or wanted.is_empty() { return got.size + wanted.size == 1 }
  is_swap = min(got.size, wanted.size) >= 2
    and got[0] == wanted[1]
    and got[1] == wanted[0]
    and got[2..] == wanted[2..]
  got[1..] == wanted or got == wanted[1..] or got[1..] == wanted[1..] or is_swap
}

// Returns the topics of the heard verbs that would do, and that are one slip from the typed one.
fn topics_near(language: Tongue, audience: Audience, typed: Str) -> List<Topic> {
  heard = Topic.all.reversed()
    .filter(topic => audience.brief.allows(topic) and teaches(audience.examples, :topic(topic)))
    .map(topic => audience.brief.on_topic(topic))
  var near = heard.filter(
    target => is_slip_for(typed, language.write_word(language.grammar.root_word(target, :verb)))
  )

  // Failing that, its negation may also have been left off, or joined on where it doesn't belong.
  if near.is_empty() {
    stem =
      typed.trim_prefix(language.spelling(:not_before)).trim_suffix(language.spelling(:not_after))
    near = heard.filter(target => {
      root = language.spelling(:verb(target.verb))
      is_slip_for(typed, root) or is_slip_for(stem, root)
    })
  }

  near.map(target => target.verb.topic)
}

// Returns the topics of the verbs that the player may have meant.
fn topics_tried(language: Tongue, audience: Audience, words: [Typed]) -> List<Topic> {
  model = Comparison {
    language,
    words,
    target: audience.model_reply(),
    examples: audience.examples,
  }

  if model.misspelled_verb() is some(typed) {
    near = topics_near(language, audience, typed)
    if not near.is_empty() { return near }
  }

  var topics = List<Topic>()
  for piece in words.flat_map(word => word) {
    if piece.part is some(:verb(verb)) { topics.push_unique(verb.topic) }
  }

  topics.push_unique(audience.topic)
  topics
}

// Marks the words against the right reply that's nearest to them. That may have any verb that the
// player tried, so long as the brief allows it and there's a pair for each mistake.
pub fn fairest_marks(language: Tongue, audience: Audience, words: [Typed]) -> List<Mark> {
  examples = audience.examples
  markings = topics_tried(language, audience, words)
    .filter(topic => audience.brief.allows(topic))
    .map(topic => audience.brief.on_topic(topic))
    .map(target => Comparison { language, words, target, examples }.mark())
    .filter(marked => marks.lessons_to_review(marked).all(lesson => teaches(examples, lesson)))
  markings.min_by(marked => marks.mistakes_in(marked).size)
    else panic("a reply with a heard verb has a pair for each of its parts")
}
