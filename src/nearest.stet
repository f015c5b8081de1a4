// Chooses the right reply that a wrong one is marked against. The Queen gives the people, objects
// and tone, so only the verb has to be chosen.
import ./comparison { Comparison, Typed }
import ./marks { Mark }
import ./meaning { Statement, Topic }
import ./puzzle { Audience }
import ./tongue { Tongue }

// Marks the words against each verb on the shortlist, and returns the marks with the fewest
// mistakes. In a tie, the verb that's listed first wins. A verb is passed over if one of its
// mistakes would have no pair yet.
pub fn fairest_marks(language: Tongue, audience: Audience, words: [Typed]) -> List<Mark> {
  markings = shortlist(language, audience, words)
    .map(topic => Comparison { language, audience, words, target: audience.brief.on_topic(topic) })
    .map(comparison => comparison.mark())
    .filter(marked => marks.lessons_to_review(marked).all(lesson => audience.teaches(lesson)))
  markings.min_by(marked => marks.mistakes_with_pairs(marked).size)
    else panic("a reply with a heard verb has a pair for each of its parts")
}

// Returns the topics of the verbs that the player may have meant. They're the first of these groups
// that has a verb which the Queen allows:
// 1. The heard verbs that are one slip from the misspelled one, latest first.
// 2. Those that would be, but for a negation that was left off or wrongly joined on.
// 3. The verbs that were typed, in that order, and then the day's own.
fn shortlist(language: Tongue, audience: Audience, words: [Typed]) -> List<Topic> {
  model = Comparison { language, audience, words, target: audience.model_reply() }
  typo = model.misspelled_verb()
  heard = audience.topics_so_far().reversed()
  groups = [
    heard.filter(
      topic => typo is some(text) and is_near_word(language, text, audience.brief.on_topic(topic))
    ),
    heard.filter(
      topic => typo is some(text) and is_near_root(language, text, audience.brief.on_topic(topic))
    ),
    Set.of(typed_topics(words) + [audience.topic]).keys(),
  ]

  allowed = groups.map(group => group.filter(topic => audience.allows(topic)))
  allowed.first_where(group => not group.is_empty()) else panic("the day's verb is always allowed")
}

fn typed_topics(words: [Typed]) -> List<Topic> {
  words.flatten()
    .filter_map(piece => if piece.part is some(:verb(verb)) { verb.topic } else { none })
}

// Says whether the typo is one slip from the target's verb, with any negation that's joined to it.
fn is_near_word(language: Tongue, typo: Str, target: Statement) -> Bool {
  is_slip_for(typo, language.write_word(language.grammar.root_word(target, :verb)))
}

// Says whether it's one slip from that verb's bare root, as it is or once any negation is taken
// off.
fn is_near_root(language: Tongue, typo: Str, target: Statement) -> Bool {
  root = language.spelling(:verb(target.verb))
  stem = typo.trim_prefix(language.spelling(:not_before)).trim_suffix(language.spelling(:not_after))
  is_slip_for(typo, root) or is_slip_for(stem, root)
}

// A slip is a letter that's added, dropped or changed, or two neighbors that are swapped.
fn is_slip_for(typed: Str, meant: Str) -> Bool {
  (a, b) = (typed.char_list(), meant.char_list())
  var same = 0
  while same < min(a.size, b.size) and a[same] == b[same] { same += 1 }
  (got, wanted) = (a[same..], b[same..])
  if got.is_empty() or wanted.is_empty() { return got.size + wanted.size == 1 }
  is_swap = min(got.size, wanted.size) >= 2
    and got[0] == wanted[1]
    and got[1] == wanted[0]
    and got[2..] == wanted[2..]
  got[1..] == wanted or got == wanted[1..] or got[1..] == wanted[1..] or is_swap
}
