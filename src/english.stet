// Writes statements in English, and reads the player's translations.
import ./meaning { Noun, Owner, Phrase, Statement, Verb, all_verbs }
import ./tidying

pub fn verb_text(verb: Verb) -> Str {
  if verb.is_kind { verb.topic.kind } else { verb.topic.rude }
}

pub fn phrase_text(phrase: Phrase) -> Text {
  determiner = if phrase.owner is some(owner) { owner.name } else { "the" }
  "{determiner} {if phrase.is_plural { phrase.noun.plural } else { phrase.noun.singular }}"
}

fn opinion_text(statement: Statement) -> Text {
  verb = verb_text(statement.verb)
  match (statement.is_negated, statement.subject.is_plural) {
    (false, false) => "{verb}s"
    (false, true) => "{verb}"
    (true, false) => "does not {verb}"
    (true, true) => "do not {verb}"
  }
}

pub fn write(statement: Statement) -> Text {
  subject = phrase_text(statement.subject)
  opening = subject[..1].upper_ascii() + subject[1..]
  "{opening} {opinion_text(statement)} {phrase_text(statement.object)}."
}

pub type Unreadable = no_verb | not_a_phrase(Text)

fn read_verb(word: Str) -> Verb? {
  all_verbs().first_where(verb => word == verb_text(verb) or word == "{verb_text(verb)}s")
}

fn read_noun(word: Str, owner: Owner?) -> Phrase? {
  noun = try Noun.all.first_where(noun => word == noun.singular or word == noun.plural)
  Phrase { noun, is_plural: word == noun.plural, owner }
}

pub fn is_noun_or_verb(word: Str) -> Bool {
  read_noun(word, none) is not none or read_verb(word) is not none
}

fn read_phrase(words: [Text]) -> Phrase {
  phrase = match words {
    [noun] | ["the" | "a", noun] => read_noun(noun, none)
    ["my", noun] => read_noun(noun, :my)
    ["your", noun] => read_noun(noun, :your)
    else => none
  }

  phrase else fail Unreadable.not_a_phrase(words.join(" "))
}

// Takes the likes of "does not" off the end of the words before a verb, and says if they negate it.
fn strip_auxiliary(edit words: List<Text>) -> Bool {
  last = words.last() else ""
  is_negated = last is "not" | "doesn't" | "don't" | "doesn’t" | "don’t" | "doesnt" | "dont"
  if is_negated { _ = words.pop() }
  if (words.last() else "") is "do" | "does" { _ = words.pop() }
  is_negated
}

// Reads a translation. The puzzle isn't about English, so "the" and agreement are optional. If the
// people and objects are `given`, an opinion alone, such as "does not love", is enough.
pub fn read(line: Str, given: Statement? = none) -> Statement {
  words = tidying.words_of(line)
  for at, word in words {
    verb = read_verb(word) else continue
    var before = copy words[..at]
    after = words[at + 1..]
    is_negated = strip_auxiliary(edit before)
    if before.is_empty() and after.is_empty() and given is some(statement) {
      return Statement { ..statement, verb, is_negated }
    }

    return Statement { subject: read_phrase(before), verb, is_negated, object: read_phrase(after) }
  }

  fail Unreadable.no_verb
}
