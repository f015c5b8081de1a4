// What a sentence can mean, in any language, and what the interpreter makes of it.

pub table Noun | singular: Str | plural: Str | is_person: Bool {
  bishop       | "bishop"      | "bishops"   | true
  cook         | "cook"        | "cooks"     | true
  duke         | "duke"        | "dukes"     | true
  judge        | "judge"       | "judges"    | true
  poet         | "poet"        | "poets"     | true
  tailor       | "tailor"      | "tailors"   | true
  carpet       | "carpet"      | "carpets"   | false
  goose        | "goose"       | "geese"     | false
  pie          | "pie"         | "pies"      | false
  statue       | "statue"      | "statues"   | false
  tuba         | "tuba"        | "tubas"     | false
  wig          | "wig"         | "wigs"      | false
}

// Each topic has two verbs, a kind one and a rude one.
pub table Topic | kind: Str | rude: Str {
  affection     | "love"    | "hate"
  esteem        | "admire"  | "despise"
  company       | "welcome" | "dread"
  faith         | "trust"   | "suspect"
}

pub type Owner = my | your
pub type Role = subject | object

pub data Verb { topic: Topic, is_kind: Bool }
pub data Phrase { noun: Noun, is_plural: Bool = false, owner: Owner? = none }

// Somebody's opinion of somebody or something, as in "My cooks do not trust the goose".
pub data Statement { subject: Phrase, verb: Verb, is_negated: Bool = false, object: Phrase }

// The four ways to give an opinion on a topic: loves, does not hate, does not love, and hates.
pub table Tone | has_kind_verb: Bool | is_negated: Bool {
  praise       | true                | false
  faint_praise | false               | true
  snub         | true                | true
  insult       | false               | false
}

pub fn Verb.opposite(self) -> Verb { Verb { topic: @topic, is_kind: not @is_kind } }

pub fn all_verbs() -> List<Verb> {
  claim every verb: Verb { result.has(verb) }

  Topic.all.flat_map(topic => [Verb { topic, is_kind: true }, Verb { topic, is_kind: false }])
}

pub fn all_phrases() -> List<Phrase> {
  claim every phrase: Phrase { result.has(phrase) }

  owners: List<Owner?> = [none, :my, :your]
  Noun.all.flat_map(noun => owners.flat_map(owner => [
    Phrase { noun, owner },
    Phrase { noun, is_plural: true, owner },
  ]))
}

pub fn Statement.is_unkind(self) -> Bool { @verb.is_kind == @is_negated }

pub fn Statement.phrase(self, role: Role) -> Phrase {
  match role {
    :subject => @subject
    :object => @object
  }
}

pub fn Statement.with_phrase(self, role: Role, phrase: Phrase) -> Statement {
  match role {
    :subject => Statement { ..self, subject: phrase }
    :object => Statement { ..self, object: phrase }
  }
}

// Returns the statement as the interpreter reports it.
pub fn Statement.flattered(self) -> Statement {
  claim result.subject == @subject and result.object == @object
  claim result.verb.topic == @verb.topic
  claim result.verb.is_kind and not result.is_negated

  // Nobody is ever offended by a translation.
  claim not result.is_unkind()

  Statement { ..self, verb: Verb { ..@verb, is_kind: true }, is_negated: false }
}

// What the player is asked to say. It leaves the verb's topic open.
pub data Brief { subject: Phrase, tone: Tone, object: Phrase }

pub fn Brief.on_topic(self, topic: Topic) -> Statement {
  Statement {
    subject: @subject,
    verb: Verb { topic, is_kind: @tone.has_kind_verb },
    is_negated: @tone.is_negated,
    object: @object,
  }
}

pub fn Brief.is_met_by(self, statement: Statement) -> Bool {
  claim result == (statement == @on_topic(statement.verb.topic))

  // An insult never passes for a compliment, nor a compliment for an insult.
  claim if result { statement.is_unkind() == (@tone is :snub | :insult) }

  // Nor does "does not love" pass for "hates", or "does not hate" for "loves".
  claim if result { statement.is_negated == (@tone is :snub | :faint_praise) }

  statement.subject == @subject
    and statement.object == @object
    and statement.verb.is_kind == @tone.has_kind_verb
    and statement.is_negated == @tone.is_negated
}
