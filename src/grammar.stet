// How a statement is laid out as words and their parts. How the parts sound is up to tongue.stet.
import random
import ./meaning { Noun, Owner, Phrase, Role, Statement, Verb, all_phrases, all_verbs }

// The two markers of negation are named for the side of the verb that they stand on.
pub type Part =
  | noun(Noun)
  | verb(Verb)
  | role(Role)
  | plural
  | owner(Owner)
  | not_before
  | not_after

pub type Word = List<Part>

// The three places in a sentence. The verb's takes in its negation.
pub type Slot = subject | verb | object

pub table WordOrder | slots: [Slot; 3] {
  svo               | [:subject, :verb, :object]
  sov               | [:subject, :object, :verb]
  vso               | [:verb, :subject, :object]
  vos               | [:verb, :object, :subject]
  osv               | [:object, :subject, :verb]
  ovs               | [:object, :verb, :subject]
}

pub type Ending = number | owner | role

pub table EndingOrder | endings: [Ending; 3] {
  number_owner_role   | [:number, :owner, :role]
  number_role_owner   | [:number, :role, :owner]
  owner_number_role   | [:owner, :number, :role]
  owner_role_number   | [:owner, :role, :number]
  role_number_owner   | [:role, :number, :owner]
  role_owner_number   | [:role, :owner, :number]
}

pub type Negation = prefix | ending | prefix_and_ending | word_before | word_after | two_words

pub data Grammar { word_order: WordOrder, ending_order: EndingOrder, negation: Negation }

pub fn invent(edit rng: random.Rng) -> Grammar {
  Grammar {
    word_order: WordOrder.all[rng.below(WordOrder.all.size)],
    ending_order: EndingOrder.all[rng.below(EndingOrder.all.size)],
    negation: Negation.all[rng.below(Negation.all.size)],
  }
}

pub fn Part.is_root(self) -> Bool { self is :noun(_) | :verb(_) }
pub fn Part.is_negation(self) -> Bool { self is :not_before | :not_after }

fn ending_parts(ending: Ending, phrase: Phrase, role: Role) -> List<Part> {
  match ending {
    :number => if phrase.is_plural { [:plural] } else { [] }
    :owner => if phrase.owner is some(owner) { [:owner(owner)] } else { [] }
    :role => [:role(role)]
  }
}

pub fn Grammar.noun_word(self, phrase: Phrase, role: Role) -> Word {
  var word: Word = [:noun(phrase.noun)]
  for ending in @ending_order.endings { word.append(ending_parts(ending, phrase, role)) }
  word
}

pub fn Grammar.verb_words(self, verb: Verb, is_negated: Bool) -> List<Word> {
  root = Part.verb(verb)
  if not is_negated { return [[root]] }
  match @negation {
    :prefix => [[:not_before, root]]
    :ending => [[root, :not_after]]
    :prefix_and_ending => [[:not_before, root, :not_after]]
    :word_before => [[:not_before], [root]]
    :word_after => [[root], [:not_after]]
    :two_words => [[:not_before], [root], [:not_after]]
  }
}

pub fn Grammar.slot_words(self, statement: Statement, slot: Slot) -> List<Word> {
  match slot {
    :subject => [@noun_word(statement.subject, :subject)]
    :verb => @verb_words(statement.verb, statement.is_negated)
    :object => [@noun_word(statement.object, :object)]
  }
}

// Returns the slot's parts in order, however they're divided into words.
pub fn Grammar.slot_parts(self, statement: Statement, slot: Slot) -> List<Part> {
  @slot_words(statement, slot).flatten()
}

// Returns the word that has the slot's root, with any negation that's joined to it.
pub fn Grammar.root_word(self, statement: Statement, slot: Slot) -> Word {
  @slot_words(statement, slot).first_where(word => word.any(part => part.is_root()))
    else panic("each slot has a root")
}

pub fn Grammar.words(self, statement: Statement) -> List<Word> {
  [first, second, third] = @word_order.slots
  @slot_words(statement, first) + @slot_words(statement, second) + @slot_words(statement, third)
}

fn Grammar.all_noun_words(self) -> List<Word> {
  claim every phrase: Phrase {
    result.has(@noun_word(phrase, :subject)) and result.has(@noun_word(phrase, :object))
  }

  all_phrases().map(phrase => @noun_word(phrase, :subject))
    + all_phrases().map(phrase => @noun_word(phrase, :object))
}

fn Grammar.all_verb_words(self) -> List<Word> {
  claim every verb: Verb {
    every word in @verb_words(verb, false) + @verb_words(verb, true) { result.has(word) }
  }

  all_verbs().flat_map(verb => @verb_words(verb, false) + @verb_words(verb, true))
}

// Returns every word that a sentence could have.
pub fn Grammar.all_words(self) -> List<Word> {
  claim every statement: Statement {
    every word in @words(statement) { result.has(word) }
  }

  @all_noun_words() + @all_verb_words()
}

fn phrase_in(word: [Part]) -> Phrase? {
  :noun(noun) = try word.first() else return none
  owner: Owner? = if word.has(:owner(:my)) {
    :my
  } else if word.has(:owner(:your)) {
    :your
  } else {
    none
  }

  Phrase { noun, is_plural: word.has(:plural), owner }
}

fn verb_in(word: [Part]) -> Verb? {
  match word {
    [:verb(verb), ..] | [:not_before, :verb(verb), ..] => verb
    else => none
  }
}

// Picks a statement out of the words, without caring for their order or for parts left over.
fn gist(words: [Word]) -> Statement? {
  Statement {
    subject: try phrase_in(try words.first_where(word => word.has(:role(:subject)))),
    verb: try verb_in(try words.first_where(word => verb_in(word) is not none)),
    is_negated: words.any(word => word.has(:not_before) or word.has(:not_after)),
    object: try phrase_in(try words.first_where(word => word.has(:role(:object)))),
  }
}

// Returns what the words mean, or none if they aren't a sentence of this grammar.
pub fn Grammar.meaning(self, words: [Word]) -> Statement? {
  claim if result is some(statement) { @words(statement) == words }

  statement = try gist(words)
  if @words(statement) == words { statement } else { none }
}

// Returns what the parts would mean if they were rightly divided into words.
pub fn Grammar.unspaced_meaning(self, parts: [Part]) -> Statement? {
  claim if result is some(statement) { @words(statement).flatten() == parts }

  // For the gist, it's enough that each root begins a word.
  var words: List<Word> = [[]]
  for part in parts {
    if part.is_root() { words.push([part]) } else { words[words.size - 1].push(part) }
  }

  statement = try gist(words)
  if @words(statement).flatten() == parts { statement } else { none }
}

// Every sentence is understood as it was meant, so no sentence has two meanings.
pub proof fn sentences_are_understood(grammar: Grammar, statement: Statement) {
  claim grammar.meaning(grammar.words(statement)) == statement

  noun_word_is_read(grammar, statement.subject, :subject)
  noun_word_is_read(grammar, statement.object, :object)
  prove gist(grammar.words(statement)) == statement by {
    cases grammar.word_order
    cases grammar.negation
    cases statement.is_negated
  }
}

proof fn noun_word_is_read(grammar: Grammar, phrase: Phrase, role: Role) {
  spec word = grammar.noun_word(phrase, role)
  claim phrase_in(word) == phrase and verb_in(word) is none
  claim word.has(:role(:subject)) == (role == :subject)
  claim word.has(:role(:object)) == (role == :object)
  claim not word.has(:not_before) and not word.has(:not_after)

  prove word.has(:role(role))
  prove if phrase.owner is some(owner) { word.has(:owner(owner)) }
}

pub proof fn no_word_is_empty(grammar: Grammar, statement: Statement) {
  claim every word in grammar.words(statement) { not word.is_empty() }
}
