// Makes up a whole puzzle from a seed: the tongue, and each audience's examples and questions.
import random
import ./evidence { Example, Lesson, Speaker, isolates, lessons_in, teaches }
import ./meaning { Brief, Noun, Owner, Phrase, Role, Statement, Tone, Topic }
import ./mode { Mode }
import ./tally { Tally, fair_tallies }
import ./tongue { Tongue }

// The audiences, in order, with the number of nouns that each brings in and the tone of its reply.
pub table Stage | people: Size | things: Size | reply_tone: Tone {
  gate          | 3            | 2            | :praise
  banquet       | 1            | 1            | :snub
  garden        | 1            | 1            | :faint_praise
  treaty        | 1            | 1            | :insult
}

fn Stage.new_grammar(self) -> List<Lesson> {
  match self {
    :gate => [:roles]
    :banquet => [:negation]
    :garden => [:plural]
    :treaty => [:owner(:my), :owner(:your), :ending_order]
  }
}

pub const first_stage_with_negation: Stage = Stage.all.first_where(
  stage => stage.new_grammar().has(:negation)
) else panic("a stage teaches it")

pub fn Stage.has_negation(self) -> Bool { Int(self) >= Int(first_stage_with_negation) }

pub data Audience {
  mode: Mode,
  stage: Stage,
  topic: Topic,             // the topic that's new in this audience
  examples: List<Example>,  // all that has been heard so far, earliest first
  first_new: Size,          // where this audience's own examples begin
  remark: Statement,        // The interpreter translates this one,
  aside: Statement,         // but not this one.
  brief: Brief,
  tallies: List<Tally> = [],  // in the hard game, one for each day so far, earliest first
}

pub data Puzzle { tongue: Tongue, audiences: List<Audience> }

// Each audience asks these in turn.
pub type Question = remark | aside | reply

// Returns one of the replies that meet the brief.
pub fn Audience.model_reply(self) -> Statement { @brief.on_topic(@topic) }

// Returns the answer to the question, or for a reply, one of them.
pub fn Audience.answer_to(self, question: Question) -> Statement {
  match question {
    :remark => @remark
    :aside => @aside
    :reply => @model_reply()
  }
}

pub fn Audience.topics_so_far(self) -> List<Topic> { Topic.all[..=Int(@topic)] }

pub fn Audience.teaches(self, lesson: Lesson) -> Bool { teaches(@examples, lesson, @mode) }

// Says whether a reply may use a verb on this topic.
pub fn Audience.allows(self, topic: Topic) -> Bool { @mode is :ordinary or topic == @topic }

pub fn Audience.accepts(self, reply: Statement) -> Bool {
  claim result == (reply == @brief.on_topic(if @mode is :hard { @topic } else { reply.verb.topic }))

  @brief.is_met_by(reply) and @allows(reply.verb.topic)
}

// Returns the hard game's tally of the day when the topic was new.
pub fn Audience.tally_for(self, topic: Topic) -> Tally {
  @tallies.first_where(counted => counted.topic == topic) else panic("each day so far has a tally")
}

// Says whether the examples teach all that the three questions need.
fn Audience.is_fair(self) -> Bool {
  [@remark, @aside, @model_reply()].all(
    answer => lessons_in(answer).all(lesson => @teaches(lesson))
  )
}

// What has been made up so far. An Author writes only the ordinary game.
type Author {
  rng: random.Rng,
  nouns: List<Noun> = [],
  topics: List<Topic> = [],
  examples: List<Example> = [],
  // Who has had an opinion of whom. No question repeats one of these, so no answer can be copied.
  couples: Set<(Noun, Noun)> = Set(),
}

fn Author.pick<T: Copy>(edit self, choices: [T]) -> T {
  @rng.choice(choices) else panic("each stage brings in enough nouns to leave a choice")
}

fn Author.knows(self, lesson: Lesson) -> Bool { teaches(@examples, lesson, :ordinary) }

// Things have no opinions, and nobody talks about their own kind.
fn is_sensible(subject: Noun, object: Noun) -> Bool { subject.is_person and subject != object }

// Returns a brief about two nouns that haven't been heard together.
fn Author.fresh_brief(edit self, tone: Tone, is_gossip: Bool = false) -> Brief {
  couples = @nouns
    .flat_map(subject => @nouns.map(object => (subject, object)))
    .filter(
      ((subject, object)) => is_sensible(subject, object) and (object.is_person or not is_gossip)
    )
    .filter(couple => not @couples.has(couple))
  (subject, object) = @pick(couples)
  @couples.add((subject, object))
  Brief { subject: Phrase { noun: subject }, tone, object: Phrase { noun: object } }
}

fn Author.add(edit self, speaker: Speaker, statement: Statement) {
  @examples.push(Example { speaker, statement })
  @couples.add((statement.subject.noun, statement.object.noun))
}

fn Author.tones(self) -> List<Tone> {
  Tone.all.filter(tone => not tone.is_negated or @knows(:negation))
}

fn Author.unkind_tone(edit self) -> Tone {
  if @knows(:negation) { @pick([Tone.snub, Tone.insult]) } else { :insult }
}

// The child is rude, and the ambassador says the same with the other root.
fn Author.teach_topic(edit self, topic: Topic, tone: Tone) {
  // The first remark is about a person, so that it can be turned around to show the roles.
  blunt = @fresh_brief(tone, is_gossip: not @knows(:roles)).on_topic(topic)
  @add(:child, blunt)
  @add(:ambassador, Statement { ..blunt, verb: blunt.verb.opposite() })
  @topics.push(topic)
}

// The child denies a verb that's already known, and the ambassador says the same without denying
// it.
fn Author.teach_negation(edit self) {
  blunt = @fresh_brief(:snub).on_topic(@topics[0])
  @add(:child, blunt)
  @add(:ambassador, Statement { ..blunt, is_negated: false })
}

// Returns the statements that differ from this one by one change to the people and objects.
fn variations(base: Statement, nouns: [Noun]) -> List<Statement> {
  var found: List<Statement> = [Statement { ..base, subject: base.object, object: base.subject }]
  for role in Role.all {
    phrase = base.phrase(role)
    changed = nouns.map(noun => Phrase { ..phrase, noun })
      + Owner.all.map(owner => Phrase { ..phrase, owner })
      + [Phrase { ..phrase, is_plural: true }]
    for other in changed { found.push(base.with_phrase(role, other)) }
  }

  found.filter(statement => is_sensible(statement.subject.noun, statement.object.noun))
}

// Varies one of this audience's examples, so that the two isolate the lesson.
fn Author.teach_by_variation(edit self, lesson: Lesson, first_new: Size) {
  if @knows(lesson) { return }
  choices = @examples[first_new..]
    .flat_map(
      base => variations(base.statement, @nouns).filter(
        statement => isolates(lesson, base, Example { speaker: :ambassador, statement }, :ordinary)
      )
    )
    .filter(statement => not @examples.any(example => example.statement == statement))
  @add(:ambassador, @pick(choices))
}

// Returns a fresh brief that uses all the endings that have been taught.
fn Author.question(edit self, tone: Tone) -> Brief {
  var brief = @fresh_brief(tone)
  if @knows(:plural) {
    (is_subject_plural, is_object_plural) = @pick([(true, false), (false, true), (true, true)])
    brief.subject.is_plural = is_subject_plural
    brief.object.is_plural = is_object_plural
  }

  if @knows(:ending_order) {
    owners = @rng.sample(Owner.all, 2)
    brief.subject.owner = owners[0]
    brief.object.owner = owners[1]
  }

  brief
}

fn Author.write_examples(edit self, stage: Stage, topic: Topic, new_nouns: [Noun]) {
  first_new = @examples.size
  @nouns.extend(new_nouns)
  childs_tone = @unkind_tone()
  @teach_topic(topic, childs_tone)
  if stage.new_grammar().has(:negation) { @teach_negation() }

  // This gives the interpreter something to hide, in every audience. If the child's pair is
  // negated, it has to be the bare rude root, or the player couldn't be sure where that root begins
  // and ends.
  hidden_tone: Tone = if childs_tone is :insult and @knows(:negation) { :snub } else { :insult }
  @add(:ambassador, @fresh_brief(hidden_tone).on_topic(topic))

  for lesson in stage.new_grammar() + new_nouns.map(noun => Lesson.noun(noun)) {
    @teach_by_variation(lesson, first_new)
  }

  // Finding the pairs is part of the puzzle. The child's remarks come last.
  @rng.shuffle(edit @examples[first_new..])
  @examples[first_new..].sort_by(example => example.speaker is :child)
}

fn Author.audience(edit self, stage: Stage, topic: Topic, new_nouns: [Noun]) -> Audience {
  // A question is never asked without the examples that answer it.
  claim evidence.explain(result.examples, result.remark, result.mode)
  claim evidence.explain(result.examples, result.aside, result.mode)
  claim evidence.explain(result.examples, result.brief.on_topic(result.topic), result.mode)

  first_new = @examples.size
  @write_examples(stage, topic, new_nouns)

  // The remark may be as kind as it sounds, but then the aside isn't.
  remark = @question(@pick(@tones())).on_topic(topic)
  aside_tone = if remark.is_unkind() { @pick(@tones()) } else { @unkind_tone() }
  aside = @question(aside_tone).on_topic(@pick(@topics))
  brief = @question(stage.reply_tone)
  audience = Audience {
    mode: :ordinary,
    stage,
    topic,
    examples: @examples,
    first_new,
    remark,
    aside,
    brief,
  }

  if not audience.is_fair() { panic("the examples teach all that the questions use") }
  audience
}

fn as_ambassadors(example: Example) -> Example { Example { ..example, speaker: :ambassador } }

// Gives the child's remarks to the ambassador, and adds her tallies.
fn harden(edit rng: random.Rng, ordinary: [Audience]) -> List<Audience> {
  // The questions are the same, but under the hard game's rules.
  claim result.size == ordinary.size
  claim every day, audience in result {
    audience.mode is :hard
      and audience.topic == ordinary[day].topic
      and audience.remark == ordinary[day].remark
      and audience.aside == ordinary[day].aside
      and audience.brief == ordinary[day].brief
  }

  // Each day ends with a tally that tells its two roots apart.
  claim every audience in result {
    audience.tallies.last() is some(latest)
      and latest.topic == audience.topic
      and latest.is_well_formed(audience.examples)
      and latest.exposes_swap(audience.examples)
  }

  var audiences = List<Audience>(), examples = List<Example>(), tallies = List<Tally>()
  for audience in ordinary {
    // Her remarks came last, which would give them away.
    var heard = audience.examples[audience.first_new..].map(as_ambassadors)
    rng.shuffle(edit heard)
    examples.append(heard)

    choices = fair_tallies(examples, audience.topic, is_first_day: audience.stage is :gate)
    tallies.push(rng.choice(choices) else panic("some three examples settle each day's roots"))
    hard = Audience { ..audience, mode: :hard, examples, tallies }
    if not hard.is_fair() { panic("the hard game has all of the ordinary game's pairs") }
    audiences.push(hard)
  }

  audiences
}

// It uses no port, so nothing but the seed and the mode decides the puzzle.
pub fn generate(seed: Int, mode: Mode = :ordinary) -> Puzzle uses nothing {
  // Every day is of the game that was asked for, and has tallies just if that's the hard one.
  claim every audience in result.audiences {
    audience.mode == mode and audience.tallies.is_empty() == (mode is :ordinary)
  }

  var rng = random.new(seed)
  language = tongue.invent(edit rng)
  var people = Noun.all.filter(noun => noun.is_person)
  var things = Noun.all.filter(noun => not noun.is_person)
  rng.shuffle(edit people)
  rng.shuffle(edit things)

  var author = Author { rng }, audiences = List<Audience>()
  for at, stage in Stage.all {
    new_nouns =
      people.split_off(people.size - stage.people) + things.split_off(things.size - stage.things)
    audiences.push(author.audience(stage, Topic.all[at], new_nouns))
  }

  // The hard game's draws come last, so that it has the ordinary game's sentences and questions.
  if mode is :hard { audiences = harden(edit author.rng, audiences) }
  Puzzle { tongue: language, audiences }
}
