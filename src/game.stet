// One game: it takes the player's lines, and returns pages to print. The claims on `respond` are
// the rules of play.
import printf
import ./commands { Command, command_help, is_ask, is_command, is_just, read_command }
import ./day
import ./english
import ./evidence { lessons_in }
import ./finale
import ./marks { Mark }
import ./meaning { Statement }
import ./mode { Mode }
import ./notes
import ./page { Page }
import ./puzzle { Audience, Puzzle, Question }
import ./reading
import ./reply
import ./score { Score }
import ./story
import ./tidying
import ./tongue

pub type Game {
  seed: Int,
  pub readonly puzzle: Puzzle,
  pub readonly finished: Size = 0,  // how many questions have been answered or skipped
  pub readonly score: Score = Score(),
  has_quit: Bool = false,
}

pub fn Game.new(seed: Int, mode: Mode = :ordinary) -> Game {
  Game { seed, puzzle: puzzle.generate(seed, mode) }
}

pub fn Game.respond(edit self, line: Str) -> Page {
  require not @is_over()

  // A right answer always leads to the next question, and apart from a skip, nothing else does.
  claim if (old self).is_answered_by(line) {
    @finished == old @finished + 1
  } else {
    @finished == old @finished or (@finished == old @finished + 1 and is_just(line, "skip"))
  }

  // Nobody is sent away without asking to go.
  claim if @has_quit { is_just(line, "quit") }

  // Only a right answer scores, and no point is taken back.
  claim @score.points == old @score.points
    or (@score.points == old @score.points + 1 and (old self).is_answered_by(line))

  // When a reply is due, a line with no root in it changes nothing, apart from three commands.
  spec is_stray = old @finished % 3 == 2
    and (old @puzzle).tongue.is_rootless(line)
    and tidying.words_of(line) is not ["hint" | "skip" | "quit"]
  claim if is_stray { identical(self, old self) }

  // An ask answers no question, costs no point, and leaves no trace for a later page to show.
  claim if is_ask(line) { identical(self, old self) }

  // The language and the answers don't change during a game.
  claim identical(@puzzle, old @puzzle)

  proof tongue.no_sentence_is_rootless(@puzzle.tongue, line)
  var page = Page()
  if read_command(line) is some(command) and (command is :ask(_) or not @is_reply(line)) {
    @obey(edit page, command)
  } else if @question() is :reply {
    @check_reply(edit page, line)
  } else {
    @check_translation(edit page, line)
  }

  page
}

// Each audience has a translated remark, an aside and a reply, in that order.
spec fn Game.is_answered_by(self, line: Str) -> Bool {
  audience = @puzzle.audiences.get(@finished / 3) else return false
  if is_ask(line) { return false }
  if @finished % 3 == 2 {
    return @puzzle.tongue.understand(line) is some(said) and audience.accepts(said)
  }

  if is_command(line) { return false }
  if @finished % 3 == 0 {
    english.read(line, audience.remark.flattered()) returns guess and guess == audience.remark
  } else {
    english.read(line) returns guess and guess == audience.aside
  }
}

// In a few tongues "notes" is a word, and a reply may begin with it. None begins with "ask".
fn Game.is_reply(self, line: Str) -> Bool {
  @question() is :reply and @puzzle.tongue.understand(line) is not none
}

pub fn Game.opening(self) -> Page {
  var page = Page()
  page.paragraph(
    "THE FLATTERING INTERPRETER (seed {@seed}{if @mode() is :hard { ", hard" } else { "" }})"
  )
  for paragraph in story.opening(@mode()) { page.paragraph(paragraph) }
  page.paragraph("At any time you can type notes, hint, skip, help or quit.")
  page.paragraph(story.asking_rules)
  @put_question(edit page)
  page
}

fn Game.mode(self) -> Mode { @audience().mode }
fn Game.question_count(self) -> Int { @puzzle.audiences.size * Question.all.size }
fn Game.audience(self) -> read Audience { @puzzle.audiences[@finished / Question.all.size] }
fn Game.question(self) -> Question { Question.all[@finished % Question.all.size] }

pub fn Game.answer(self) -> Statement { @audience().answer_to(@question()) }
pub fn Game.is_over(self) -> Bool { @has_quit or @finished == @question_count() }

fn Game.obey(edit self, edit page: Page, command: Command) {
  match command {
    :repeat => @repeat_question(edit page)
    :notes(search) => {
      notes.add(edit page, @puzzle, @audience(), search)
      @repeat_question(edit page)
    }
    :ask(sentence) => {
      page.paragraph(match @ask_interpreter(sentence) {
        :translated(told) => "Interpreter: \"{english.write(told)}\""
        :not_a_sentence => "The interpreter can make nothing of that."
        :unavailable => "The interpreter can't help you just now."
      })

      @repeat_question(edit page)
    }
    :hint => {
      @show_hint(edit page)
      @repeat_question(edit page)
    }
    :skip => {
      page.paragraph("The daughter sighs, and spells it out for you:")
      @advance(edit page, @answer())
    }
    :help => {
      page.paragraph("Type your answer. You may put hyphens between a word's parts. Or type:")
      for line in command_help { page.row(line) }
      if @mode() is :hard { page.paragraph(story.tally_rules) }
      @repeat_question(edit page)
    }
    :quit => {
      options = if @mode() is :hard { "--seed {@seed} --hard" } else { "--seed {@seed}" }
      page.paragraph("You slip away. To meet this ambassador again, use {options}.")
      @has_quit = true
    }
  }
}

// What comes of trying a sentence on the interpreter.
type Interpretation = translated(Statement) | not_a_sentence | unavailable

fn Game.ask_interpreter(self, sentence: Str) -> Interpretation {
  spec meant = @puzzle.tongue.understand(sentence)
  spec is_away = @finished % 3 == 1 or @finished + 1 == 3 * @puzzle.audiences.size
  claim (result is :unavailable) == is_away
  claim (result is :translated(_)) == (not is_away and meant is not none)
  claim if result is :translated(told) and meant is some(said) {
    told.subject == said.subject
      and told.object == said.object
      and told.verb.topic == said.verb.topic
  }

  // He can't be made to say an insult, nor to tell a rude root from a kind one.
  claim if result is :translated(told) { told.verb.is_kind and not told.is_negated }

  has_fainted = @finished == @question_count() - 1
  if @question() is :aside or has_fainted { return :unavailable }
  statement = @puzzle.tongue.understand(sentence) else return :not_a_sentence
  :translated(statement.flattered())
}

// Each hint shows the next pair that the answer depends on, and after the last they start again.
fn Game.show_hint(edit self, edit page: Page) {
  lessons = lessons_in(@answer())
  page.pair(@puzzle.tongue, @audience(), lessons[@score.hints % lessons.size])
  @score.count_hint()
}

fn Game.check_translation(edit self, edit page: Page, line: Str) {
  truth = @answer()
  given: Statement? = if @question() is :remark { truth.flattered() } else { none }
  guess = english.read(line, given) catch problem {
    @explain_english(edit page, problem)
    return
  }

  if guess != truth {
    page.paragraph("Not quite. Here is his sentence, part by part:")
    @correct(edit page, reading.mark(@puzzle.tongue, @audience(), truth, guess))
    return
  }

  page.paragraph(
    if given == truth { "Right. For once, the interpreter changed nothing." } else { "Right." }
  )
  @accept(edit page, truth)
}

fn Game.explain_english(self, edit page: Page, problem: english.Unreadable) {
  verbs = @audience().topics_so_far().map(topic => "{topic.kind}, {topic.rude}").join(", ")
  page.paragraph(match problem {
    :no_verb => "I found no opinion in that. The verbs so far are {verbs}."
    :not_a_phrase("") => "Say who has the opinion, and of what, as in \"the cook loves the pie\"."
    :not_a_phrase(words) => "I can't place \"{printf.replace_control_chars(words)}\". Name people and objects as the examples do."
  })
}

fn Game.check_reply(edit self, edit page: Page, line: Str) {
  match reply.judge(@puzzle.tongue, @audience(), line) {
    :accepted(said) => {
      page.paragraph("Well said.")
      @accept(edit page, said)
    }
    :rejected(none, _) if @is_english(line) =>
      page.paragraph("He has no English. Say it in his tongue.")
    :rejected(_, _) if not @puzzle.tongue.has_root_in(line) => page.paragraph(
      "None of that is a noun or a verb of his. Type your reply, or notes, hint, skip, help or quit."
    )
    :rejected(meaning, marked) => {
      page.paragraph(
        if meaning is some(said) {
          "The ambassador raises an eyebrow. You said: \"{english.write(said)}\""
        } else {
          "The ambassador looks blank. That isn't a sentence in his tongue."
        }
      )
      @correct(edit page, marked)
    }
    :far_too_long => page.paragraph("That's a speech. One short sentence will do.")
  }
}

// A reply with the odd English word in it is still an attempt at the tongue.
fn Game.is_english(self, line: Str) -> Bool {
  words = tidying.tongue_words(line)
  words.count(word => english.is_noun_or_verb(word)) > words.count(
    word => @puzzle.tongue.is_noun_or_verb(word) and not english.is_noun_or_verb(word)
  )
}

fn Game.accept(edit self, edit page: Page, said: Statement) {
  @score.count_right_answer()
  @advance(edit page, said)
}

fn Game.correct(edit self, edit page: Page, marked: [Mark]) {
  @score.count_mistake()
  page.marks(@puzzle.tongue, @audience(), marked)
  @repeat_question(edit page)
}

// Shows the sentence that settles the question, in its parts, and goes on to the next.
fn Game.advance(edit self, edit page: Page, said: Statement) {
  page.row("{@puzzle.tongue.speak(said, "-")}  =  {english.write(said)}")
  if @question() is :reply { page.paragraph(story.scene(@audience().stage).outcome) }
  @finished += 1
  @score.start_next_question()
  if @is_over() {
    finale.add(edit page, @puzzle, @score.points, @question_count())
  } else {
    @put_question(edit page)
  }
}

// A day's first question comes after that day's opening.
fn Game.put_question(self, edit page: Page) {
  if @question() is :remark { day.open(edit page, @puzzle.tongue, @audience()) }
  day.put_question(edit page, @puzzle.tongue, @audience(), @question())
}

fn Game.repeat_question(self, edit page: Page) {
  day.repeat_question(edit page, @puzzle.tongue, @audience(), @question())
}
