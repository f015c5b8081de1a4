// Plays whole games from the printed pages alone. The other tests take their answers from the
// puzzle, so they can't tell whether the player is shown too little, too much or the wrong thing.
import ./detective { Clue, Count, Theory }
import ./english
import ./game { Game }
import ./meaning { Statement, Topic, Verb }
import ./mode { Mode }
import ./page { Page }

const praise: List<Text> = ["love", "admire", "welcome", "trust"]

fn is_plain_praise(statement: Statement) -> Bool {
  praise.has(english.verb_text(statement.verb)) and not statement.is_negated
}

// Reads a row such as `7* nodus tinomor tubil  The duke hates the poet.`
pub fn read_example(line: Str) -> (Int, Clue)? {
  (label, rest) = line.trim().cut(' ')
  number = try label.trim_suffix("*").to_int()
  (sentence, translation) = (try rest).trim().cut_text("  ")
  said = english.read(try translation) catch _ { panic("a translation is in English") }
  (number, Clue { sentence, translation: said, is_from_child: label.ends_with("*") })
}

// Reads each of the daughter's tallies in the text.
pub fn read_tallies(text: Str) -> List<Count> {
  var counts = List<Count>(), rest = text
  while rest.cut_text("His daughter counts on her fingers: of ").1 is some(after) {
    words = after.cut('.').0
    [a, b, c] = words.words().filter_map(word => word.trim_suffix(",").to_int())
      else panic("a tally names three examples")
    unkind = if words.contains("one") { 1 } else { 2 }
    expect words
      == "{a}, {b} and {c}, exactly {if unkind == 1 { "one is" } else { "two are" }} unkind"
    expect 1 <= a < b < c
    counts.push(Count { positions: [a - 1, b - 1, c - 1], unkind })
    rest = after
  }

  counts
}

type Player {
  game: Game,
  mode: Mode,
  lines: List<Text> = [],  // the latest page
  clues: List<Clue> = [],
  counts: List<Count> = [],
  knows_of_negation: Bool = false,
  theories: List<Theory> = [],
}

fn Player.new(seed: Int, mode: Mode) -> Player {
  var player = Player { game: Game(seed, mode), mode }
  player.look_at(player.game.opening())
  player
}

fn Player.text(self) -> Text { @lines.join(" ") }

// Notes the new examples and tallies. One that's shown again has to be just as it was.
fn Player.look_at(edit self, page: Page) {
  @lines = page.lines
  known = @clues.size
  for (number, clue) in page.lines.filter_map(line => read_example(line)) {
    if number == @clues.size + 1 { @clues.push(clue) }
    expect @clues[number - 1] == clue
    expect is_plain_praise(clue.translation) == not clue.is_from_child
  }

  if @text().contains("a verb may be negated") { @knows_of_negation = true }
  tallies = read_tallies(@text())
  if @clues.size > known {
    @counts.extend(tallies)
    @theories = detective.theories(@clues, @knows_of_negation, @counts)
    @check_new_day()
  }

  expect tallies.all(count => @mode is :hard and @counts.has(count))
  if @mode is :hard {
    expect not ["*", "overheard", "both languages"].any(promise => @text().contains(promise))
  }
}

fn Player.check_new_tally(self) {
  [count] = read_tallies(@text()) else panic("a day has one tally")
  named = count.positions.map(at => @decode(@clues[at].sentence))
  expect count.unkind == named.count(
    truth => praise.has(english.verb_text(truth.verb)) == english.write(truth).contains(" not ")
  )

  if @counts.size > 1 {
    expect named.any(truth => truth.verb.topic != @latest_topic())
    expect named.any(truth => truth.is_negated)
  }
}

// A day begins by saying what the praise may hide, and lists each example under its speaker.
fn Player.check_new_day(self) {
  (kind, rude) = (@latest_topic().kind, @latest_topic().rude)
  var opinions: List<Text> = [kind, rude]
  if @knows_of_negation { opinions += ["not {kind}", "not {rude}"] }
  warning = @text_after("When the interpreter says").cut('.').0
  expect quotations(warning)[0] == kind and quotations(warning)[1..] == opinions

  if @mode is :hard {
    @check_new_tally()
    return
  }

  (flattery, overheard) = @text_after("as the interpreter tells it:").cut_text("His daughter")
  for at, clue in @clues {
    label = " {at + 1}{if clue.is_from_child { "*" } else { " " }} {clue.sentence}"
    other_list = if clue.is_from_child {
      flattery
    } else {
      overheard else panic("she speaks each day")
    }

    expect not other_list.contains(label)
  }
}

fn Player.latest_topic(self) -> Topic {
  topics = Set.of(@clues.map(clue => clue.translation.verb.topic)).keys()
  topics[topics.size - 1]
}

fn Player.say(edit self, line: Str) -> Text {
  @look_at(@game.respond(line))
  @text()
}

fn Player.text_after(self, introduction: Str) -> Text {
  @text().cut_text(introduction).1 else panic("the page has those words")
}

fn quotations(text: Str) -> List<Text> {
  stretches = text.split('"').list()
  List.filled_by(stretches.size / 2, at => "{stretches[2 * at + 1]}")
}

// Returns the sentence's meaning, which has to be the only one that the examples allow.
fn Player.decode(self, sentence: Str) -> Statement {
  [meaning] = @theories[0].meanings(sentence) else panic("a sentence has one meaning")
  expect @theories.all(theory => theory.meanings(sentence) == [meaning])
  meaning
}

// Returns the sentence for a meaning, which likewise has to be the only one.
fn Player.compose(self, wanted: Statement) -> Text {
  sentence = @theories[0].say(wanted) else panic("the examples have every part of the reply")
  expect @theories.all(theory => theory.say(wanted) == sentence)
  sentence
}

// Returns what the Queen asks for, with the latest verb or its opposite.
fn Player.wanted_reply(self) -> Statement {
  orders = @text_after("The Queen whispers,")
  people = english.read("{quotations(orders)[1]} loves {quotations(orders)[2]}")
  is_kind = orders.contains("kind verb")
  expect is_kind != orders.contains("rude verb")
  verb = Verb { topic: @latest_topic(), is_kind }
  Statement { ..people, verb, is_negated: orders.contains("negate it") }
}

// Short of skipping, nothing makes the game print the answer.
fn Player.fish_for(edit self, answer: Str) {
  expect not @text().contains(answer)
  for line in ["", "help", "notes", "hint", "eh", "the pie loves the pie"] {
    expect not @say(line).contains(answer)
  }
}

fn Player.answer_remark(edit self) {
  question = @text_after("turns to the Queen:")
  truth = @decode(quotations(question)[0])
  told = english.read(quotations(question)[1])
  expect is_plain_praise(told) and told.verb.topic == truth.verb.topic
  expect told.subject == truth.subject and told.object == truth.object
  if told != truth { @fish_for(english.write(truth)) }
  response = @say(english.write(truth))
  expect response.starts_with(" Right.")
  expect response.contains("the interpreter changed nothing") == (told == truth)
}

fn Player.answer_aside(edit self) {
  sentence = quotations(@text_after("the ambassador mutters:"))[0]
  @fish_for(english.write(@decode(sentence)))
  for command in ["notes", "hint"] { expect @say(command).contains("\"{sentence}\"") }
  expect @say(english.write(@decode(sentence))).starts_with(" Right.")
}

fn Player.reply(edit self) {
  wanted = @wanted_reply()
  sentence = @compose(wanted)
  @fish_for(sentence)
  response = @say(sentence)
  expect response.starts_with(" Well said.") and response.contains("=  {english.write(wanted)}")
}

fn Player.play(edit self) {
  for _ in 0..4 {
    @answer_remark()
    @answer_aside()
    @reply()
  }
}

test "the pages are enough to win, but give away no answer and pass on no insult" (seed: Int) {
  var player = Player(seed, each(Mode.all))
  player.play()
  expect player.game.is_over()
}

test "the confession has just the examples that were flattered" {
  var player = Player(each(0..10), each(Mode.all))
  player.play()
  var expected = ""
  for at, clue in player.clues {
    truth = player.decode(clue.sentence)
    if truth != clue.translation { expected += " {at + 1} {english.write(truth)}" }
  }

  ending = player.text_after("what was really said:")
  expect ending.cut_text("You write").0.words().list() == expected.words().list()
}

// Returns the answer of a player who has forgotten every page, and asks for the notes.
fn answer_from_notes(edit game: Game, mode: Mode) -> Text {
  lines = game.respond("notes").lines
  clues = lines.filter_map(line => read_example(line)).map(((_, clue)) => clue)
  has_negation = not lines.has("No verb is negated yet.")
  theories = detective.theories(clues, has_negation, read_tallies(lines.join(" ")))
  player = Player { game, mode, lines, clues, theories }
  if player.text().contains("The Queen whispers") { return player.compose(player.wanted_reply()) }

  // The detective knows every English verb, but a person has to find this one on the page.
  truth = player.decode(quotations(player.text_after("In English,"))[0])
  expect player.text().contains(english.verb_text(truth.verb))
  english.write(truth)
}

test "the notes alone are enough to answer each question" {
  mode = each(Mode.all)
  var game = Game(each(0..40), mode)
  while not game.is_over() {
    answer = answer_from_notes(edit game, mode)
    verdict = game.respond(answer).lines[1]
    expect verdict.starts_with("Right.") or verdict == "Well said."
  }
}
