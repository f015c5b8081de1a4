// Marks each part of a wrong reply against one right reply, the target. It first works out which
// typed word was meant for each slot, and then goes through each word's pieces.
import ./evidence { Lesson }
import ./grammar { Part, Slot, Word }
import ./marks { Mark, Verdict, are_alternatives, lesson_for_extra, lesson_of }
import ./meaning { Statement }
import ./puzzle { Audience }
import ./tongue { Piece, Tongue }

// A typed word is a list of pieces.
pub type Typed = List<Piece>

// Which typed word is an attempt at each slot.
data Casting { subject: Size?, verb: Size?, object: Size? }

fn Casting.word_for(self, slot: Slot) -> Size? {
  match slot {
    :subject => @subject
    :verb => @verb
    :object => @object
  }
}

// A typed reply, and the right one that it's compared with.
pub data Comparison {
  language: read Tongue,
  audience: read Audience,
  words: [Typed],
  target: Statement,
}

fn is_negation(piece: Piece) -> Bool { piece.part is some(part) and part.is_negation() }

fn text_of(word: [Piece]) -> Text { word.map(piece => piece.text).join("") }

fn has_part(pieces: [Piece], part: Part) -> Bool { pieces.any(piece => piece.part == part) }

// Returns the slot's root and endings. Negation is left out, since it may turn up in any word.
fn Comparison.wanted(self, slot: Slot) -> List<Part> {
  @language.grammar.slot_parts(@target, slot).filter(part => not part.is_negation())
}

fn Comparison.wanted_word(self, slot: Slot) -> Word { @language.grammar.root_word(@target, slot) }

fn Comparison.wanted_markers(self) -> List<Part> {
  @language.grammar.slot_parts(@target, :verb).filter(part => part.is_negation())
}

fn Comparison.is_in_order(self, casting: Casting) -> Bool {
  @language.grammar.word_order.slots.filter_map(slot => casting.word_for(slot)).is_sorted()
}

// Scores how well the words fit their slots. A root outweighs an ending, so that two nouns with
// each other's endings are marked as that, and not as two wrong roots.
fn Comparison.fit(self, casting: Casting) -> Int {
  var score = if @is_in_order(casting) { 1 } else { 0 }
  for slot in Slot.all {
    word = @words[casting.word_for(slot) else continue]
    parts = word.filter_map(piece => piece.part)
    score += 2
    for wanted in @wanted(slot) {
      if parts.has(wanted) {
        score += if wanted.is_root() { 5 } else if wanted is :role(_) { 3 } else { 1 }
      }
    }

    if parts.any(part => part is :verb(_)) {
      score += if slot is :verb { 4 } else { -1 }
    }
  }

  score + @wanted_markers().count(marker => @has_in_place(marker, casting))
}

fn Comparison.best_casting(self) -> Casting {
  var choices: List<Size?> = []
  for at, word in @words {
    if not word.all(is_negation) { choices.push(at) }
  }

  choices.push(none)
  var castings = List<Casting>()
  for subject in choices {
    for verb in choices {
      for object in choices {
        used = [subject, verb, object].filter_map(choice => choice)
        if Set.of(used).size == used.size { castings.push(Casting { subject, verb, object }) }
      }
    }
  }

  castings.max_by(casting => @fit(casting)) else panic("casting no word at all is always possible")
}

// Says whether a marker of negation stands where the grammar puts it, beside the verb. Anything
// stray that comes between them is a mistake of its own.
fn Comparison.is_in_place(self, word_at: Size, piece_at: Size, casting: Casting) -> Bool {
  verb_at = casting.verb else return false
  word = @words[word_at]
  goes_before = word[piece_at].part is some(:not_before)
  is_a_word = @language.grammar.slot_words(@target, :verb).size > 1
  if is_a_word {
    (first, last) = if goes_before { (word_at, verb_at) } else { (verb_at, word_at) }
    return first < last
      and not [casting.subject, casting.object].any(
        noun => noun is some(at) and first <= at <= last
      )
  }

  root = Part.verb(@target.verb)
  (before, after) = (word[..piece_at], word[piece_at + 1..])
  (outward, inward) = if goes_before { (before, after) } else { (after, before) }
  could_be_root = outward.any(piece => piece.part is none | some(:noun(_) | :verb(_)))
  word_at == verb_at and (has_part(inward, root) or not could_be_root)
}

fn Comparison.has_in_place(self, marker: Part, casting: Casting) -> Bool {
  for word_at, word in @words {
    for piece_at, piece in word {
      if piece.part == marker and @is_in_place(word_at, piece_at, casting) { return true }
    }
  }

  false
}

// Returns the verdict on a marker of negation, or none if it's extra. One may turn up in any word,
// so `markers` has those that are still to be found in the whole reply.
fn Comparison.negation_verdict(
  self,
  word_at: Size,
  piece_at: Size,
  casting: Casting,
  edit markers: List<Part>,
) -> Verdict? {
  marker = try @words[word_at][piece_at].part
  is_placed = @is_in_place(word_at, piece_at, casting)

  // Where it was typed twice, the one that's in the wrong place is the extra one.
  if not is_placed and @has_in_place(marker, casting) { return none }
  _ = markers.remove(try markers.find(marker))
  if is_placed or casting.verb is none {
    :right(marker)
  } else {
    :mistake(:misplaced_negation, :negation)
  }
}

// Keeps track of one typed word's root and endings, as its pieces are marked.
type Checklist {
  wanted: Word,            // what the word should be
  missing: List<Part>,     // what it lacks, and no wrong piece has been taken for yet
  found: List<Part> = [],  // what has been marked right, in the order that it was typed
}

fn Checklist.new(word: [Piece], take wanted: Word) -> Checklist {
  missing = wanted.filter(part => not part.is_negation() and not has_part(word, part))
  Checklist { wanted, missing }
}

// Says whether the piece comes again in its word, after a part that it has to follow.
fn is_early_copy(word: [Piece], at: Size, wanted: [Part]) -> Bool {
  part = word[at].part else return false
  place = wanted.find(part) else return false
  rest = word[at + 1..]
  again = rest.find_where(piece => piece.part == part) else return false
  wanted[..place].any(
    earlier => has_part(rest[..again], earlier) and not has_part(word[..at], earlier)
  )
}

// Returns the verdict on any piece but a negation, or none if it's extra.
fn Checklist.verdict(edit self, word: [Piece], at: Size) -> Verdict? {
  if is_early_copy(word, at, @wanted) { return none }
  typed = word[at].part
  if typed is some(part) and @wanted.has(part) and not @found.has(part) {
    @found.push(part)
    return :right(part)
  }

  // It was probably meant for a missing part of its own kind, and nonsense for any missing part.
  place = try @missing.find_where(lacking => if typed is some(part) {
    are_alternatives(part, lacking)
  } else {
    true
  })

  intended = @missing.remove(place)
  :mistake(:wrong(intended), lesson_of(intended))
}

fn missing_mark(part: Part) -> Mark {
  Mark { text: "", verdict: :mistake(:missing(part), lesson_of(part)) }
}

// Returns the lesson whose pair shows these parts of a noun in their order.
fn order_lesson(parts: [Part]) -> Lesson {
  match (parts.has(:plural), parts.first_where(part => part is :owner(_))) {
    (true, some(_)) => :ending_order
    (true, none) => :plural
    (false, some(owner)) => lesson_of(owner)
    (false, none) => :roles
  }
}

// Returns the marks that follow those of the word's pieces: for what it lacks, and for its order.
fn Checklist.closing_marks(self, word: [Piece]) -> List<Mark> {
  var marked = @missing.map(missing_mark)
  if @found != @wanted.filter(part => @found.has(part)) {
    marked.push(Mark {
      text: text_of(word),
      verdict: :mistake(:ending_order, order_lesson(@found)),
    })
  }

  marked
}

// Returns the lesson that shows how a word in this slot, or one in no slot, ought to look.
fn Comparison.word_lesson(self, slot: Slot?) -> Lesson {
  match slot {
    some(:subject | :object) => :roles
    _ if @target.is_negated => :negation
    some(:verb) => :topic(@target.verb.topic)
    none => :roles
  }
}

fn Comparison.extra_verdict(self, piece: Piece, slot: Slot?) -> Verdict {
  :mistake(:extra, lesson_for_extra(piece.part, @word_lesson(slot), @audience))
}

fn Comparison.mark_word(
  self,
  word_at: Size,
  casting: Casting,
  edit markers: List<Part>,
) -> List<Mark> {
  word = @words[word_at]
  slot = Slot.all.first_where(slot => casting.word_for(slot) == word_at)
  wanted: Word = if slot is some(filled) { @wanted_word(filled) } else { [] }
  var checklist = Checklist(word, wanted), marked = List<Mark>()
  for piece_at, piece in word {
    verdict = if is_negation(piece) {
      @negation_verdict(word_at, piece_at, casting, edit markers)
    } else {
      checklist.verdict(word, piece_at)
    }

    marked.push(Mark { text: piece.text, verdict: verdict else @extra_verdict(piece, slot) })
  }

  marked + checklist.closing_marks(word)
}

fn Comparison.mark_as(self, casting: Casting) -> List<Mark> {
  var markers = @wanted_markers()
  var marked = List<Mark>()
  for word_at in 0..@words.size { marked.append(@mark_word(word_at, casting, edit markers)) }
  for slot in @language.grammar.word_order.slots {
    if casting.word_for(slot) is none { marked.push(missing_mark(@wanted(slot)[0])) }
  }

  if markers.first() is some(marker) { marked.push(missing_mark(marker)) }
  if not @is_in_order(casting) {
    marked.push(Mark { text: "", verdict: :mistake(:word_order, :roles) })
  }

  marked
}

// Once it's clear what each word was meant to be, a misspelled one can be split more fairly.
pub fn Comparison.mark(self) -> List<Mark> {
  casting = @best_casting()
  var words = copy @words
  for slot in Slot.all {
    at = casting.word_for(slot) else continue
    words[at] = @language.split_as(text_of(words[at]), @wanted_word(slot))
  }

  Comparison { ..self, words }.mark_as(casting)
}

// Returns the text of the word that stands for the verb, unless there's none or it's all parts.
pub fn Comparison.misspelled_verb(self) -> Text? {
  word = @words[try @best_casting().verb]
  if word.any(piece => piece.part is none) { text_of(word) } else { none }
}
