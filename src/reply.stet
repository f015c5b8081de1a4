// Judges a reply by its meaning. A wrong one gets marks for its parts from nearest.stet, and for
// its spaces from spacing.stet.
import ./marks { Mark }
import ./meaning { Statement }
import ./nearest { fairest_marks }
import ./puzzle { Audience }
import ./spacing
import ./tongue { Tongue }

// The longest sentence has this many parts, so it has no more words however it's spaced.
const most_words = 11

// This is some three times the longest sentence. Marks for more would only fill the screen.
const most_letters = 100

pub type Judgment =
  | accepted(Statement)
  | rejected(meaning: Statement?, marks: List<Mark>)
  | far_too_long

pub fn judge(language: Tongue, audience: Audience, line: Str) -> Judgment {
  claim (result is :accepted(_))
    == (language.understand(line) is some(said) and audience.accepts(said))
  claim if result is :accepted(said) { language.understand(line) == said }

  understood = language.understand(line)
  if understood is some(said) and audience.accepts(said) { return :accepted(said) }
  words = language.hear(line)
  letters = words.sum(word => word.sum(piece => piece.text.char_count()))
  if words.size > most_words or letters > most_letters { return :far_too_long }
  mended = spacing.mend(language, line)
  spaces = mended.wrong_spaces.map(space => Mark { text: "", verdict: :wrong_space(space) })
  :rejected(understood, fairest_marks(language, audience, language.hear(mended.line)) + spaces)
}
