// Writes a day's pages: its opening, with the new examples, and its three questions.
import ./english
import ./evidence { Speaker }
import ./meaning { Topic }
import ./page { Page }
import ./puzzle { Audience, Question }
import ./story
import ./tongue { Tongue }

fn possible_opinions(topic: Topic, has_negation: Bool) -> Text {
  if not has_negation { return "\"{topic.kind}\" or \"{topic.rude}\"" }
  "\"{topic.kind}\", \"{topic.rude}\", \"not {topic.kind}\" or \"not {topic.rude}\""
}

// Returns the positions of the speaker's examples that are new today.
fn new_examples(audience: Audience, speaker: Speaker) -> List<Int> {
  List
    .filled_by(audience.examples.size, at => at)
    .filter(at => at >= audience.first_new and audience.examples[at].speaker == speaker)
}

pub fn open(edit page: Page, language: Tongue, audience: Audience) {
  scene = story.scene(audience.stage)
  page.paragraph("=== Day {Int(audience.stage) + 1}: {scene.title} ===")
  opinions = possible_opinions(audience.topic, audience.stage.has_negation())
  page.paragraph(
    "{scene.setting} When the interpreter says \"{audience.topic.kind}\", the truth may be {opinions}."
  )

  page.paragraph("The ambassador, as the interpreter tells it:")
  page.examples(language, audience.examples, new_examples(audience, :ambassador))
  match audience.mode {
    :ordinary => {
      page.paragraph("His daughter (*), overheard:")
      page.examples(language, audience.examples, new_examples(audience, :child))
    }
    :hard => page.tally(audience.examples, audience.tally_for(audience.topic))
  }
}

pub fn put_question(edit page: Page, language: Tongue, audience: Audience, question: Question) {
  match question {
    :remark => {
      page.paragraph("The ambassador turns to the Queen:")
      page.row("\"{language.speak(audience.remark)}\"")
      page.row("Interpreter: \"{english.write(audience.remark.flattered())}\"")
      page.paragraph("What did he really say? Answer in English.")
    }
    :aside => {
      page.paragraph("{story.scene(audience.stage).excuse}, the ambassador mutters:")
      page.row("\"{language.speak(audience.aside)}\"")
      page.paragraph("What did he say? Give the whole sentence in English.")
    }
    :reply => page.paragraph(story.instructions(audience.brief, audience.mode))
  }
}

// Puts the question again, in one paragraph.
pub fn repeat_question(edit page: Page, language: Tongue, audience: Audience, question: Question) {
  if question is :reply {
    put_question(edit page, language, audience, question)
  } else {
    sentence = language.speak(audience.answer_to(question))
    page.paragraph("In English, what does \"{sentence}\" really mean?")
  }
}
