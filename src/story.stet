// The words of the tale that frames the puzzle.
import ./english
import ./meaning { Brief }
import ./mode { Mode }
import ./puzzle { Stage }

const premise: Str = "An ambassador has arrived, and the Queen wants to know what he really thinks. Her interpreter always gets the people and the objects right. But he has never passed on an unkind word: whatever the opinion, he makes it plain praise."

pub const tally_rules: Str = "Each day has two new verbs of its own, one kind and one rude. To tell which root is which, use the daughter's tally: she names three examples by number, and counts how many are unkind. Her count is always true. A sentence is unkind if it really has a rude verb without negation, or a kind verb with it. So \"hates\" and \"does not love\" are unkind, but \"does not hate\" isn't."

pub const asking_rules: Str = "To try out a sentence in the ambassador's tongue, type ask and then the sentence. It costs nothing. If the interpreter is free he'll put it into English, as kindly as ever."

pub fn opening(mode: Mode) -> List<Str> {
  match mode {
    :ordinary => [
      premise,
      "Luckily, the ambassador has brought his small daughter. She says everything in both languages, exactly, and she has no manners at all.",
    ]
    :hard => [
      premise,
      "The ambassador has brought his small daughter. She has been told not to repeat things, but nobody has told her not to count.",
      tally_rules,
    ]
  }
}

pub data Scene {
  title: Str,
  setting: Str,
  excuse: Str,   // why the aside isn't translated
  outcome: Str,  // what follows a right reply
}

pub fn scene(stage: Stage) -> Scene {
  match stage {
    :gate => Scene {
      title: "At the gate",
      setting: "The court lines up to be looked at. Mind the order of the words, and their endings.",
      excuse: "While the interpreter is bowing",
      outcome: "The ambassador stares. Nobody here has spoken to him in his own tongue before. The interpreter, finding nothing to improve, looks lost.",
    }
    :banquet => Scene {
      title: "The banquet",
      setting: "Over the soup the ambassador grows subtle. From now on, a verb may be negated.",
      excuse: "While the interpreter has his mouth full",
      outcome: "The ambassador lowers his spoon and regards you with new interest. The interpreter tells the table that you are delighted.",
    }
    :garden => Scene {
      title: "In the garden",
      setting: "From the terrace the ambassador can judge whole crowds at once. Nouns may now be plural.",
      excuse: "While the interpreter is complimenting a hedge",
      outcome: "The corner of the ambassador's mouth twitches. His daughter gives you a worm.",
    }
    :treaty => Scene {
      title: "The treaty",
      setting: "The pens are laid out, and it gets personal. Nouns may now be \"my\" or \"your\".",
      excuse: "As the interpreter realizes that you understand, and faints",
      outcome: "Silence. Then the ambassador roars with laughter. In his country only friends are rude to each other, and for four days he has heard nothing but compliments. He had been about to declare war. He signs.",
    }
  }
}

// Returns the Queen's instructions for a reply.
pub fn instructions(brief: Brief, mode: Mode) -> Text {
  (order, method) = match brief.tone {
    :praise => ("Be gracious.", "Use a kind verb.")
    :snub => ("Be chilly.", "Take any kind verb, and negate it.")
    :faint_praise => ("Be grudging.", "Take any rude verb, and negate it.")
    :insult => ("Enough tact.", "Use any rude verb, with no negation.")
  }

  think = if brief.subject.is_plural { "think" } else { "thinks" }
  limit = if mode is :hard { " It must be one of today's verbs." } else { "" }
  "The Queen whispers, \"{order}\" In his tongue, say what \"{english.phrase_text(brief.subject)}\" {think} of \"{english.phrase_text(brief.object)}\". {method}{limit}"
}
