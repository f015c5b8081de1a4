// Keeps the score. A question earns a point if it's answered with no hint and no marked mistake.

pub type Score {
  pub readonly points: Size = 0,
  pub readonly hints: Size = 0,            // how many have been given for the current question
  pub readonly has_slipped: Bool = false,  // whether the current question has had a wrong answer
}

pub fn Score.new() -> Score { Score {} }

pub fn Score.count_hint(edit self) { @hints += 1 }
pub fn Score.count_mistake(edit self) { @has_slipped = true }

pub fn Score.count_right_answer(edit self) {
  if @hints == 0 and not @has_slipped { @points += 1 }
}

pub fn Score.start_next_question(edit self) { self = Score { points: @points } }
