// What each of a game's forty turns is for. They're counted from 0.
import ./line { step }

pub const first_doubt = 8
pub const first_guess = 30
pub const turn_count = 40

pub table Round | title: Str             | start: Int  | end: Int {
  opening       | "The morning delivery" | 0           | first_doubt
  doubts        | "The doubtful cases"   | first_doubt | first_guess
  guesses       | "The sealed guesses"   | first_guess | turn_count
}

pub fn round_of(turn: Int) -> Round {
  if turn < first_doubt { :opening } else if turn < first_guess { :doubts } else { :guesses }
}

// The earlier turn whose fruit comes back in this one. It's long enough ago to be forgotten.
pub table repeated_turn(turn: Int) -> Int? {
  15   => 4
  20   => 9
  25   => 13
  29   => 18
  else => none
}

// How far from the estimated line a new specimen may be, once the opening has given an estimate.
// The guesses stand back a little, since right on the line even a perfect guess is a coin toss.
pub fn reach(turn: Int) -> Int {
  require first_doubt <= turn < turn_count
  claim 2 * step <= result <= 20 * step

  if turn < first_guess { 20 * step - (turn - first_doubt) * 85 } else { 12 * step }
}

pub proof fn doubts_close_in(earlier: Int, later: Int) {
  require first_doubt <= earlier < later < first_guess
  claim reach(later) < reach(earlier)
}
