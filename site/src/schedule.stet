// What each of a game's forty turns is for. They're counted from 0.
import ./line { step }

pub const first_doubt = 8
pub const first_guess = 30
pub const turn_count = 40

pub table Round | title: Str             | start: Int  | end: Int {
  opening       | "The morning delivery" | 0           | first_doubt
  doubts        | "The doubtful cases"   | first_doubt | first_guess
  guesses       | "The sealed guesses"   | first_guess | turn_count
}

pub fn round_of(turn: Int) -> Round {
  if turn < first_doubt { :opening } else if turn < first_guess { :doubts } else { :guesses }
}

// The earlier turn whose fruit comes back in this one. It's long enough ago to be forgotten.
pub table repeated_turn(turn: Int) -> Int? {
  15   => 4
  20   => 9
  25   => 13
  29   => 18
  else => none
}

// How far from the estimated line a new specimen may be, once the opening has given an estimate.
// The guesses stand back a little, since right on the line even a perfect guess is a coin toss.
pub fn reach(turn: Int) -> Int {
  require first_doubt <= turn < turn_count
  claim 2 * step <= result <= 20 * step
  claim if turn >= first_guess { result == 12 * step }

  if turn < first_guess { 20 * step - (turn - first_doubt) * 85 } else { 12 * step }
}

pub proof fn doubts_close_in(earlier: Int, later: Int) {
  require first_doubt <= earlier < later < first_guess
  claim reach(later) < reach(earlier)
}

pub proof fn guesses_stand_back_from_the_last_doubts(turn: Int) {
  require first_guess <= turn < turn_count
  claim reach(first_guess - 1) < reach(turn)
}

// The other claims use these names, so here they're held to the numbers that a player is promised.
pub proof fn eight_fruit_open_and_ten_of_forty_are_guessed() {
  claim first_doubt == 8 and turn_count == 40 and turn_count - first_guess == 10
}

pub proof fn rounds_follow_the_schedule(turn: Int) {
  require 0 <= turn < turn_count
  claim round_of(turn).start <= turn < round_of(turn).end
  claim (round_of(turn) == :opening) == (turn < 8) and (round_of(turn) == :guesses) == (turn >= 30)
}

const repeat_count =
  List.filled_by(turn_count, turn => turn).count(turn => repeated_turn(turn) is not none)

// A repeat is never guessed at, and brings back a fruit that was seen once, at least 11 turns ago.
pub proof fn four_fruit_come_back(turn: Int, other: Int) {
  claim repeat_count == 4
  claim if repeated_turn(turn) is some(earlier) {
    8 <= turn < 30
      and 0 <= earlier <= turn - 11
      and repeated_turn(earlier) is none
      and (other == turn or repeated_turn(other) != some(earlier))
  }
}
