// Counts how the grocer's guesses went.
import ./game { Call, Game }
import ./schedule { first_guess }

pub table Outcome | title: Str {
  hit             | "Hit"
  miss            | "Miss"
}

// It's none for a call that wasn't guessed at.
pub fn outcome(call: Call) -> Outcome? {
  claim (result == some(Outcome.hit)) == (call.question.guess == some(call.answer))
  claim (result is none) == (call.question.guess is none)

  if try call.question.guess == call.answer { :hit } else { :miss }
}

pub data Tally { hits: Int, misses: Int }

pub fn count_guesses(game: Game) -> Tally {
  claim result.hits == game.calls.count(call => call.question.guess == some(call.answer))

  // Every guess that's been answered is counted once, and the one that's still sealed isn't.
  claim result.hits + result.misses == max(0, game.calls.size - first_guess)

  var hits = 0, misses = 0
  for call in game.calls {
    match outcome(call) {
      some(:hit) => hits += 1
      some(:miss) => misses += 1
      none => {}
    }
  }

  Tally { hits, misses }
}

pub fn Tally.summary(self) -> Text {
  "{@hits.with_noun("hit", "hits")} and {@misses.with_noun("miss", "misses")}"
}
