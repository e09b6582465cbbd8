// One player's game: the calls that they've made, and the fruit that's waiting for the next.
import json { Json }
import random
import ./fit
import ./fruit { Fruit, Label }
import ./line { Line }
import ./schedule { first_doubt, first_guess, reach, repeated_turn, turn_count }
import ./specimens

// The guess is made along with the fruit, so it exists before there's an answer to copy.
pub data Question { fruit: Fruit, guess: Label? }
pub Question is Json

pub data Call { question: Question, answer: Label }
pub Call is Json

// Other files can't write these fields, so only `answer` and `take_back` ever change a game. Nor
// can they read `waiting`, which has the sealed guess in it.
pub type Game { seed: u32, pub readonly calls: List<Call>, waiting: Question? }
  claim @calls.size <= turn_count and (@waiting is none) == (@calls.size == turn_count)
  claim every turn, call in @calls { has_guess_if_due(call.question, turn) }
  claim if @waiting is some(question) { has_guess_if_due(question, @calls.size) }
  // These two also bind any method that's added later.
  claim every method { keeps_the_seal(old self, self) }
  claim every method {
    if is_fair_throughout(old self) { is_fair_throughout(self) }
  }

pub Game is Json

fn has_guess_if_due(question: Question, turn: Int) -> Bool {
  (question.guess is not none) == (turn >= first_guess)
}

pub fn Game.new(seed: u32) -> Game {
  claim result.calls.is_empty() and is_fair_throughout(result)

  Game { seed, calls: [], waiting: ask(seed, []) }
}

// All that a screen may know of the question that's waiting.
pub fn Game.next_fruit(self) -> Fruit? {
  claim (result is none) == (@calls.size == turn_count)
  claim if @waiting is some(question) { result == some(question.fruit) }

  @waiting?.fruit
}

// The player's line is kept from them until they've finished, so that it can't steer their calls.
pub fn Game.own_line(self) -> Line? {
  claim (result is none) == (@calls.size < turn_count)
  claim if result is some(found) { found == fit.fit(examples(@calls)) }

  if @waiting is none { estimate(@calls) } else { none }
}

// Records a label for the fruit that's waiting, and brings out the next. An answer names its turn
// and its fruit, so that one from a screen that's out of date can't land on one that nobody has
// seen.
pub fn Game.answer(edit self, turn: Int, seen: Fruit, label: Label) -> ignorable Bool {
  // Either label is always accepted.
  claim result == (turn == old @calls.size and old @next_fruit() == some(seen))
  claim if not result { identical(self, old self) }
  claim never panics
  claim terminates

  // The call keeps the very guess that was waiting, and no earlier call changes.
  claim if result {
    old @waiting is some(question) and @calls == old @calls + [Call { question, answer: label }]
  }

  claim if result and @waiting is some(next) { is_fair(next, @calls) }

  question = @waiting else return false
  if turn != @calls.size or seen != question.fruit { return false }
  @calls.push(Call { question, answer: label })
  @waiting = if @calls.size < turn_count { ask(@seed, @calls) } else { none }
  true
}

pub fn Game.can_take_back(self) -> Bool { 0 < @calls.size < first_guess }

// Undoes the latest call, for a slip of the finger.
pub fn Game.take_back(edit self) {
  // Once a guess has been sealed, nothing can be undone, so there's no way to get another.
  claim if old @waiting?.guess is not none
      or old @calls.any(call => call.question.guess is not none) {
    identical(self, old self)
  }

  claim if old @can_take_back() {
    (old @calls).last() is some(undone)
      and @calls + [undone] == old @calls
      and @waiting == some(undone.question)
  }

  if not @can_take_back() { return }
  call = @calls.pop() else panic("there's a call to take back")
  @waiting = call.question
}

fn estimate(calls: [Call]) -> Line { fit.fit(examples(calls)) }

// The fit is given every call, with the player's own label and never the grocer's guess.
fn examples(calls: [Call]) -> List<fit.Example> {
  claim result.size == calls.size
  claim every turn, call in calls {
    result[turn].fruit == call.question.fruit and result[turn].label == call.answer
  }

  calls.map(call => fit.Example { fruit: call.question.fruit, label: call.answer })
}

// Once a guess is sealed, all that can happen to a game is that the question is answered as it is.
spec fn keeps_the_seal(before: Game, after: Game) -> Bool {
  if before.calls.size < first_guess or identical(after, before) { return true }
  after.seed == before.seed
    and after.calls.size == before.calls.size + 1
    and after.calls[..before.calls.size] == before.calls
    and some(after.calls[before.calls.size].question) == before.waiting
}

// Every question was fair to the calls that now stand before it, whatever was taken back.
spec fn is_fair_throughout(game: Game) -> Bool {
  (every turn, call in game.calls { is_fair(call.question, game.calls[..turn]) })
    and (if game.waiting is some(question) { is_fair(question, game.calls) })
}

// What the brief asks of the question that follows these calls.
spec fn is_fair(question: Question, calls: [Call]) -> Bool {
  turn = calls.size
  if turn < first_doubt { return true }
  if repeated_turn(turn) is some(earlier) { return question.fruit == calls[earlier].question.fruit }

  lean = fit.fit(examples(calls)).lean(question.fruit)
  lean.abs() <= reach(turn)
    and (question.guess is none or lean.abs() <= 1200)
    and (question.guess != some(Label.lemon) or lean <= 0)
    and (question.guess != some(Label.melon) or lean > 0)
}

fn ask(seed: u32, calls: [Call]) -> Question {
  require calls.size < turn_count
  claim has_guess_if_due(result, calls.size) and is_fair(result, calls)

  turn = calls.size
  if turn < first_doubt {
    return Question { fruit: specimens.opening(seed)[turn], guess: none }
  }

  if repeated_turn(turn) is some(earlier) {
    return Question { fruit: calls[earlier].question.fruit, guess: none }
  }

  var rng = random.stream(seed, turn)
  so_far = estimate(calls)
  fruit = specimens.near(so_far, reach(turn), calls.map(call => call.question.fruit), edit rng)
  guess = so_far.label(fruit) else :lemon
  Question { fruit, guess: if turn >= first_guess { guess } else { none } }
}
