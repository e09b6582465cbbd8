// The state of the player's game. It's saved at every call, so a reload can't shake off a guess.
import json { Json }
import storage
import ./fruit { Label }
import ./game { Call, Game }
import ./schedule { Round, round_of }

data Saved { game: Game? = none }
Saved is Json

live saved = storage.slot("lemon-melon.game", Saved {}, on.outside_change: carry_on())
pub live current = @saved.value.game
pub live own_line = @current?.own_line()

// The round that has just ended, until the player is ready for what follows it.
pub var finished_round: Round? = none

// The call whose fruit is on its way to a crate.
pub var in_flight: Call? = none

pub fn start() {
  seed = u32(Random.below(1 << 32))

  // Another tab may have just started a game, and then this one joins it.
  @saved.change(it => if it.game is none { it.game = Game(seed) })
  carry_on()
}

// Returns false, and clears nothing, if another tab has changed the game since it was shown.
pub fn discard(shown: Game) -> Bool {
  carry_on()
  @saved.change(it => {
    if it.game != some(shown) { return false }
    it.game = none
    true
  })
}

pub fn read_again() { @saved.read_again() }

pub fn carry_on() { @finished_round = none }

// No call is taken while the next fruit is landing, or a double click would label it unseen.
pub action call(turn: Int, label: Label) {
  skip if running

  seen = @current?.next_fruit() else return
  if @finished_round is not none { return }
  is_taken = @saved.change(it => if edit it.game is some(played) {
    played.answer(turn, seen, label)
  } else {
    false
  })

  if not is_taken { return }

  if turn + 1 == round_of(turn).end { @finished_round = round_of(turn) }
  @in_flight = @current?.calls.last()
  await sleep(300ms)
  @in_flight = none
}

pub fn take_back() {
  shown = @current else return
  if not shown.can_take_back() { return }
  @saved.change(it => if edit it.game is some(played) and played == shown { played.take_back() })
  carry_on()
}
