// Imaginary players, for other tests to use.
import json { Json }
import ./fruit { Fruit, Label }
import ./game { Call, Game, Question }
import ./line { Line }

// Plays a whole game. The rule is given the turn as well as the fruit.
pub fn play(seed: u32, is_melon: fn(Fruit, Int) -> Bool) -> Game {
  var played = Game(seed)
  loop {
    fruit = played.next_fruit() else return played
    turn = played.calls.size
    played.answer(turn, fruit, if is_melon(fruit, turn) { Label.melon } else { Label.lemon })
  }
}

// A game that's under way, in which every third fruit has been called a lemon.
pub fn play_up_to(count: Int, seed: u32 = 1) -> Game {
  var played = Game(seed)
  for turn in 0..count {
    fruit = played.next_fruit() else panic("the game is over")
    played.answer(turn, fruit, if turn % 3 == 0 { :lemon } else { :melon })
  }

  played
}

pub fn line_of(played: Game) -> Line { played.own_line() else panic("the game isn't over") }

// A game as it's saved, which is the only way for another file to see or change a sealed guess.
pub data Unsealed { seed: u32, calls: List<Call>, waiting: Question? }
pub Unsealed is Json

pub fn unseal(played: Game) -> Unsealed {
  json.try_decode<Unsealed>(json.encode(played)) else panic("a game is saved in another form")
}

pub fn sealed_guess(played: Game) -> Label {
  unseal(played).waiting?.guess else panic("no guess is sealed")
}

pub fn with_other_guess(played: Game) -> Game {
  var other = unseal(played)
  guess = if sealed_guess(played) == :lemon { Label.melon } else { Label.lemon }
  if edit other.waiting is some(question) { question.guess = guess }
  json.try_decode<Game>(json.encode(other)) else panic("either guess makes a game")
}

pub fn with_seed(played: Game, seed: u32) -> Game {
  json.try_decode<Game>(json.encode(Unsealed { ..unseal(played), seed }))
    else panic("any seed makes a game")
}
