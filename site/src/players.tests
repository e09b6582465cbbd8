// Imaginary players, for other tests to use.
import ./fruit { Fruit, Label }
import ./game { Game }

// Plays a whole game. The rule is given the turn as well as the fruit.
pub fn play(seed: u32, is_melon: fn(Fruit, Int) -> Bool) -> Game {
  var played = Game(seed)
  loop {
    question = played.waiting else return played
    turn = played.calls.size
    played.answer(turn, if is_melon(question.fruit, turn) { Label.melon } else { Label.lemon })
  }
}

// A game that's under way, in which every third fruit has been called a lemon.
pub fn play_up_to(count: Int) -> Game {
  var played = Game(1)
  for turn in 0..count {
    played.answer(turn, if turn % 3 == 0 { :lemon } else { :melon })
  }

  played
}
