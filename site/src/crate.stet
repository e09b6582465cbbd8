// Finds the fruit that two people would label differently. Neither line is the standard.
import ./fruit { Fruit, Label }
import ./line { Line }
import ./specimens

const compartment_size = 6

// Every fruit whose levels are all multiples of ten.
pub fn stock() -> List<Fruit> {
  List.filled_by(11 * 11 * 11 * 11, n => {
    Fruit {
      shape: n % 11 * 10,
      size: n / 11 % 11 * 10,
      color: n / 121 % 11 * 10,
      rind: n / 1331 * 10,
    }
  })
}

// Some fruit that are in dispute: how many there are, and a few to show. A pair's crate has two
// compartments, one for each way round, and a group's whole crate is one.
pub data Compartment { count: Int, fruits: List<Fruit> }

pub spec fn are_different(fruits: [Fruit]) -> Bool {
  every later in 0..fruits.size {
    every earlier in 0..later { fruits[earlier] != fruits[later] }
  }
}

// The fruit that are lemons to one person and melons to the other.
pub fn pack(stock: [Fruit], says_lemon: Line, says_melon: Line) -> Compartment {
  claim every fruit in result.fruits {
    says_lemon.label(fruit) == some(Label.lemon) and says_melon.label(fruit) == some(Label.melon)
  }

  claim result.count
    == stock.count(fruit => says_lemon.lean(fruit) < 0 and says_melon.lean(fruit) > 0)
  claim result.fruits.is_empty() == (result.count == 0)
  claim result.fruits.size <= 6 and (every fruit in result.fruits { stock.has(fruit) })
  claim are_different(result.fruits)

  disputed = stock.filter(fruit => heat(fruit, says_lemon, says_melon) > 0)
  hottest = disputed.max_by(fruit => heat(fruit, says_lemon, says_melon))
    else return Compartment { count: 0, fruits: [] }

  // A fruit that either person would shrug at makes a poor argument.
  least = heat(hottest, says_lemon, says_melon) / 2
  heated = disputed.filter(fruit => heat(fruit, says_lemon, says_melon) > least)
  var fruits = specimens.varied(heated, [hottest], compartment_size - 1)
  fruits.insert(0, hottest)
  Compartment { count: disputed.size, fruits }
}

// How sure the less sure of the two is. It's positive only if they do disagree that way round.
fn heat(fruit: Fruit, says_lemon: Line, says_melon: Line) -> Int {
  min(-says_lemon.lean(fruit), says_melon.lean(fruit))
}

// A rounded percentage that never passes off a few as none, or most as all.
pub fn share(count: Int, total: Int) -> Text {
  percent = (count * 200 + total) / (total * 2)
  if percent == 0 and count > 0 { return "under 1%" }
  if percent == 100 and count < total { return "over 99%" }
  "{percent}%"
}
