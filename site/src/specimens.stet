// Grows the fruit that a player is asked about.
import random { Rng }
import ./fruit { Fruit, Level, top_level }
import ./line { Line }

// How many fruit are grown in order to pick one.
const crop_size = 12

// A plain lemon and a plain melon, to show the range, and then in any order the six ways of mixing
// two features of each. No feature goes with any other, so a first line can tell them apart.
pub fn opening(seed: Int) -> List<Fruit> {
  var rng = random.new(seed)
  var mixtures = [0b0011, 0b0101, 0b0110, 0b1001, 0b1010, 0b1100]
  rng.shuffle(edit mixtures)

  var fruits = [grow(0b0000, 0, 6, edit rng), grow(0b1111, 0, 6, edit rng)].list()
  for turned in mixtures { fruits.push(grow(turned, 10, 30, edit rng)) }
  fruits
}

// Each bit of `turned` says which end a feature is near. It's from `least` to `most` levels away.
fn grow(turned: Int, least: Level, most: Level, edit rng: Rng) -> Fruit {
  levels = [8, 4, 2, 1].map(bit => {
    margin = rng.between(least, most)
    if (turned & bit) == 0 { margin } else { top_level - margin }
  })

  Fruit { shape: levels[0], size: levels[1], color: levels[2], rind: levels[3] }
}

// A fruit that's within reach of the line, and looks as little as it can like those already seen,
// since that's where the line is least known. A coin picks the side, so the order gives nothing
// away.
pub fn near(line: Line, reach: Size, seen: [Fruit], edit rng: Rng) -> Fruit {
  claim line.distance(result) <= reach

  side = if rng.chance(0.5) { 1 } else { -1 }

  // A line at the end of the stall has no fruit on one side.
  freshest(line, side, reach, seen, edit rng)
    else freshest(line, -side, reach, seen, edit rng)
    else line.pivot
}

fn freshest(line: Line, side: Int, reach: Size, seen: [Fruit], edit rng: Rng) -> Fruit? {
  claim if result is some(fruit) { line.distance(fruit) <= reach }

  var crop = List<Fruit>()
  for _ in 0..crop_size {
    lean = side * rng.between(reach / 2, reach)
    crop.push(line.weights.slide(any_fruit(edit rng), line.weights.score(line.pivot) + lean))
  }

  crop.retain(fruit => 0 < side * line.lean(fruit) and line.distance(fruit) <= reach)
  crop.retain(fruit => not seen.has(fruit))
  crop.max_by(fruit => fruit.novelty(seen))
}

fn any_fruit(edit rng: Rng) -> Fruit { grow(0b0000, 0, top_level, edit rng) }

// The sixteen fruit that have every feature at one end or the other.
pub fn corners() -> List<Fruit> {
  var rng = random.new(0)
  List.filled_by(16, turned => grow(turned, 0, 0, edit rng))
}

// Two fruit that differ by less than this are hard to tell apart.
const lookalike = 12 * 12

// Picks up to `most` of the candidates, each as unlike the earlier ones and the `shown` as it can
// be.
pub fn varied(candidates: [Fruit], shown: [Fruit], most: Size) -> List<Fruit> {
  claim every fruit in result { candidates.has(fruit) }
  claim result.size <= most
  claim every i, fruit in result { not shown.has(fruit) and not result[..i].has(fruit) }

  var picked = List<Fruit>()
  while picked.size < most {
    next = candidates.max_by(fruit => min(fruit.novelty(shown), fruit.novelty(picked))) else break
    if min(next.novelty(shown), next.novelty(picked)) < lookalike { break }
    picked.push(next)
  }

  picked
}
