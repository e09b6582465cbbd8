import ./fruit { Feature, blend }
import ./line { Weights, even_weights }

const tilted = Line {
  weights: Weights { shape: 10, size: -20, color: 60, rind: 10 },
  pivot: Fruit { shape: 50, size: 45, color: 60, rind: 50 },
}

test "the opening starts with a plain lemon and a plain melon" (seed: u32) {
  fruits = opening(seed)
  expect fruits.size == 8
  expect Feature.all.all(
    feature => fruits[0].level(feature) <= 6 and fruits[1].level(feature) >= 94
  )
}

test "the opening shows each pair of features in all four combinations, twice" (seed: u32) {
  for a in Feature.all {
    for b in Feature.all.filter(other => other != a) {
      expect opening(seed).count(fruit => fruit.level(a) > 50 and fruit.level(b) > 50) == 2
      expect opening(seed).count(fruit => fruit.level(a) > 50 and fruit.level(b) < 50) == 2
    }
  }
}

fn harvest(line: Line, reach: Size, count: Int) -> List<Fruit> {
  var rng = random.new(7), seen = List<Fruit>()
  for _ in 0..count { seen.push(near(line, reach, seen, edit rng)) }
  seen
}

test "specimens fall on both sides of the line, and none looks much like another" {
  fruits = harvest(tilted, 1000, 30)
  expect 9 <= fruits.count(fruit => tilted.lean(fruit) > 0) <= 21
  expect fruits.all(fruit => 500 - 100 <= tilted.distance(fruit) <= 1000)
  for i, fruit in fruits { expect fruit.novelty(fruits[..i]) > 20 * 20 }
}

test "a line at either end of the stall still gets new specimens, from the side that it has" {
  for end in [0, 100] {
    edge = Line { weights: even_weights, pivot: blend(end) }
    fruits = harvest(edge, 300, 30)
    expect Set.of(fruits).size == 30
    expect fruits.all(fruit => 0 < edge.distance(fruit) <= 300)
  }
}
