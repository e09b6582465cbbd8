import ./fruit { blend }

const by_size_and_pallor = Line {
  weights: Weights { shape: 0, size: 70, color: -20, rind: 10 },
  pivot: Fruit { shape: 50, size: 40, color: 60, rind: 50 },
}

test "a fruit leans by how far each feature is from the pivot's, times its weight" {
  // 70 * 10 - 20 * -10 + 10 * 0, and then 70 * -40 - 20 * -60 + 10 * -50.
  expect by_size_and_pallor.lean(blend(50)) == 900
  expect by_size_and_pallor.lean(blend(0)) == -2100
  expect by_size_and_pallor.label(blend(50)) == some(Label.melon)
  expect by_size_and_pallor.label(blend(0)) == some(Label.lemon)
}

test "a feature that has no weight changes nothing" {
  expect by_size_and_pallor.label(Fruit { ..by_size_and_pallor.pivot, shape: 0 }) is none
}

test "sliding reaches any score that some fruit has" (from: Fruit, goal: Fruit, drawn: Weights) {
  faint = Weights { shape: 1, size: -1, color: 97, rind: 1 }
  for weights in [even_weights, by_size_and_pallor.weights, faint, drawn] {
    miss = weights.score(weights.slide(from, weights.score(goal))) - weights.score(goal)
    expect 0 <= miss < step
  }
}

test "sliding toward a score that no fruit has stops at the end of the stall" {
  expect even_weights.slide(blend(30), 99_999) == blend(100)
  expect even_weights.slide(blend(30), -99_999) == blend(0)
}
