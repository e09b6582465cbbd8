// Every fruit whose levels are all 10, 50 or 90, with the label that a rule gives it.
fn labeled(is_melon: fn(Fruit) -> Bool) -> List<Example> {
  var examples = List<Example>()
  for n in 0..81 {
    fruit = Fruit {
      shape: 10 + n % 3 * 40,
      size: 10 + n / 3 % 3 * 40,
      color: 10 + n / 9 % 3 * 40,
      rind: 10 + n / 27 * 40,
    }

    examples.push(Example { fruit, label: if is_melon(fruit) { :melon } else { :lemon } })
  }

  examples
}

test "someone who goes by one feature gets a line on it, between their two kinds" (
  feature: Feature,
) {
  found = fit(labeled(fruit => fruit.level(feature) > 70))
  expect found.weights.weight(feature) == 100
  expect 55 < found.pivot.level(feature) < 85
}

test "a line that runs backward is found as readily" {
  found = fit(labeled(fruit => fruit.color + fruit.rind < 80))
  expect found.weights == Weights { shape: 0, size: 0, color: -50, rind: -50 }
  expect 70 < found.pivot.color + found.pivot.rind < 90
}

test "swapping every label gives the same line with its sides swapped" (examples: List<Example>) {
  if examples.all(example => example.label == examples[0].label) { return }
  found = fit(examples)
  if found.weights == even_weights { return }

  swapped = fit(examples.map(example => {
    Example { ..example, label: if example.label == :lemon { :melon } else { :lemon } }
  }))

  for feature in Feature.all {
    expect swapped.weights.weight(feature) == -found.weights.weight(feature)
    expect (swapped.pivot.level(feature) - found.pivot.level(feature)).abs() <= 1
  }
}

test "someone who uses only one label gets a line that never gives the other" (fruit: Fruit) {
  expect fit(labeled(_ => false)).label(fruit) != some(Label.melon)
  expect fit(labeled(_ => true)).label(fruit) != some(Label.lemon)
}

test "labels that cancel out leave the line in the middle" {
  both = [Example { fruit: blend(20), label: :lemon }, Example { fruit: blend(20), label: :melon }]
  expect fit(both) == Line { weights: even_weights, pivot: blend(50) }
}

expect as_percentages([0.335, -0.335, 0.33, 0.0])
  == Weights { shape: 34, size: -33, color: 33, rind: 0 }
