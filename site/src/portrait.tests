import ./fruit { blend }
import ./line { even_weights }
import ./players { play }

expect headline(Weights { shape: 5, size: 10, color: -55, rind: 30 }) == "You go by color"
expect headline(Weights { shape: 22, size: 30, color: 10, rind: 38 }) == "You go by rind and size"

expect headline(Weights { shape: 23, size: 29, color: 10, rind: 38 })
  == "You weigh a bit of everything"

test "each repeat pairs the two calls that were made on one fruit" {
  played = play(5, (_, turn) => turn is 4 | 9 | 20 | 25)
  found = repeats(played.calls)
  expect found.map(it => "{it.first.name}-{it.second.name}")
    == ["melon-lemon", "melon-melon", "lemon-melon", "lemon-lemon"]
  for it in found {
    expect played.calls.count(call => call.question.fruit == it.fruit) == 2
  }
}

test "a line through the middle has four cousins that look nothing alike" {
  found = cousins(Line { weights: even_weights, pivot: blend(50) })
  expect found.size == 4
  for i, cousin in found { expect cousin.novelty(found[..i]) >= 100 * 100 }
}

expect cousins(Line { weights: even_weights, pivot: blend(100) }).is_empty()
