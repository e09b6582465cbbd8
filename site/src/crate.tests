import ./fruit { blend }
import ./line { Weights }

fn by_size(from: fruit.Level) -> Line {
  Line { weights: Weights { shape: 0, size: 100, color: 0, rind: 0 }, pivot: blend(from) }
}

const by_color = Line {
  weights: Weights { shape: 0, size: 0, color: 100, rind: 0 },
  pivot: blend(50),
}

test "the stock has every fruit whose levels are multiples of ten, once" {
  expect stock().size == 14_641 and Set.of(stock()).size == 14_641
  expect stock().all(it => it.shape % 10 + it.size % 10 + it.color % 10 + it.rind % 10 == 0)
}

test "size against color disputes the small green fruit, starting with the smallest and greenest" {
  packed = pack(stock(), by_size(50), by_color)

  // There are five sizes and five colors, in any shape and rind.
  expect packed.count == 5 * 5 * 11 * 11
  expect packed.fruits[0].size == 0 and packed.fruits[0].color == 100
  expect Set.of(packed.fruits).size == 6
  expect packed.fruits.all(it => it.size <= 20 and it.color >= 80)
}

test "two people who differ only in where they stop have their disputes all one way round" {
  expect pack(stock(), by_size(65), by_size(35)).count == 3 * 11 * 11 * 11
  expect pack(stock(), by_size(35), by_size(65)) == Compartment { count: 0, fruits: [] }
}

expect pack(stock(), by_color, by_color).fruits.is_empty()

expect [0, 4, 5, 124, 125, 996, 1000].map(count => share(count, 1000))
  == ["0%", "under 1%", "1%", "12%", "13%", "over 99%", "100%"]
