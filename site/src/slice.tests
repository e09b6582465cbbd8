import ./fruit { blend }
import ./line { Weights }

const mostly_size = Line {
  weights: Weights { shape: 0, size: 50, color: 25, rind: 25 },
  pivot: blend(50),
}

const only_color = Line {
  weights: Weights { shape: 0, size: 0, color: 100, rind: 0 },
  pivot: blend(50),
}

const middle = Slice { through: blend(50), across: :size, up: :color }

fn shown(points: [Point]) -> Text {
  points.map(point => "{point.across.to_fixed(0)},{point.up.to_fixed(0)}").join(" ")
}

expect shown(middle.boundary(mostly_size)) == "75,0 25,100"
expect shown(middle.area(mostly_size, :melon, mostly_size, :melon)).contains("100,0 100,100")

test "a feature that's held moves the line across the slice" {
  striped = Slice { ..middle, through: Fruit { ..blend(50), rind: 90 } }
  expect shown(striped.boundary(mostly_size)) == "55,0 5,100"
}

test "two lines disagree in the wedges between them" {
  expect shown(middle.area(mostly_size, :lemon, only_color, :melon)) == "50,50 25,100 0,100 0,50"
  expect shown(middle.area(mostly_size, :melon, only_color, :lemon)) == "75,0 100,0 100,50 50,50"
}

test "a slice that's all on the line has no side and no boundary" {
  flat = Slice { through: blend(50), across: :shape, up: :rind }
  expect flat.boundary(only_color).is_empty()
  for label in Label.all {
    expect flat.area(only_color, label, only_color, label).is_empty()
  }
}
