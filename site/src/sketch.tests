import ./fruit { blend }

// The width and the height of a path that's made of straight lines.
fn extent(path: Str) -> (F64, F64) {
  numbers = path
    .replace("M", " ")
    .replace("L", " ")
    .replace("Z", " ")
    .words()
    .list()
    .map(word => word.to_float() else panic("{word} isn't a number"))
  points = numbers.chunks(2)
  var right = 0.0, bottom = 0.0
  for point in points {
    (right, bottom) = (max(right, point[0].abs()), max(bottom, point[1].abs()))
  }

  (2.0 * right, 2.0 * bottom)
}

test "a lemon is small and long, and a melon is large and round" {
  expect extent(body_of(blend(0)).outline()) == (108.0, 62.4)
  expect extent(body_of(blend(100)).outline()) == (184.0, 180.4)
}

test "any fruit fits its picture, and its stripes stay on its skin" (fruit: Fruit) {
  body = body_of(fruit)
  (length, width) = extent(body.outline())
  (striped_length, striped_width) = extent(body.stripes(fruit.rind))
  expect length <= 260.0 and 2.0 * body.underside() <= 196.0
  expect striped_length <= length and striped_width <= width
}
