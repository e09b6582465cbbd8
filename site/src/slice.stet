// A flat slice through all possible fruit, in which two features vary and the other two are held.
import ./fruit { Feature, Fruit, Label, Level }
import ./line { Line }

pub data Slice { through: Fruit, across: Feature, up: Feature }

// Both are in levels, from 0 to 100.
pub data Point { across: F64, up: F64 }

const square: List<Point> = [
  Point { across: 0.0, up: 0.0 },
  Point { across: 100.0, up: 0.0 },
  Point { across: 100.0, up: 100.0 },
  Point { across: 0.0, up: 100.0 },
]

pub fn Slice.fruit_at(self, across: Level, up: Level) -> Fruit {
  var fruit = @through
  fruit.set(@across, across)
  fruit.set(@up, up)
  fruit
}

fn Slice.lean(self, line: Line, point: Point) -> F64 {
  F64(line.lean(@fruit_at(0, 0)))
    + F64(line.weights.weight(@across)) * point.across
    + F64(line.weights.weight(@up)) * point.up
}

// The corners of the area where one line says `first_says` and another says `second_says`.
pub fn Slice.area(
  self,
  first: Line,
  first_says: Label,
  second: Line,
  second_says: Label,
) -> List<Point> {
  @keep_side(@keep_side(square, first, first_says), second, second_says)
}

fn Slice.keep_side(self, polygon: [Point], line: Line, label: Label) -> List<Point> {
  sign = if label == :melon { 1.0 } else { -1.0 }
  var kept = List<Point>()
  for i, from in polygon {
    to = polygon[(i + 1) % polygon.size]
    is_inside = sign * @lean(line, from) > 0.0
    if is_inside { kept.push(from) }
    if is_inside != (sign * @lean(line, to) > 0.0) { kept.push(@crossing(line, from, to)) }
  }

  kept
}

// The two ends of the line, or nothing if it doesn't cross this slice.
pub fn Slice.boundary(self, line: Line) -> List<Point> {
  var ends = List<Point>()
  for i, from in square {
    to = square[(i + 1) % square.size]
    if (@lean(line, from) > 0.0) != (@lean(line, to) > 0.0) { ends.push(@crossing(line, from, to)) }
  }

  ends
}

// The line has to pass between the two points.
fn Slice.crossing(self, line: Line, from: Point, to: Point) -> Point {
  part = @lean(line, from) / (@lean(line, from) - @lean(line, to))
  Point {
    across: from.across + part * (to.across - from.across),
    up: from.up + part * (to.up - from.up),
  }
}
