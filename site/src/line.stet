// Someone's dividing line between lemons and melons. It's all in whole numbers, so the side that a
// fruit is on never depends on rounding, and is the same on a friend's device.
import json { Json }
import ./fruit { Feature, Fruit, Label, Level, blend, top_level }

// Moving all four features one level the same way across a line changes a fruit's lean by this
// much.
pub const step = 100

// A feature's share of the decision, in percent. It's negative for someone to whom more of the
// feature means lemon.
pub type Weight = Int where -100 <= it <= 100

pub data Weights { shape: Weight, size: Weight, color: Weight, rind: Weight }
  where shape.abs() + size.abs() + color.abs() + rind.abs() == 100

pub Weights is Json

pub const even_weights = Weights { shape: 25, size: 25, color: 25, rind: 25 }

pub fn Weights.weight(self, feature: Feature) -> Weight {
  match feature {
    :shape => @shape
    :size => @size
    :color => @color
    :rind => @rind
  }
}

pub fn Weights.score(self, fruit: Fruit) -> Int {
  @shape * fruit.shape + @size * fruit.size + @color * fruit.color + @rind * fruit.rind
}

// Changes a fruit as little as it can to give it this score, to within a step. If no fruit scores
// that much or that little, it stops at one that comes closest.
pub fn Weights.slide(self, from: Fruit, score: Int) -> Fruit {
  claim every other: Fruit { is_about_as_near(self, from, result, other) }

  // This is far enough to take even a feature whose weight is 1 from one end to the other.
  var low = -top_level * step, high = top_level * step
  while low < high {
    middle = (low + high).floor_div(2)
    if @score(@pushed(from, middle)) < score { low = middle + 1 } else { high = middle }
  }

  @pushed(from, low)
}

// Whether `found` is as near to `from` as another fruit with its score, but for rounding each of
// the four features to a whole level.
spec fn is_about_as_near(weights: Weights, from: Fruit, found: Fruit, other: Fruit) -> Bool {
  if weights.score(other) == weights.score(found) {
    found.difference(from) <= other.difference(from) + 4
  }
}

// Pushes a fruit straight toward melon, or toward lemon if the force is negative.
fn Weights.pushed(self, from: Fruit, force: Int) -> Fruit {
  claim every other: Fruit { is_about_as_near(self, from, result, other) }

  var moved = from
  for feature in Feature.all {
    level = from.level(feature) + force * @weight(feature) / step
    moved.set(feature, level.clamp(0, top_level))
  }

  prove every other: Fruit { is_about_as_near(self, from, moved, other) } by {
    rounding_costs_at_most_1(from.shape, @shape * force, moved.shape, other.shape)
    rounding_costs_at_most_1(from.size, @size * force, moved.size, other.size)
    rounding_costs_at_most_1(from.color, @color * force, moved.color, other.color)
    rounding_costs_at_most_1(from.rind, @rind * force, moved.rind, other.rind)
  }

  moved
}

// When this is added up over the features of two fruit with one score, the terms in `push` cancel,
// and what's left compares their distances.
proof fn rounding_costs_at_most_1(from: Level, push: Int, found: Level, other: Level) {
  require found == max(0, min(100, from + push / 100))
  claim 100 * (found - from) * (found - from) + 2 * push * (other - found)
    <= 100 * (other - from) * (other - from) + 100

  // What's left of the push is less than a level, unless the feature has reached an end.
  spec left = push - 100 * (found - from)
  spec further = other - found
  prove left * further <= 100 * max(further, -further)
}

// A line is given by its tilt and by one fruit that's exactly on it. So every line has such a
// fruit.
pub data Line { weights: Weights, pivot: Fruit }
pub Line is Json

// This is positive on the melon side and negative on the lemon side.
pub fn Line.lean(self, fruit: Fruit) -> Int {
  // Other claims measure by this function, so its own claim calls nothing that it calls.
  claim result
    == @weights.shape * (fruit.shape - @pivot.shape)
      + @weights.size * (fruit.size - @pivot.size)
      + @weights.color * (fruit.color - @pivot.color)
      + @weights.rind * (fruit.rind - @pivot.rind)

  @weights.score(fruit) - @weights.score(@pivot)
}

pub fn Line.distance(self, fruit: Fruit) -> Int {
  claim result == max(@lean(fruit), -@lean(fruit))

  @lean(fruit).abs()
}

// This is what "within 12 of the line" means: a lean of 1,200 is what 12 levels in each of the four
// features add up to, on any line.
pub proof fn a_level_is_100_of_lean(line: Line, from: Fruit, to: Fruit, levels: Level) {
  require is_toward_melon(line.weights.shape, to.shape - from.shape, levels)
  require is_toward_melon(line.weights.size, to.size - from.size, levels)
  require is_toward_melon(line.weights.color, to.color - from.color, levels)
  require is_toward_melon(line.weights.rind, to.rind - from.rind, levels)
  claim line.lean(to) - line.lean(from) == 100 * levels and step == 100
}

spec fn is_toward_melon(weight: Int, change: Int, levels: Int) -> Bool {
  change == if weight < 0 { -levels } else { levels }
}

// What the line's owner would call a fruit, or none if it's right on the line.
pub fn Line.label(self, fruit: Fruit) -> Label? {
  claim (result == some(Label.melon)) == (@lean(fruit) > 0)
  claim (result == some(Label.lemon)) == (@lean(fruit) < 0)

  lean = @lean(fruit)
  if lean > 0 { :melon } else if lean < 0 { :lemon } else { none }
}

pub fn Line.most_ambiguous(self) -> Fruit {
  claim @label(result) is none
  claim every other: Fruit { @distance(result) <= @distance(other) }

  @pivot
}

// The one label that a line gives, if it runs along the very end of the stall.
pub fn Line.only_label(self) -> Label? {
  claim if result is some(label) {
    every fruit: Fruit { @label(fruit) is none or @label(fruit) == some(label) }
  } else {
    (any fruit: Fruit { @lean(fruit) < 0 }) and (any fruit: Fruit { @lean(fruit) > 0 })
  }

  if @lean(@weights.furthest(:melon)) <= 0 { return :lemon }
  if @lean(@weights.furthest(:lemon)) >= 0 { return :melon }
  none
}

// A fruit that leans as far toward a label as any can.
fn Weights.furthest(self, toward: Label) -> Fruit {
  var fruit = blend(0)
  for feature in Feature.all {
    if (@weight(feature) > 0) == (toward == :melon) { fruit.set(feature, top_level) }
  }

  fruit
}
