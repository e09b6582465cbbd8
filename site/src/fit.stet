// Estimates someone's line from the labels that they've given, by logistic regression. It starts
// with no opinion of what a lemon looks like, so a line that runs backward fits as well as any.
import ./fruit { Feature, Fruit, Label, blend, top_level }
import ./line { Line, Weights, even_weights, step }

const middle_level = 50

// How hard each coefficient is pulled toward 0. Without it, labels that a line separates perfectly
// would drive them up forever.
const restraint = 0.06

// The coefficients are improved until none moves by this much. That takes longest for someone who
// has hardly used one label.
const settled = 0.00001
const max_sweeps = 1000

pub data Example { fruit: Fruit, label: Label }

// A term for each feature, and then a constant one.
type Terms = [F64; 5]

pub fn fit(examples: [Example]) -> Line {
  // Someone who has given only one label is never said to give the other.
  claim every label: Label {
    if not examples.is_empty() and examples.all(example => example.label == label) {
      every fruit: Fruit {
        result.label(fruit) is none or result.label(fruit) == some(label)
      }
    }
  }

  // No fruit on the line is nearer to half turned than the final one, but for rounding.
  claim every other: Fruit {
    if result.lean(other) == 0 {
      off_half_turned(result.most_ambiguous()) <= off_half_turned(other) + 4
    }
  }

  // If everything got the same label, no feature has been seen to matter, and the line is at the
  // far end of the stall.
  if examples.all(example => example.label == :lemon) {
    return Line { weights: even_weights, pivot: blend(top_level) }
  }

  if examples.all(example => example.label == :melon) {
    return Line { weights: even_weights, pivot: blend(0) }
  }

  as_line(regress(examples))
}

// The square of a fruit's distance from the one that has 50 in every feature.
spec fn off_half_turned(fruit: Fruit) -> Int {
  (fruit.shape - 50) * (fruit.shape - 50)
    + (fruit.size - 50) * (fruit.size - 50)
    + (fruit.color - 50) * (fruit.color - 50)
    + (fruit.rind - 50) * (fruit.rind - 50)
}

fn terms(fruit: Fruit) -> Terms {
  [centered(fruit.shape), centered(fruit.size), centered(fruit.color), centered(fruit.rind), 1.0]
}

fn centered(level: Int) -> F64 { F64(level - middle_level) / F64(middle_level) }

// Finds the coefficients that make the labels likeliest, by improving one at a time. Each step is
// sized for the most that the likelihood can curve, so it never overshoots.
fn regress(examples: [Example]) -> Terms {
  rows = examples.map(example => terms(example.fruit))
  var coefficients: Terms = [0.0; 5]
  var log_odds = List.filled(rows.size, 0.0)
  for _ in 0..max_sweeps {
    var is_settled = true
    for term in 0..coefficients.size {
      var slope = -restraint * coefficients[term], curvature = restraint
      for i, row in rows {
        slope += surprise(examples[i].label, log_odds[i]) * row[term]
        curvature += row[term] * row[term] / 4.0
      }

      change = slope / curvature
      coefficients[term] += change
      for i, row in rows { log_odds[i] += change * row[term] }
      if change.abs() >= settled { is_settled = false }
    }

    if is_settled { break }
  }

  coefficients
}

// How much more melon a label was than these odds expected, from -1 to 1.
fn surprise(label: Label, log_odds: F64) -> F64 {
  (if label == :melon { 1.0 } else { 0.0 }) - 1.0 / (1.0 + (-log_odds).exp())
}

// Of all the fruit at even odds, the pivot is the one that's nearest to half turned in every way.
fn as_line(coefficients: Terms) -> Line {
  total = coefficients[..4].sum(coefficient => coefficient.abs())
  if total < 0.001 {
    return Line { weights: even_weights, pivot: blend(middle_level) }
  }

  weights = as_percentages(coefficients[..4].map(coefficient => coefficient / total))
  reach = middle_level * step
  offset = (-coefficients[4] / total * F64(reach)).round().to_int_clamped(-reach, reach)
  middle = blend(middle_level)
  Line { weights, pivot: weights.slide(middle, weights.score(middle) + offset) }
}

// Rounding the running total, and not each share, makes the percentages add up to exactly 100.
fn as_percentages(shares: [F64]) -> Weights {
  first = running_total(shares[..1], 0)
  second = running_total(shares[..2], first)
  third = running_total(shares[..3], second)
  Weights {
    shape: signed(first, shares[0]),
    size: signed(second - first, shares[1]),
    color: signed(third - second, shares[2]),
    rind: signed(100 - third, shares[3]),
  }
}

fn running_total(shares: [F64], least: Int) -> Int {
  shares.sum(share => share.abs() * 100.0).round().to_int_clamped(least, 100)
}

fn signed(percent: Int, share: F64) -> Int {
  if share < 0.0 { -percent } else { percent }
}
