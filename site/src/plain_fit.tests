// A slow model of the fit, for other tests to compare with. It maximizes the same likelihood, but
// by Newton's method on all five coefficients at once. It must share no code with the real one.
import ./fruit { Fruit }
import ./game { Call }

// The shares are in percent, and `middle` is how many levels a half turned fruit is toward melon.
pub data PlainLine { shares: List<F64>, middle: F64 }

// How many levels a fruit is from the line, toward melon.
pub fn PlainLine.levels(self, fruit: Fruit) -> F64 {
  @middle + [0, 1, 2, 3].sum(i => @shares[i] * terms(fruit)[i] / 2.0)
}

// The calls have to have both labels among them.
pub fn plain_fit(calls: [Call]) -> PlainLine {
  var found = List.filled(5, 0.0)
  for _ in 0..20 {
    for i, change in solve(equations(calls, found)) { found[i] += change }
  }

  // A line that would miss the stall altogether is moved to its end.
  total = found[..4].sum(it => it.abs())
  PlainLine {
    shares: found[..4].map(it => 100.0 * it / total),
    middle: (50.0 * found[4] / total).clamp(-50.0, 50.0),
  }
}

fn terms(fruit: Fruit) -> List<F64> {
  [fruit.shape, fruit.size, fruit.color, fruit.rind, 100].map(level => F64(level) / 50.0 - 1.0)
}

// Each row has five curvatures, and then a slope.
fn equations(calls: [Call], so_far: [F64]) -> List<List<F64>> {
  var rows = List.filled(5, List.filled(6, 0.0))
  for i in 0..5 {
    rows[i][i] = 0.06
    rows[i][5] = -0.06 * so_far[i]
  }

  for call in calls {
    x = terms(call.question.fruit)
    chance = 1.0 / (1.0 + (-[0, 1, 2, 3, 4].sum(i => so_far[i] * x[i])).exp())
    for i in 0..5 {
      for j in 0..5 { rows[i][j] += chance * (1.0 - chance) * x[i] * x[j] }
      rows[i][5] += (if call.answer == :melon { 1.0 - chance } else { -chance }) * x[i]
    }
  }

  rows
}

fn solve(take rows: List<List<F64>>) -> List<F64> {
  for i in 0..5 {
    for other in 0..5 {
      if other == i { continue }
      factor = rows[other][i] / rows[i][i]
      for j in 0..6 { rows[other][j] -= factor * rows[i][j] }
    }
  }

  List.filled_by(5, i => rows[i][5] / rows[i][i])
}
