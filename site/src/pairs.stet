// How much each two in a group would dispute.
import ./fruit { Fruit }
import ./line { Line }

// The two are given by their places among the lines.
pub data Pair { first: Size, second: Size, count: Int }

pub fn count_all(stock: [Fruit], lines: [Line]) -> List<Pair> {
  // Each line is asked about each fruit once, and not once for each pair that it's in.
  leans = lines.map(line => stock.map(fruit => line.lean(fruit)))
  var pairs = List<Pair>()
  for first in 0..lines.size {
    for second in first + 1..lines.size {
      pairs.push(Pair { first, second, count: count_opposite(leans[first], leans[second]) })
    }
  }

  pairs
}

fn count_opposite(a: [Int], b: [Int]) -> Int {
  var count = 0
  for i in 0..a.size {
    if (a[i] < 0 and b[i] > 0) or (a[i] > 0 and b[i] < 0) { count += 1 }
  }

  count
}

pub data Extremes { closest: List<Pair>, furthest: List<Pair> }

// There are none if every pair ties.
pub fn extremes(pairs: [Pair]) -> Extremes? {
  least = (try pairs.min_by(pair => pair.count)).count
  most = (try pairs.max_by(pair => pair.count)).count
  if least == most { return none }
  Extremes {
    closest: pairs.filter(pair => pair.count == least),
    furthest: pairs.filter(pair => pair.count == most),
  }
}
