// How much each two in a group would dispute.
import ./fruit { Fruit }
import ./line { Line }

// The two are given by their places among the lines.
pub data Pair { first: Size, second: Size, count: Int }

// Each line is asked about each fruit once, and not once for each pair that it's in.
data Leans { line: Line, by_fruit: List<Int> }

spec fn Leans.are_for(self, stock: [Fruit]) -> Bool {
  @by_fruit.size == stock.size and (every i, fruit in stock { @by_fruit[i] == @line.lean(fruit) })
}

pub fn count_all(stock: [Fruit], lines: [Line]) -> List<Pair> {
  claim every pair in result { is_exact(pair, stock, lines) }
  claim every a in 0..lines.size {
    every b in a + 1..lines.size { lists(result, a, b) }
  }

  leans = lines.map(line => Leans { line, by_fruit: stock.map(fruit => line.lean(fruit)) })
  var pairs = List<Pair>()
  for first in 0..lines.size {
    for second in first + 1..lines.size {
      invariant every pair in pairs { is_exact(pair, stock, lines) }
      invariant every a in 0..first {
        every b in a + 1..lines.size { lists(pairs, a, b) }
      }

      count = count_opposite(stock, leans[first], leans[second])
      pairs.push(Pair { first, second, count })
    }
  }

  pairs
}

spec fn lists(pairs: [Pair], first: Int, second: Int) -> Bool {
  pairs.any(pair => pair.first == first and pair.second == second)
}

spec fn is_exact(pair: Pair, stock: [Fruit], lines: [Line]) -> Bool {
  pair.first < pair.second < lines.size
    and pair.count == count_both_ways(stock, lines[pair.first], lines[pair.second])
}

// This is what `crate.pack` claims of the two sides of a pair's own crate.
spec fn count_both_ways(stock: [Fruit], a: Line, b: Line) -> Int {
  stock.count(fruit => a.lean(fruit) < 0 and b.lean(fruit) > 0)
    + stock.count(fruit => b.lean(fruit) < 0 and a.lean(fruit) > 0)
}

fn count_opposite(stock: [Fruit], a: Leans, b: Leans) -> Int {
  proved require a.are_for(stock) and b.are_for(stock)
  claim result == count_both_ways(stock, a.line, b.line)

  var count = 0
  for i in 0..stock.size {
    invariant count == count_both_ways(stock[..i], a.line, b.line)

    (x, y) = (a.by_fruit[i], b.by_fruit[i])
    if (x < 0 and y > 0) or (x > 0 and y < 0) { count += 1 }
  }

  count
}

pub data Extremes { closest: List<Pair>, furthest: List<Pair> }

// There are none if every pair ties.
pub fn extremes(pairs: [Pair]) -> Extremes? {
  claim (result is none) == every a in pairs {
    every b in pairs { a.count == b.count }
  }

  claim if result is some(found) {
    found.closest == pairs.filter(pair => pairs.all(other => pair.count <= other.count))
      and found.furthest == pairs.filter(pair => pairs.all(other => pair.count >= other.count))
  }

  least = (try pairs.min_by(pair => pair.count)).count
  most = (try pairs.max_by(pair => pair.count)).count
  if least == most { return none }
  Extremes {
    closest: pairs.filter(pair => pair.count == least),
    furthest: pairs.filter(pair => pair.count == most),
  }
}
