// Finds the fruit that a group would label differently. No majority is the standard. It's given
// lines and no names, and the order of the lines makes no difference.
import ./crate { Compartment, are_different }
import ./fruit { Fruit }
import ./line { Line, step }

const crate_size = 6

// All that matters about how a group takes one fruit.
data Split { fruit: Fruit, smaller_camp: Int, doubt: Int }

fn split(fruit: Fruit, lines: [Line]) -> Split {
  claim result.fruit == fruit and result.smaller_camp == smaller_camp(fruit, lines)
  claim (result.smaller_camp > 0) == is_disputed(fruit, lines)

  lemons = lines.count(line => line.lean(fruit) < 0)
  melons = lines.count(line => line.lean(fruit) > 0)
  Split { fruit, smaller_camp: min(lemons, melons), doubt: lines.sum(line => doubt(line, fruit)) }
}

// This climbs steeply near the line, so that one person's shrug outweighs another's certainty.
fn doubt(line: Line, fruit: Fruit) -> Int { 1_000_000 / (step + line.distance(fruit)) }

// How many fruit are in dispute, and some of those that divide the group most evenly.
pub fn pack(stock: [Fruit], lines: [Line]) -> Compartment {
  claim result.count == stock.count(fruit => is_disputed(fruit, lines))
  claim every fruit in result.fruits { stock.has(fruit) and is_disputed(fruit, lines) }
  claim every fruit in result.fruits {
    every other in stock { smaller_camp(other, lines) <= smaller_camp(fruit, lines) }
  }

  // There are six, unless every fruit that could be in the crate already is.
  claim result.fruits.size <= 6 and are_different(result.fruits)
  claim result.fruits.size == 6 or every fruit in stock {
    result.fruits.has(fruit)
      or not is_disputed(fruit, lines)
      or (any other in stock { smaller_camp(other, lines) > smaller_camp(fruit, lines) })
  }

  pack_splits(stock.map(fruit => split(fruit, lines)))
}

spec fn is_disputed(fruit: Fruit, lines: [Line]) -> Bool {
  lines.any(line => line.lean(fruit) < 0) and lines.any(line => line.lean(fruit) > 0)
}

spec fn smaller_camp(fruit: Fruit, lines: [Line]) -> Int {
  min(lines.count(line => line.lean(fruit) < 0), lines.count(line => line.lean(fruit) > 0))
}

pub proof fn the_order_of_the_lines_makes_no_difference(stock: [Fruit], a: [Line], b: [Line]) {
  require is_permutation(a, b)
  claim pack(stock, a) == pack(stock, b)

  prove every fruit in stock { split(fruit, a) == split(fruit, b) }
  prove stock.map(fruit => split(fruit, a)) == stock.map(fruit => split(fruit, b))
}

fn pack_splits(splits: [Split]) -> Compartment {
  claim result.count == splits.count(it => it.smaller_camp > 0)
  claim every fruit in result.fruits {
    any it in splits { it.fruit == fruit and is_evenest(it, splits) }
  }

  claim result.fruits.size <= 6 and are_different(result.fruits)
  claim result.fruits.size == 6 or every it in splits {
    if is_evenest(it, splits) { result.fruits.has(it.fruit) }
  }

  disputed = splits.filter(it => it.smaller_camp > 0)
  evenest = disputed.max_by(it => it.smaller_camp) else return Compartment { count: 0, fruits: [] }
  even = disputed.filter(it => it.smaller_camp == evenest.smaller_camp)
  Compartment { count: disputed.size, fruits: pick(even) }
}

spec fn is_evenest(it: Split, splits: [Split]) -> Bool {
  it.smaller_camp > 0 and (every other in splits { other.smaller_camp <= it.smaller_camp })
}

// Starts with the fruit that people are surest of. Each of the rest is as unlike those before it as
// it can be, and comes from the surest quarter for as long as that lasts.
fn pick(candidates: [Split]) -> List<Fruit> {
  claim every fruit in result { candidates.any(it => it.fruit == fruit) }
  claim result.size <= 6 and are_different(result)
  claim result.size == 6 or every it in candidates { result.has(it.fruit) }

  most_doubt = candidates.map(it => it.doubt).sorted().get(candidates.size / 4) else return []
  var picked = List<Fruit>()
  while picked.size < crate_size {
    left = candidates.filter(it => not picked.has(it.fruit))
    next =
      left.max_by(it => (it.doubt <= most_doubt, it.fruit.novelty(picked), -it.doubt)) else break
    picked.push(next.fruit)
  }

  picked
}

// Two lines that agree on the whole stock can still part over a fruit that isn't in it.
pub fn is_of_one_mind(lines: [Line]) -> Bool {
  claim result == every a in lines {
    every b in lines { a == b }
  }

  lines.all(line => line == lines[0])
}
