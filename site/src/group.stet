// Finds the fruit that a group would label differently. No majority is the standard. It's given
// lines and no names, and the order of the lines makes no difference.
import ./crate { Compartment }
import ./fruit { Fruit }
import ./line { Line, step }

const crate_size = 6

// All that matters about how a group takes one fruit.
data Split { fruit: Fruit, smaller_camp: Int, doubt: Int }

fn split(fruit: Fruit, lines: [Line]) -> Split {
  lemons = lines.count(line => line.lean(fruit) < 0)
  melons = lines.count(line => line.lean(fruit) > 0)
  Split { fruit, smaller_camp: min(lemons, melons), doubt: lines.sum(line => doubt(line, fruit)) }
}

// This climbs steeply near the line, so that one person's shrug outweighs another's certainty.
fn doubt(line: Line, fruit: Fruit) -> Int { 1_000_000 / (step + line.distance(fruit)) }

// How many fruit are in dispute, and some of those that divide the group most evenly.
pub fn pack(stock: [Fruit], lines: [Line]) -> Compartment {
  pack_splits(stock.map(fruit => split(fruit, lines)))
}

fn pack_splits(splits: [Split]) -> Compartment {
  disputed = splits.filter(it => it.smaller_camp > 0)
  evenest = disputed.max_by(it => it.smaller_camp) else return Compartment { count: 0, fruits: [] }
  even = disputed.filter(it => it.smaller_camp == evenest.smaller_camp)
  Compartment { count: disputed.size, fruits: pick(even) }
}

// Starts with the fruit that people are surest of. Each of the rest is as unlike those before it as
// it can be, and comes from the surest quarter for as long as that lasts.
fn pick(candidates: [Split]) -> List<Fruit> {
  most_doubt = candidates.map(it => it.doubt).sorted().get(candidates.size / 4) else return []
  var picked = List<Fruit>()
  while picked.size < crate_size {
    left = candidates.filter(it => not picked.has(it.fruit))
    next =
      left.max_by(it => (it.doubt <= most_doubt, it.fruit.novelty(picked), -it.doubt)) else break
    picked.push(next.fruit)
  }

  picked
}

// Two lines that agree on the whole stock can still part over a fruit that isn't in it.
pub fn is_of_one_mind(lines: [Line]) -> Bool { lines.all(line => line == lines[0]) }
