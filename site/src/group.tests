import random
import ./cast { Cast, some_lines }
import ./fruit { Label, blend }
import ./line { even_weights }

fn packed(people: [Cast]) -> Compartment { pack(crate.stock(), people.map(it => it.line())) }

expect packed([:ann, :bo, :cy]).count == 10_681

test "four people's crate splits them two against two, so it has nothing on Ann's and Di's line" {
  four = packed([:ann, :bo, :cy, :di])
  expect four.count == 13_981 and four.fruits.size == 6
  expect four.fruits.all(it => it.color != 40 and (it.size > 55) != (it.shape > 45))
}

test "the crate's fruit are far from everyone's line, and from each other" {
  fruits = packed([:ann, :bo, :cy]).fruits
  for i, it in fruits {
    expect (it.color - 40).abs() >= 20
      and (it.size - 55).abs() >= 15
      and (it.shape - 45).abs() >= 15
    expect it.novelty(fruits[..i]) >= 80 * 80
  }
}

test "people who dispute none of the stock are of one mind only if they have the very same line" {
  empty = Compartment { count: 0, fruits: [] }
  expect packed([:ann, :jo]) == empty and packed([:bo, :ed]) == empty
  expect is_of_one_mind([Cast.ann.line(), Cast.jo.line()])
  expect not is_of_one_mind([Cast.bo.line(), Cast.ed.line()])
  expect not is_of_one_mind([Cast.ann.line(), Cast.jo.line(), Cast.di.line()])
}

test "a crate has all of the most even fruit if there are fewer than six, however alike they look" {
  // One line runs through the plain lemon, and the other just past the four fruit next to it.
  edge = Line { weights: even_weights, pivot: blend(3) }
  outside = Line { weights: even_weights, pivot: blend(0) }
  few = pack(crate.stock(), [edge, outside])
  expect few.count == 4 and few.fruits.size == 4 and not few.fruits.has(blend(0))
}

test "the figure and the crate match a plain count, in whatever order the lines come" {
  set_time_limit(120s)
  (seed, size) = (each(1, 2, 3), each(2, 3, 5, 12))
  var lines = some_lines(seed, size), by_camp = List.filled(7, List<Fruit>())
  for fruit in crate.stock() {
    labels = lines.map(it => it.label(fruit))
    camps = Label.all.map(label => labels.count(it => it == some(label)))
    by_camp[min(camps[0], camps[1])].push(fruit)
  }

  found = pack(crate.stock(), lines)
  evenest = by_camp[1..].last_where(it => not it.is_empty()) else []
  expect found.count == 14_641 - by_camp[0].size
  expect found.fruits.size == min(6, evenest.size)
    and Set.of(found.fruits).size == found.fruits.size
  expect found.fruits.all(it => evenest.has(it))

  var rng = random.new(seed)
  rng.shuffle(edit lines)
  expect pack(crate.stock(), lines) == found
}
