import ./cast { Cast, some_lines }
import ./crate

fn pairs_of(people: [Cast]) -> List<Pair> { count_all(crate.stock(), people.map(it => it.line())) }

test "of four people, two pairs tie for closest, and one is furthest" {
  expect extremes(pairs_of([:ann, :bo, :cy, :di])) == Extremes {
    closest: [Pair { first: 0, second: 2, count: 6534 }, Pair { first: 1, second: 3, count: 6534 }],
    furthest: [Pair { first: 0, second: 3, count: 13_310 }],
  }
}

test "no pair is closest or furthest if they all tie" {
  expect extremes([]) is none and extremes(pairs_of([:ann, :bo])) is none
  expect extremes(pairs_of([:bo, :ed, :bo])) is none
}

test "pairs whose shares round alike are still told apart" {
  (near, far) =
    (Pair { first: 0, second: 1, count: 6534 }, Pair { first: 0, second: 2, count: 6535 })
  expect extremes([far, near, far]) == Extremes { closest: [near], furthest: [far, far] }
}

test "each pair is listed once, with the count of their own crate" {
  (stock, lines) = (crate.stock(), some_lines(4, 6))
  pairs = count_all(stock, lines)
  expect pairs.size == 15 and Set.of(pairs.map(it => (it.first, it.second))).size == 15
  for pair in pairs {
    (a, b) = (lines[pair.first], lines[pair.second])
    expect pair.first < pair.second
    expect pair.count == crate.pack(stock, a, b).count + crate.pack(stock, b, a).count
  }
}
