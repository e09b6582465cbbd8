const zoe = Sorter {
  name: "Zoë 🍋",
  line: Line {
    weights: Weights { shape: 10, size: -20, color: 65, rind: 5 },
    pivot: Fruit { shape: 0, size: 45, color: 100, rind: 50 },
  },
}

// Links that people have already sent depend on this exact code.
expect encode(zoe) == "blClaQAtZDIJWm_DqyDwn42L"

test "a link is found among other words" {
  expect find_in("Try this (https://example.com/fruit/#line={encode(zoe)}). Bye!") == some(zoe)
  expect find_in("https://example.com/fruit/") is none
}

test "a link that's cut short anywhere is refused" (drawn: Sorter) {
  for code in [encode(zoe), encode(drawn)] {
    for size in 0..code.size { expect decode(code.first_bytes(size)) is none }
  }
}

test "anyone's link is found among other words" (sorter: Sorter) {
  expect find_in("See https://example.com/#line={encode(sorter)}, and reply") == some(sorter)
}

type Clutter = word | marker_alone | in_a_word | in_a_query | cut_short

table Clutter.text(self) -> Text {
  :word         => "Hello! "
  :marker_alone => "#line="
  :in_a_word    => "online=yes "
  :in_a_query   => "https://example.com/?inline=1&"
  :cut_short    => "https://example.com/#line={encode(zoe).first_bytes(15)}… "
}

test "a whole link is found whatever looks like one before or after it" (
  sorter: Sorter,
  before: List<Clutter>,
  after: List<Clutter>,
) {
  (head, tail) = (before.map(it => it.text()).join(""), after.map(it => it.text()).join(""))
  expect find_in("{head}#line={encode(sorter)} {tail}") == some(sorter)
}

test "a code that has been tampered with is refused, or is some other valid line" (
  at: u8,
  byte: u8,
) {
  var bytes = to_bytes(zoe)
  bytes[Int(at) % bytes.size] = byte
  if from_bytes(bytes) is some(sorter) { expect to_bytes(sorter) == bytes }
}

expect tidy_name("  Ada ") == "Ada"
expect tidy_name("é".repeat(50)) == "é".repeat(36)

test "a link is found after a word that ends as its marker does" {
  expect find_in("deadline=Friday https://example.com/#line={encode(zoe)}") == some(zoe)
}
