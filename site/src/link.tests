const zoe = Sorter {
  name: "Zoë 🍋",
  line: Line {
    weights: Weights { shape: 10, size: -20, color: 65, rind: 5 },
    pivot: Fruit { shape: 0, size: 45, color: 100, rind: 50 },
  },
}

// Links that people have already sent depend on this exact code.
expect encode(zoe) == "blClaQAtZDIJWm_DqyDwn42L"

test "a link is found among other words" {
  expect find_in("Try this (https://example.com/fruit/#line={encode(zoe)}). Bye!").sorters == [zoe]
  expect find_in("https://example.com/fruit/").sorters.is_empty()
}

test "a link that's cut short anywhere is refused" (drawn: Sorter) {
  for code in [encode(zoe), encode(drawn)] {
    for size in 0..code.size { expect decode(code.first_bytes(size)) is none }
  }
}

test "anyone's link is found among other words" (sorter: Sorter) {
  expect find_in("See https://example.com/#line={encode(sorter)}, and reply").sorters == [sorter]
}

// Each of these codes ends in a character that could also be stuck to it.
expect encode(Sorter { ..zoe, name: "Jo?" }).ends_with("_")
expect encode(Sorter { ..zoe, name: "Jo>" }).ends_with("-")

test "a whole link is found with any mark stuck to its end, whatever comes after that" (
  drawn: Sorter,
  more: Text,
) {
  namesakes = ["", "J", "Jo", "Jo?", "Jo>", "???", ">>>>>>", "?".repeat(72)].map(name => Sorter {
    ..drawn,
    name: tidy_name(name),
  })

  for sorter in [drawn, zoe] + namesakes {
    for mark in ["_", "-", " ", ".", "*", "=", "%", "&", "\n", "…"] {
      for tail in ["", "_", "-", "see you", "_".repeat(200), "line=", encode(zoe), more] {
        expect find_in("_https://example.com/#line={encode(sorter)}{mark}{tail}").sorters
          == [sorter]
      }
    }
  }
}

// The marks can make up the rest of a name, and then they've made someone's whole link.
test "a link that's cut short never gives another line, whatever marks are stuck to it" (
  drawn: Sorter,
) {
  for sorter in [drawn, zoe] {
    code = encode(sorter)
    for size in 0..code.size {
      for tail in ["_", "-", "__", "-_", "--see you", "_".repeat(200), "-".repeat(200)] {
        text = "#line={code.first_bytes(size)}{tail}"
        for found in find_in(text).sorters {
          expect found.line == sorter.line and text.starts_with("#line={encode(found)}")
        }
      }
    }
  }
}

test "a link that's cut short isn't made whole by a word that runs on from it" {
  expect find_in("#line=ZGTIZDIyKDIDQW5and").sorters.is_empty()
}

type Clutter = word | marker_alone | in_a_word | in_a_query | cut_short

table Clutter.text(self) -> Text {
  :word         => "Hello! "
  :marker_alone => "#line="
  :in_a_word    => "online=yes "
  :in_a_query   => "https://example.com/?inline=1&"
  :cut_short    => "https://example.com/#line={encode(zoe).first_bytes(15)}… "
}

test "a whole link is found whatever looks like one before or after it" (
  sorter: Sorter,
  before: List<Clutter>,
  after: List<Clutter>,
) {
  (head, tail) = (before.map(it => it.text()).join(""), after.map(it => it.text()).join(""))
  cut_count = (before + after).count(it => it is :marker_alone | :cut_short)
  expect find_in("{head}#line={encode(sorter)} {tail}") == Found { sorters: [sorter], cut_count }
}

test "a code that has been tampered with is refused, or is some other valid line" (
  at: u8,
  byte: u8,
) {
  var bytes = to_bytes(zoe)
  bytes[Int(at) % bytes.size] = byte
  if from_bytes(bytes) is some(sorter) { expect to_bytes(sorter) == bytes }
}

expect tidy_name("  Ada ") == "Ada"
expect tidy_name("é".repeat(50)) == "é".repeat(36)

test "a link is found after a word that ends as its marker does" {
  expect find_in("deadline=Friday https://example.com/#line={encode(zoe)}").sorters == [zoe]
}

test "every link in a text is found, in order, and each person once" (drawn: List<Sorter>) {
  sent = drawn + [zoe] + drawn.reversed()
  text = sent.map(sorter => "_https://example.com/#line={encode(sorter)}_").join("")
  var expected = List<Sorter>()
  for sorter in sent {
    if not expected.has(sorter) { expected.push(sorter) }
  }

  expect find_in(text) == Found { sorters: expected, cut_count: 0 }
}

const jo = Sorter { ..zoe, name: "Jo?" }

// Links that people have already sent depend on this exact code too.
expect group_code.encode([zoe, jo]) == "zbblClaQAtZDIJWm_DqyDwn42L-blClaQAtZDIDSm8_-z"

type Few = List<Sorter> where it.size <= 11

test "a group's link is like each of their links, with any mark after it" (few: Few, more: Text) {
  sent = few + [jo]
  each_of_theirs = sent.map(sorter => "#line={encode(sorter)}").join(" ")
  for tail in ["", "_", "-", "-z", "--see you", ". {more}", "=", "-{encode(zoe)}-z"] {
    found = find_in("_https://example.com/#line={group_code.encode(sent)}{tail}")
    expect found == find_in("{each_of_theirs}{tail}") and found.sorters.has(jo)
  }

  for tail in ["a", "Z", "0"] {
    expect find_in("#line={group_code.encode(sent)}{tail}") == Found { sorters: [], cut_count: 1 }
  }
}

test "a group's link that's cut short gives nobody, whatever marks are stuck to it" (
  drawn: Sorter,
) {
  code = group_code.encode([zoe, drawn, jo])
  for size in 0..code.size {
    for tail in ["", "_", "-", "__", "-_", "--see you", "_".repeat(200), "-".repeat(200)] {
      expect find_in("#line={code.first_bytes(size)}{tail}") == Found { sorters: [], cut_count: 1 }
    }
  }
}

test "a group's link that's cut between two people isn't made whole by the mark that ends one" {
  expect find_in("#line=zc{encode(zoe)}-{encode(jo)}-z").sorters.is_empty()
}
