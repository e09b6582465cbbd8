import random
import ./book { Book }
import ./cast { some_lines }
import ./friend { Friend }
import ./link { Name }

const gaps: List<Text> = [" ", "  ", "\u{a0}", "\t", "\n", "\u{2003} ", "\u{3000}", "\u{2800}"]

const hidden: List<Text> = [
  "\u{200b}",
  "\u{200d}",
  "\u{200e}",
  "\u{ad}",
  "\u{feff}",
  "\u{fe0f}",
  "\u{3164}",
  "\u{1}",
  "\u{fffc}",
]

const reserved: List<Text> = [
  "You", "you", "yOU", "Everyone", "The painter", "The porter", "The juggler",
]

// No two of these look alike.
const plain_names: List<Text> = reserved
  + ["", "Somebody", "Ann Lee", "AnnLee", "Ann Lee 2", "ann lee", "Zoë", "Zoe", "Zoë 2", "2"]
  + ["You 2", "Young", "everyone", "The Painter"]

fn one_of(texts: [Text], edit rng: random.Rng) -> Text { texts[rng.below(texts.size)] }

// Another way to write a plain name, which looks the same.
fn disguised(plain: Str, edit rng: random.Rng) -> Name {
  var name = if rng.chance(0.2) { one_of(gaps, edit rng) } else { "" }
  for char in plain.chars {
    name.add(match char {
      ' ' => one_of(gaps, edit rng)
      'ë' => ["ë", "e\u{308}", "e\u{200b}\u{308}"][rng.below(3)]
      else => "{char}"
    })

    if rng.chance(0.15) { name.add(one_of(hidden, edit rng)) }
  }

  if rng.chance(0.3) { name.add(one_of(gaps + hidden, edit rng)) }
  Name(name)
}

fn undisguised(title: Str) -> Text {
  var plain: Text = title
  for mark in hidden { plain = plain.replace(mark, "") }
  for gap in gaps { plain = plain.replace(gap, " ") }
  plain.replace("e\u{308}", "ë").words().list().join(" ")
}

type Which = Int where 0 <= it < plain_names.size

test "two names are the same just when they're disguises of one" (a: Which, b: Which, seed: u32) {
  var rng = random.new(seed)
  (one, other) = (disguised(plain_names[a], edit rng), disguised(plain_names[b], edit rng))
  expect (as_seen(one) == as_seen(other)) == (a == b)
}

// The plain model of numbering, for names that aren't in disguise.
fn first_free(plain: Str, taken: [Text]) -> Text {
  name = if plain.is_empty() { "Somebody" } else { plain }
  var title: Text = name, number = 1
  while taken.has(title) or reserved.has(title) {
    number += 1
    title = "{name} {number}"
  }

  title
}

fn shown(book: Book) -> List<Text> { book.friends.map(it => undisguised(it.title())) }

test "friends are numbered as their plain names would be, however they come" (seed: u32) {
  var rng = random.new(seed), book = Book {}, titles = List<Text>(), sent = List<Text>()
  for line in Set.of(some_lines(seed, 16)) {
    plain = one_of(plain_names, edit rng)
    name = disguised(plain, edit rng)
    way = if titles.is_empty() { 0 } else { rng.below(3) }
    if way == 2 {
      at = rng.below(titles.size)
      if name == book.friends[at].title() { continue }
      book.rename(book.friends[at].sorter(), name)
      _ = titles.remove(at)
      titles.insert(at, first_free(if plain.is_empty() { sent[at] } else { plain }, titles))
    } else {
      // One who's put straight in the list is as if saved with no number.
      if way == 0 {
        book.add(Friend { name, line })
      } else {
        book.friends.insert(0, Friend { name, line })
      }

      titles.insert(0, first_free(plain, titles))
      sent.insert(0, plain)
    }

    book.settle()
    expect shown(book) == titles
  }
}
