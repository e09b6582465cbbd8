import json
import ./cast { by_rind }

test "a link is the player's own only while they have its line, and the device" {
  sent = Sorter { name: "Pa", line: by_rind(30) }
  var book = Book { name: "Pat" }
  expect not book.is_own(sent, sent.line)
  book.note_sent(sent)
  expect book.is_own(sent, sent.line)
  expect not book.is_own(sent, by_rind(40)) and not book.is_own(sent, none)
  book.step_aside(sent.line)
  expect not book.is_own(sent, sent.line)
}

fn guest(number: Int) -> Sorter {
  Sorter { name: link.tidy_name("G{number}"), line: by_rind(50) }
}

fn with_guests(count: Int) -> Book {
  var book = Book { name: "Pat" }
  _ = book.add_all(List.filled_by(count, guest))
  book
}

fn sitting_out(book: Book) -> List<Text> {
  book.friends.filter(it => not it.is_seated).map(it => it.title()).reversed()
}

test "of friends who were saved without seats, the eleven most recent are seated, and only they" {
  line = json.encode(by_rind(50))
  saved = List.filled_by(13, i => "\{\"name\":\"G{12 - i}\",\"line\":{line},\"number\":1}")
  var book = json.try_decode<Book>("\{\"friends\":[{saved.join(",")}]}") else panic("unreadable")
  book.settle()
  expect book.is_seated and sitting_out(book) == ["G0", "G1"]
  book.remove(guest(7))
  book.set_seated(none, false)
  book.settle()
  expect sitting_out(book) == ["G0", "G1"] and book.seats_taken() == 10
}

test "when the device is passed on, the next player is seated before the last, and unseats nobody" {
  var full = with_guests(11)
  full.step_aside(by_rind(30))
  expect full.is_seated and sitting_out(full) == ["Pat"]

  var roomy = with_guests(2)
  roomy.set_seated(none, false)
  roomy.step_aside(by_rind(30))
  expect roomy.is_seated and sitting_out(roomy).is_empty()

  var all_friends = with_guests(12)
  expect all_friends.set_seated(none, false) and all_friends.set_seated(guest(11), true)
  all_friends.step_aside(by_rind(30))
  expect not all_friends.is_seated and sitting_out(all_friends) == ["Pat"]
}

// Guest 0 stands for the player.
type Who = Int where 0 <= it <= 15
type Step = arrive(Who) | forget(Who) | sit_in(Who) | sit_out(Who)

test "the seats match a plain model" (steps: List<Step>) {
  var book = Book {}, known = Set.of([0]), seated = Set.of([0])
  for step in List.filled_by(10, i => Step.arrive(Who(i + 1))) + steps {
    match step {
      :arrive(0) | :forget(0) => continue
      :arrive(who) => {
        is_new = not known.has(who)
        expect book.add_all([guest(who)]) == if is_new { 1 } else { 0 }
        if is_new and seated.size < 12 { seated.add(who) }
        known.add(who)
      }
      :forget(who) => {
        book.remove(guest(who))
        _ = (known.swap_remove(who), seated.swap_remove(who))
      }
      :sit_in(who) => {
        is_refused = known.has(who) and not seated.has(who) and seated.size == 12
        expect book.set_seated(if who == 0 { none } else { guest(who) }, true) != is_refused
        if known.has(who) and not is_refused { seated.add(who) }
      }
      :sit_out(who) => {
        expect book.set_seated(if who == 0 { none } else { guest(who) }, false)
        _ = seated.swap_remove(who)
      }
    }

    book.settle()
    expect book.is_seated == seated.has(0) and book.friends.size == known.size - 1
    for who in known.keys().filter(it => it > 0) {
      expect book.friends.any(it => it.sorter() == guest(who) and it.is_seated == seated.has(who))
    }
  }
}

fn titles_in(book: Book) -> List<Text> { book.friends.map(it => it.title()).reversed() }

test "a friend who's given a name that's taken gets a number, and nobody else does" {
  var book = with_guests(3)
  book.rename(guest(0), "G2")
  book.rename(guest(1), "G2")
  book.settle()
  expect titles_in(book) == ["G2 2", "G2 3", "G2"]

  // The name that they sent can be taken while they aren't using it.
  book.rename(guest(2), "G0")
  book.rename(guest(0), "")
  book.rename(guest(1), "")
  book.settle()
  expect titles_in(book) == ["G0 2", "G1", "G0"]
}

test "a newcomer is numbered by what the others are called now, and not by what they sent" {
  var book = with_guests(1)
  book.rename(guest(0), "G1")
  _ = book.add_all([guest(1), Sorter { name: "G0", line: by_rind(70) }])
  expect titles_in(book) == ["G1", "G1 2", "G0"]
}

test "namesakes in one paste are numbered as they come, among those who were there" {
  var book = with_guests(1)
  _ = book.add_all([
    Sorter { name: "G0 ", line: by_rind(60) },
    Sorter { name: "G0", line: by_rind(70) },
  ])
  expect titles_in(book) == ["G0", "G0  2", "G0 3"]
}

test "renaming someone who's been forgotten changes nothing" {
  var book = with_guests(2)
  book.rename(guest(2), "Kim")
  expect book == with_guests(2)
}
