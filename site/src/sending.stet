// Makes the player's link and the group's.
import browser
import ./group_code
import ./line { Line }
import ./link { Sorter }
import ./saved_book
import ./sorting

// Returns none if another tab has put the game away.
pub fn make_link() -> Text? {
  catch_up()
  address_of(link.encode(send_self(try sorting.own_line)))
}

// Returns none if another tab has put the game away, or left no group.
pub fn make_group_link() -> Text? {
  catch_up()
  if saved_book.seated.size < 2 { return none }
  var sorters = List<Sorter>()
  for person in copy saved_book.seated { sorters.push(person.who() else send_self(person.line)) }
  address_of(group_code.encode(sorters))
}

// The name and the line are saved apart, and a tab that had missed a change to either could send
// one player's line under another's name.
fn catch_up() {
  sorting.read_again()
  saved_book.read_again()
}

// The player as a link has them, which the book will know even if they change their name.
fn send_self(own: Line) -> Sorter {
  sender = Sorter { name: saved_book.name, line: own }
  saved_book.note_sent(sender)
  sender
}

fn address_of(code: Str) -> Text {
  "{window.origin}{window.location.pathname}#{link.marker}{code}"
}
