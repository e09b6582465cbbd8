// The book as this browser keeps it, for all of its tabs. Its rules are in book.stet.
import storage
import ./book { Book }
import ./friend { Friend }
import ./line { Line }
import ./link { Sorter }
import ./sorting

live slot = storage.slot("lemon-melon.friends", Book {})
live current = settled(@slot.value)
pub live name = @current.name
pub live friends = @current.friends
pub live has_group = @friends.size >= 2
pub live is_seated = @current.is_seated
pub live seated = sorting.own_line.map(own => @current.seated(own)) else []

fn settled(saved: Book) -> Book {
  var shown = saved
  shown.settle()
  shown
}

// The book is settled first, so that those who stay keep the names and seats that they were shown
// with.
fn change<R: Owned>(make_change: pure fn(edit Book) -> R) -> R {
  @slot.change(it => {
    it.settle()
    make_change(edit it)
  })
}

pub fn read_again() { @slot.read_again() }

pub fn is_own(sorter: Sorter) -> Bool { @current.is_own(sorter, sorting.own_line) }

pub fn note_sent(sorter: Sorter) { change(it => it.note_sent(sorter)) }

// Returns how many of them are new.
pub fn add_all(sorters: [Sorter]) -> Int { change(it => it.add_all(sorters)) }

// `who` is none for the player. Returns false if they want a seat and the seats are full.
pub fn set_seated(who: Sorter?, is_in: Bool) -> Bool { change(it => it.set_seated(who, is_in)) }

pub fn set_name(typed: Str) {
  tidy = link.tidy_name(typed)
  change(it => it.name = copy tidy)
}

pub fn rename(friend: Friend, typed: Str) { change(it => it.rename(friend.sorter(), typed)) }

// Returns them as they were last saved, or none if another tab has removed them already.
pub fn remove(friend: Friend) -> Friend? { change(it => it.remove(friend.sorter())) }

pub fn bring_back(friend: Friend) { change(it => it.bring_back(friend)) }

pub fn step_aside(own: Line) { change(it => it.step_aside(own)) }
