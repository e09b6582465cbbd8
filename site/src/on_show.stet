// What's on show in the last screen: which tab, and which friend, regular, group or pair.
import ./friend { Friend }
import ./link { Sorter }
import ./news
import ./person { Duo, Person }
import ./regulars { regulars }
import ./saved_book

pub var is_comparing = false

pub fn set_comparing(is_on: Bool) {
  @is_comparing = is_on
  news.clear()
}

// A friend's link may have a regular's very name and line, so those don't say which was chosen.
pub type Choice = latest | one(Sorter) | regular(Sorter) | everyone | pair(Sorter?, Sorter?)
var chosen = Choice.latest

// This is for when the page turns to something by itself, and so any news stays.
pub fn turn_to(choice: Choice) { @chosen = choice }

// This is for when the player opens something, and so has moved on from the news.
pub fn choose(choice: Choice) {
  turn_to(choice)
  news.clear()
}

pub fn choose_rival(friend: Friend) {
  choose(if regulars.has(friend) { :regular(friend.sorter()) } else { :one(friend.sorter()) })
}

// Whoever was chosen, unless they've been forgotten since, perhaps in another tab.
pub live rival = saved_book.friends.first_where(it => @chosen == :one(it.sorter()))
  else regulars.first_where(it => @chosen == :regular(it.sorter()))
  else saved_book.friends.first()
  else regulars[0]

pub live is_group_chosen = saved_book.has_group and @chosen is :everyone | :pair(_, _)

// The pair in the group that's open, for as long as both are seated.
pub live open_pair = find_pair(@chosen, saved_book.seated)

fn find_pair(choice: Choice, people: [Person]) -> Duo? {
  :pair(first, second) = choice else return none
  Duo {
    first: try people.first_where(person => person.who() == first),
    second: try people.first_where(person => person.who() == second),
  }
}
