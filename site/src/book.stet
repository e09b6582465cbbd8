// What's kept about the player and their friends.
import json { Json }
import ./friend { Friend, numbered, told_apart }
import ./line { Line }
import ./link { Name, Sorter }

pub data Book {
  name: Name = "",

  // The friend who was heard from last is first.
  friends: List<Friend> = [],

  // The player, as they've appeared in the links that they've copied.
  sent: List<Sorter> = [],
}

pub Book is Json

// A book that was saved without numbers gets them here.
pub fn Book.settle(edit self) { @friends = told_apart(@friends) }

// Someone who's in the book already keeps their number.
pub fn Book.add(edit self, friend: Friend) {
  if @remove(friend.sorter()) is some(known) {
    @friends.insert(0, known)
    return
  }

  @friends.insert(0, numbered(friend, Set.of(@friends.map(other => other.title()))))
}

// Returns how many of them are new.
pub fn Book.add_all(edit self, sorters: [Sorter]) -> Int {
  before = @friends.size
  for sorter in sorters { @add(Friend { name: sorter.name, line: sorter.line }) }
  @friends.size - before
}

pub fn Book.remove(edit self, sorter: Sorter) -> ignorable Friend? {
  @friends.remove(try @friends.find_where(friend => friend.sorter() == sorter))
}

// A link doesn't say whose it is, and someone else may have the player's very line.
pub fn Book.is_own(self, sorter: Sorter, own: Line?) -> Bool {
  own == some(sorter.line) and (sorter.name == @name or @sent.has(sorter))
}

pub fn Book.note_sent(edit self, sorter: Sorter) {
  if not @sent.has(sorter) { @sent.push(sorter) }
}

// Files the player among the friends, and leaves the name blank for whoever is next.
pub fn Book.step_aside(edit self, own: Line) {
  @add(Friend { name: @name, line: own })
  @name = ""
  @sent.clear()
}
