// What's kept about the player and their friends, and which of them have a seat in the group.
import json { Json }
import ./friend { Friend, are_told_apart, numbered, titles_as_seen, told_apart }
import ./group_code
import ./line { Line }
import ./link { Name, Sorter }
import ./names
import ./person { Person }

pub const seat_count = 12

// Everyone who's seated fits in the group's link.
claim seat_count <= group_code.max_people

pub data Book {
  name: Name = "",
  is_seated: Bool = true,

  // The friend who was heard from last is first.
  friends: List<Friend> = [],

  // The player, as they've appeared in the links that they've copied.
  sent: List<Sorter> = [],
}

pub Book is Json

pub fn Book.seats_taken(self) -> Int {
  @friends.count(friend => friend.is_seated) + (if @is_seated { 1 } else { 0 })
}

// The friends are in the order that they were heard from, and the player is last.
pub fn Book.seated(self, own: Line) -> List<Person> {
  claim result.size == @seats_taken()

  seated = @friends.filter(friend => friend.is_seated).reversed()
  var people = seated.map(Person.from_friend)
  if @is_seated { people.push(Person.player(own)) }
  people
}

// A book that was saved without numbers gets them here. In one that was saved without seats,
// everyone asks for a seat, and the most recent get them.
pub fn Book.settle(edit self) {
  claim @seats_taken() <= 12 and @friends.size == old @friends.size

  @friends = told_apart(@friends)
  var taken = if @is_seated { 1 } else { 0 }
  for i in 0..@friends.size {
    invariant taken <= 12 and @friends.size == old @friends.size and @is_seated == old @is_seated
    invariant taken
      == @friends[..i].count(friend => friend.is_seated) + (if @is_seated { 1 } else { 0 })

    if taken == seat_count { @friends[i].is_seated = false }
    if @friends[i].is_seated { taken += 1 }
  }
}

// Someone who's in the book already keeps their number, and stays in or out. Anyone else takes a
// seat only if one is free. Either way they come first, and nobody else changes.
pub fn Book.add(edit self, friend: Friend) {
  claim is_fair_arrival(old self, self, friend)

  var seen_titles = titles_as_seen(@friends)
  @admit(friend, edit seen_titles)
}

spec fn is_fair_arrival(before: Book, after: Book, friend: Friend) -> Bool {
  is_new = not has_friend(before, friend.sorter())
  takes_seat = is_new and friend.is_seated and before.seats_taken() < 12
  (every other in before.friends { after.friends.has(other) })
    and after.friends.size == before.friends.size + (if is_new { 1 } else { 0 })
    and after.friends[0].sorter() == friend.sorter()
    and after.is_seated == before.is_seated
    and after.seats_taken() == before.seats_taken() + (if takes_seat { 1 } else { 0 })
}

spec fn has_friend(book: Book, sorter: Sorter) -> Bool {
  book.friends.any(friend => friend.sorter() == sorter)
}

// Adds each person in a paste, in order, as `add` would. Returns how many of them are new.
pub fn Book.add_all(edit self, sorters: [Sorter]) -> Int {
  claim every other in old @friends { @friends.has(other) }
  claim every sorter in sorters { has_friend(self, sorter) }
  claim @friends.size == old @friends.size + result and 0 <= result <= sorters.size
  claim (result == 0) == every sorter in sorters { has_friend(old self, sorter) }
  claim if sorters.last() is some(last) { @friends[0].sorter() == last }
  claim @is_seated == old @is_seated
  claim @seats_taken() == max(old @seats_taken(), min(12, old @seats_taken() + result))

  before = @friends.size
  var seen_titles = titles_as_seen(@friends)
  for at, sorter in sorters {
    invariant if @friends.size == before {
      (every friend in @friends { has_friend(old self, friend.sorter()) })
        and (every earlier in sorters[..at] { has_friend(old self, earlier) })
    }

    @admit(Friend { name: sorter.name, line: sorter.line }, edit seen_titles)
  }

  @friends.size - before
}

// The step that `add` and `add_all` share. The caller keeps the friends' titles as seen, since
// they're too slow to work out again for each link in a long paste.
fn Book.admit(edit self, friend: Friend, edit seen_titles: Set<Text>) {
  claim is_fair_arrival(old self, self, friend)

  if @remove(friend.sorter()) is some(known) {
    @friends.insert(0, known)
    return
  }

  arrival = Friend { ..friend, is_seated: friend.is_seated and @seats_taken() < seat_count }
  @friends.insert(0, numbered(arrival, seen_titles))
  seen_titles.add(@friends[0].seen_title())
}

pub fn Book.remove(edit self, sorter: Sorter) -> ignorable Friend? {
  @friends.remove(try @friends.find_where(friend => friend.sorter() == sorter))
}

// Undoes forgetting a friend. If their link has come again meanwhile, it came without the nickname.
pub fn Book.bring_back(edit self, friend: Friend) {
  @add(friend)
  if not names.shows_nothing(friend.nickname) and @friends[0].nickname != friend.nickname {
    @rename(friend.sorter(), friend.nickname)
  }
}

// A blank goes back to the name that they sent. If another friend has the new name already, it's
// this one who takes a number.
pub fn Book.rename(edit self, sorter: Sorter, typed: Str) {
  spec before = old @friends
  claim identical(self, Book { ..old self, friends: @friends }) and @friends.size == before.size

  // Everyone keeps their place, their line, their seat and the name that they sent.
  claim every i, friend in @friends {
    friend == Friend { ..before[i], nickname: friend.nickname, number: friend.number }
  }

  claim every i, friend in before { friend.sorter() == sorter or @friends[i] == friend }
  claim if are_told_apart(before) { are_told_apart(@friends) }

  // They have what was typed, with a number only if that's reserved or someone else is called it.
  claim if before.find_where(friend => friend.sorter() == sorter) is some(i) {
    spec plain = Friend { ..before[i], nickname: link.tidy_name(typed), number: 1 }
    if typed == before[i].title() {
      @friends[i] == before[i]
    } else {
      @friends[i].nickname == plain.nickname
        and (@friends[i] == plain
          or names.is_reserved(plain.seen_title())
          or any j in 0..before.size { j != i and before[j].seen_title() == plain.seen_title() })
    }
  }

  // Another tab may have forgotten them.
  at = @friends.find_where(friend => friend.sorter() == sorter) else return

  // A title with its number can be too long for a name, so one that's left as it was isn't cut.
  if typed == @friends[at].title() { return }
  wanted = Friend { ..@friends.remove(at), nickname: link.tidy_name(typed), number: 1 }
  @friends.insert(at, numbered(wanted, titles_as_seen(@friends)))
}

// So renaming changes none of what a group's figures, its crate and its link are made from.
pub proof fn new_names_seat_the_same_lines(before: Book, after: Book, own: Line) {
  require after.is_seated == before.is_seated and after.friends.size == before.friends.size
  require every i, friend in after.friends {
    friend == Friend { ..before.friends[i], nickname: friend.nickname, number: friend.number }
  }

  spec (was, now) = (before.seated(own), after.seated(own))
  claim now.size == was.size
  claim every i, person in now { person.who() == was[i].who() and person.line == was[i].line }

  the_same_are_seated(before.friends, after.friends)
}

proof fn the_same_are_seated(before: [Friend], after: [Friend]) {
  require after.size == before.size
  require every i, friend in after {
    friend.sorter() == before[i].sorter() and friend.is_seated == before[i].is_seated
  }

  spec was = before.filter(friend => friend.is_seated)
  spec now = after.filter(friend => friend.is_seated)
  claim now.size == was.size and every i, friend in now { friend.sorter() == was[i].sorter() }

  if before.size > 0 {
    the_same_are_seated(before[..before.size - 1], after[..after.size - 1])
  }
}

// Seats a friend, or the player if `who` is none, or sits them out. Returns false if they want a
// seat and the seats are full.
pub fn Book.set_seated(edit self, who: Sorter?, is_seated: Bool) -> ignorable Bool {
  claim @seats_taken() <= max(12, old @seats_taken())
  claim result or (is_seated and @seats_taken() >= 12 and identical(self, old self))

  is_full = @seats_taken() >= seat_count
  if who is some(sorter) {
    // Another tab may have forgotten them.
    at = @friends.find_where(friend => friend.sorter() == sorter) else return true
    if is_seated and is_full and not @friends[at].is_seated { return false }
    @friends[at].is_seated = is_seated
  } else {
    if is_seated and is_full and not @is_seated { return false }
    @is_seated = is_seated
  }

  true
}

// A link doesn't say whose it is, and someone else may have the player's very line.
pub fn Book.is_own(self, sorter: Sorter, own: Line?) -> Bool {
  own == some(sorter.line) and (sorter.name == @name or @sent.has(sorter))
}

pub fn Book.note_sent(edit self, sorter: Sorter) {
  if not @sent.has(sorter) { @sent.push(sorter) }
}

// Files the player among the friends, and leaves the name blank for whoever is next, who has the
// first claim on a seat.
pub fn Book.step_aside(edit self, own: Line) {
  @set_seated(none, true)
  @add(Friend { name: @name, line: own })
  @name = ""
  @sent.clear()
}
