// Someone whose line has been kept, and the name that the page calls them by.
import json { Json }
import ./line { Line }
import ./link { Name, Sorter }
import ./names { shows_nothing }

// Someone who has sorted twice, or two people who share a name, are told apart by a number.
pub data Friend {
  // The name that they sent, by which links know them.
  name: Name,
  line: Line,
  number: Int = 1,
  is_seated: Bool = true,

  // What the player has renamed them to, if it isn't blank. It never goes in a link.
  nickname: Name = "",
}

pub Friend is Json

pub fn Friend.sorter(self) -> Sorter { Sorter { name: @name, line: @line } }

pub fn Friend.title(self) -> Text {
  claim if @number == 1 and not shows_nothing(@nickname) { result == @nickname }
  claim if @number == 1 and shows_nothing(@nickname) and not shows_nothing(@name) {
    result == @name
  }

  given = if shows_nothing(@nickname) { @name } else { @nickname }
  name = if shows_nothing(given) { "Somebody" } else { given }
  if @number == 1 { name } else { "{name} {@number}" }
}

pub fn Friend.seen_title(self) -> Text { names.as_seen(@title()) }

pub fn who_is_waiting(friends: [Friend]) -> Text {
  require friends.size >= 2

  titles = friends.map(friend => friend.title())
  "{titles[..titles.size - 1].join(", ")} and {titles[titles.size - 1]} are waiting."
}

pub spec fn are_told_apart(friends: [Friend]) -> Bool {
  every later in 0..friends.size {
    not names.is_reserved(friends[later].seen_title())
      and every earlier in 0..later { friends[earlier].seen_title() != friends[later].seen_title() }
  }
}

spec fn is_renumbered_fairly(friends: [Friend], at: Int, after: Friend) -> Bool {
  before = friends[at]
  after == Friend { ..before, number: after.number }
    and (after == before
      or names.is_reserved(before.seen_title())
      or any k in at + 1..friends.size { friends[k].seen_title() == before.seen_title() })
}

// Where two would be seen as one, the one who's nearer the front takes the next number that's free.
// So does anyone whose title is reserved.
pub fn told_apart(friends: [Friend]) -> List<Friend> {
  claim result.size == friends.size and are_told_apart(result)
  claim if are_told_apart(friends) { result == friends }

  // Only numbers change, and only for those whose title was taken to begin with.
  claim every i, friend in result { is_renumbered_fairly(friends, i, friend) }

  // Both of these hold titles as seen. A friend needs a number if their title is among those who
  // are done. But the new one has to be clear of those who are still to come too, or a title would
  // pass from one person to another.
  var seen_among_done = Set<Text>(), seen_among_all = titles_as_seen(friends)
  var done = List<Friend>()
  for at, given in reverse friends {
    // What the two sets hold.
    invariant every friend in done { seen_among_done.has(friend.seen_title()) }
    invariant every title in seen_among_done { done.any(friend => friend.seen_title() == title) }
    invariant every title in seen_among_done { seen_among_all.has(title) }
    invariant every friend in friends { seen_among_all.has(friend.seen_title()) }

    // The claims hold of those who are done.
    invariant done.size == friends.size - at and are_told_apart(done)
    invariant if are_told_apart(friends) { done == friends[at..] }
    invariant every i, friend in done { is_renumbered_fairly(friends, at + i, friend) }

    // No number that's been given out has taken the title of someone who's still to come.
    invariant every j in 0..at {
      if seen_among_done.has(friends[j].seen_title()) {
        any k in at..friends.size { friends[k].seen_title() == friends[j].seen_title() }
      }
    }

    needs_number = given.is_taken_or_reserved(seen_among_done)
    friend = if needs_number { numbered(given, seen_among_all) } else { given }
    title = friend.seen_title()
    seen_among_done.add(title)
    seen_among_all.add(title)
    done.insert(0, friend)
  }

  done
}

pub fn titles_as_seen(friends: [Friend]) -> Set<Text> {
  Set.of(friends.map(friend => friend.seen_title()))
}

// Raises a friend's number, if need be, until their title is neither reserved nor one of these.
pub fn numbered(given: Friend, seen_titles: Set<Text>) -> Friend {
  claim not seen_titles.has(result.seen_title()) and not names.is_reserved(result.seen_title())
  claim result == Friend { ..given, number: result.number }
  claim result == given
    or seen_titles.has(given.seen_title())
    or names.is_reserved(given.seen_title())

  var friend = given
  while friend.is_taken_or_reserved(seen_titles) { friend.number += 1 }
  friend
}

fn Friend.is_taken_or_reserved(self, seen_titles: Set<Text>) -> Bool {
  title = @seen_title()
  seen_titles.has(title) or names.is_reserved(title)
}
