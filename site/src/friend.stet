// Someone whose line has been kept, and the name that the page calls them by.
import json { Json }
import ./line { Line }
import ./link { Name, Sorter }
import ./names { shows_nothing }

// Someone who has sorted twice, or two people who share a name, are told apart by a number.
pub data Friend {
  // The name that they sent, by which links know them.
  name: Name,
  line: Line,
  number: Int = 1,
  is_seated: Bool = true,

  // What the player has renamed them to, if it isn't blank. It never goes in a link.
  nickname: Name = "",
}

pub Friend is Json

pub fn Friend.sorter(self) -> Sorter { Sorter { name: @name, line: @line } }

pub fn Friend.title(self) -> Text {
  claim if @number == 1 and not shows_nothing(@nickname) { result == @nickname }
  claim if @number == 1 and shows_nothing(@nickname) and not shows_nothing(@name) {
    result == @name
  }

  given = if shows_nothing(@nickname) { @name } else { @nickname }
  name = if shows_nothing(given) { "Somebody" } else { given }
  if @number == 1 { name } else { "{name} {@number}" }
}

pub fn Friend.seen_title(self) -> Text { names.as_seen(@title()) }

pub fn who_is_waiting(friends: [Friend]) -> Text {
  require friends.size >= 2

  titles = friends.map(friend => friend.title())
  "{titles[..titles.size - 1].join(", ")} and {titles[titles.size - 1]} are waiting."
}

pub spec fn are_told_apart(friends: [Friend]) -> Bool {
  every later in 0..friends.size {
    not names.is_reserved(friends[later].seen_title())
      and every earlier in 0..later { friends[earlier].seen_title() != friends[later].seen_title() }
  }
}

spec fn is_renumbered_fairly(friends: [Friend], at: Int, after: Friend) -> Bool {
  before = friends[at]
  after == Friend { ..before, number: after.number }
    and (after == before
      or names.is_reserved(before.seen_title())
      or any k in at + 1..friends.size { friends[k].seen_title() == before.seen_title() })
}

// Where two would be seen as one, the one who's nearer the front takes the next number that's free.
// So does anyone whose title is reserved.
pub fn told_apart(friends: [Friend]) -> List<Friend> {
  claim result.size == friends.size and are_told_apart(result)
  claim if are_told_apart(friends) { result == friends }

  // Only numbers change, and only for those whose title was taken to begin with.
  claim every i, friend in result { is_renumbered_fairly(friends, i, friend) }

  // A title that someone has further on isn't free either, or it would pass to another person.
  var in_use = seen_titles(friends)
  var told = List<Friend>(), titles = Set<Text>()
  for at, given in reverse friends {
    invariant every other in told { titles.has(other.seen_title()) }
    invariant are_told_apart(told)
    invariant every title in titles { told.any(other => other.seen_title() == title) }
    invariant every title in titles { in_use.has(title) }
    invariant if are_told_apart(friends) { told == friends[at..] }
    invariant told.size == friends.size - at
    invariant every friend in friends { in_use.has(friend.seen_title()) }
    invariant every i, friend in told { is_renumbered_fairly(friends, at + i, friend) }
    invariant every j in 0..at {
      if titles.has(friends[j].seen_title()) {
        any k in at..friends.size { friends[k].seen_title() == friends[j].seen_title() }
      }
    }

    friend = if given.is_distinct(titles) { given } else { numbered(given, in_use) }
    title = friend.seen_title()
    titles.add(title)
    in_use.add(title)
    told.insert(0, friend)
  }

  told
}

pub fn seen_titles(friends: [Friend]) -> Set<Text> {
  Set.of(friends.map(friend => friend.seen_title()))
}

pub fn numbered(given: Friend, taken: Set<Text>) -> Friend {
  claim result.is_distinct(taken) and result == Friend { ..given, number: result.number }
  claim if given.is_distinct(taken) { result == given }

  var friend = given
  while not friend.is_distinct(taken) { friend.number += 1 }
  friend
}

fn Friend.is_distinct(self, taken: Set<Text>) -> Bool {
  title = @seen_title()
  not taken.has(title) and not names.is_reserved(title)
}
