// Anyone whose line is on show, and two such people who compare theirs.
import ./friend { Friend }
import ./line { Line }
import ./link { Sorter }
import ./names { player_title }

// This is the player if `friend` is none.
pub data Person { friend: Friend?, line: Line }

pub fn Person.player(line: Line) -> Person { Person { friend: none, line } }

pub fn Person.from_friend(friend: Friend) -> Person { Person { friend, line: friend.line } }

pub fn Person.title(self) -> Text { @friend?.title() else player_title }

pub fn Person.who(self) -> Sorter? { @friend?.sorter() }

// The two are in the order that they're seated and named, so the player can only be the second.
pub data Duo { first: Person, second: Person }

pub fn Duo.has_player(self) -> Bool { @second.friend is none }

pub fn Duo.title(self) -> Text {
  "{@first.title()} and {if @has_player() { player_title.lower_ascii() } else { @second.title() }}"
}

// A crate and a map are drawn from this one's side: their label is first, and their line is solid.
pub fn Duo.lead(self) -> Person {
  if @has_player() { @second } else { @first }
}

pub fn Duo.other(self) -> Person {
  if @has_player() { @first } else { @second }
}
