// A group's code is a header that says how many they are, each one's own code and a dash, and a z.
// So a code that's cut between two people isn't a smaller group's, and marks can't make up the end
// of a name that was cut off.
import ./link { Sorter, runs_on }

// The header gives the count as one letter, from a to z. The page sends only the twelve who can be
// seated, but it reads as many as a header can say.
pub const max_people = 26
claim Int('a') + max_people - 1 == Int('z')

// No one person's code begins with this, since their first byte is at most 200.
const opening = "z"

// Whether a code is meant for a group, even if it isn't whole.
pub fn is_at_start(text: Str) -> Bool { text.starts_with(opening) }

pub fn encode(sorters: [Sorter]) -> Text {
  require 1 <= sorters.size <= max_people

  header(sorters.size) + members(sorters)
}

fn header(count: Int) -> Text {
  require 1 <= count <= max_people
  claim result.size == 2 and result[0] == 'z' and Int(result[1]) == Int('a') + count - 1

  var text: Text = opening
  text.push('a' + u8(count - 1))
  text
}

fn members(sorters: [Sorter]) -> Text {
  first = sorters.first() else return "z"
  member(first) + members(sorters[1..])
}

fn member(sorter: Sorter) -> Text { link.encode(sorter) + "-" }

pub fn read_at_start(text: Str) -> List<Sorter>? {
  // Whoever is found, the text begins with exactly their code.
  claim if result is some(sorters) {
    1 <= sorters.size <= max_people and text.starts_with(encode(sorters))
  }

  letter = try text.bytes.get(1)
  if letter is not 'a'..='z' { return none }
  count = Int(letter - 'a') + 1
  rest = try text.strip_prefix(header(count))
  proof what_is_read_was_there(rest, count)
  read_members(rest, count)
}

fn read_members(text: Str, count: Size) -> List<Sorter>? {
  claim (result is none) == (members_in(text, count) is none)
  claim if result is some(sorters) { members_in(text, count) is some(all) and sorters == all }

  var sorters = List<Sorter>(), rest = text
  for i in 0..count {
    invariant (members_in(text, count) is none) == (members_in(rest, count - i) is none)
    invariant if members_in(rest, count - i) is some(later) {
      members_in(text, count) is some(all) and all == sorters + later
    }

    sorter = try link.read_at_start(rest)
    rest = try rest.strip_prefix(member(sorter))
    sorters.push(sorter)
  }

  if rest.starts_with("z") and not runs_on(rest, 1) { sorters } else { none }
}

// This is the same reading as a recursion, which the lemmas can follow.
spec fn members_in(text: Str, count: Int) -> [Sorter]? {
  decreases count

  if count <= 0 {
    return if text.starts_with("z") and not runs_on(text, 1) { some([]) } else { none }
  }

  first = try link.read_at_start(text)
  some([first] + try members_in(try text.strip_prefix(member(first)), count - 1))
}

proof fn what_is_read_was_there(text: Str, count: Size) {
  require count <= max_people
  claim if members_in(text, count) is some(sorters) {
    sorters.size == count and text.starts_with(members(sorters))
  }

  if count > 0 and link.read_at_start(text) is some(first) {
    if text.strip_prefix(member(first)) is some(rest) { what_is_read_was_there(rest, count - 1) }
  }
}

proof fn what_is_there_is_read(text: Str, sorters: [Sorter]) {
  require text.starts_with(members(sorters)) and not runs_on(text, members(sorters).size)
  claim members_in(text, sorters.size) is some(found) and found == sorters

  if sorters.first() is some(first) {
    link.a_dash_or_underscore_spoils_no_code(first, text)
    if text.strip_prefix(member(first)) is some(rest) { what_is_there_is_read(rest, sorters[1..]) }
  }
}

proof fn what_is_cut_is_not_read(text: Str, sorters: [Sorter]) {
  require members(sorters).starts_with(text) and text.size < members(sorters).size
  claim members_in(text, sorters.size) is none

  if sorters.first() is some(first) and link.read_at_start(text) is some(found) {
    if text.strip_prefix(member(found)) is some(rest) {
      // The whole code begins with both of their codes, so they're the same person.
      link.a_dash_or_underscore_spoils_no_code(first, members(sorters))
      link.a_dash_or_underscore_spoils_no_code(found, members(sorters))
      what_is_cut_is_not_read(rest, sorters[1..])
    }
  }
}

pub proof fn a_whole_code_gives_everyone(sorters: [Sorter], text: Str) {
  require 1 <= sorters.size <= max_people and text.starts_with(encode(sorters))
  require not runs_on(text, encode(sorters).size)
  claim link.read_link(text) is some(found) and found == sorters

  if text.strip_prefix(header(sorters.size)) is some(rest) { what_is_there_is_read(rest, sorters) }
}

pub proof fn a_cut_code_gives_nobody(sorters: [Sorter], text: Str) {
  require 1 <= sorters.size <= max_people and encode(sorters).starts_with(text)
  require text.size < encode(sorters).size
  claim link.read_link(text) is none

  if text.strip_prefix(header(sorters.size)) is some(rest) {
    what_is_cut_is_not_read(rest, sorters)
  }
}
