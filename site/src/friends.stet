// The state of the player's name and their friends' lines, and the links that those travel in.
import browser
import json { Json }
import router
import storage
import widgets/toasts
import ./friend { Friend, told_apart }
import ./line { Line }
import ./link { Name, Sorter }
import ./regulars { regulars }
import ./sorting

// The friend who was heard from last is first.
data Book { name: Name = "", friends: List<Friend> = [] }
Book is Json

// Everyone is numbered first, so that those who stay keep the names that they were shown by.
fn Book.remove(edit self, friend: Friend) -> Friend? {
  @friends = told_apart(@friends)
  @friends.remove(try @friends.find_where(other => other.sorter() == friend.sorter()))
}

live book = storage.slot("lemon-melon.friends", Book {})
pub live name = @book.value.name

// A book that was saved without numbers gets them here.
pub live all = told_apart(@book.value.friends)

pub var is_comparing = false
var chosen: Friend? = none

// Whoever was chosen, unless they've been forgotten since, perhaps in another tab.
pub live rival = if @chosen is some(friend) and (@all.has(friend) or regulars.has(friend)) {
  friend
} else {
  @all.first() else regulars[0]
}

pub fn set_comparing(is_on: Bool) { @is_comparing = is_on }

pub fn choose(friend: Friend) { @chosen = friend }

pub fn set_name(typed: Str) {
  tidy = link.tidy_name(typed)
  @book.change(it => it.name = copy tidy)
}

pub fn link_to(own: Line) -> Text {
  "{window.origin}{window.location.pathname}#{link.marker}{link.encode(Sorter { name: @name, line: own })}"
}

// Takes in a friend's link, and returns what's the matter with it if it can't be used.
pub fn receive(text: Str) -> Text? {
  sorter = link.find_in(text)
    else return "That link has no line in it, or it’s been cut short. Ask your friend to copy it again."
  if sorting.own_line == some(sorter.line) and sorter.name == @name {
    return "That’s your own link. Send it to a friend, and have them send theirs back."
  }

  remember(Friend { name: sorter.name, line: sorter.line })
  @is_comparing = sorting.own_line is not none
  none
}

// Someone who's in the book already keeps their number.
fn remember(friend: Friend) {
  @book.change(it => {
    known = it.remove(friend) else friend
    it.friends = told_apart([known] + it.friends)
  })

  @chosen = none
}

// Files the player among the friends, and leaves the name blank for whoever is next.
pub fn step_aside(own: Line) {
  remember(Friend { name: @name, line: own })
  set_name("")
}

pub action forget(friend: Friend) {
  overlap if running

  _ = @book.change(it => it.remove(friend))
  if await toasts.show_with_button("{friend.title()} is forgotten.", "Undo") { remember(friend) }
}

// The friend's code is taken out of the address, or it would be passed on as the player's own.
task read_address {
  restart on router.fragment()

  fragment = router.fragment()
  if not fragment.starts_with(link.marker) { return }
  if receive(fragment) is some(problem) { toasts.show(problem, duration: 12s) }
  router.replace("#")
}
