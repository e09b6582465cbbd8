// The state of the player's name and their friends' lines, and the links that those travel in.
import browser
import router
import storage
import widgets/toasts
import ./book { Book }
import ./friend { Friend }
import ./line { Line }
import ./link { Sorter }
import ./regulars { regulars }
import ./sorting

live slot = storage.slot("lemon-melon.friends", Book {})
live current = settled(@slot.value)
pub live name = @current.name
pub live all = @current.friends

fn settled(saved: Book) -> Book {
  var shown = saved
  shown.settle()
  shown
}

// The book is settled first, so that those who stay keep the names that they were shown by.
fn change<R: Owned>(make_change: pure fn(edit Book) -> R) -> R {
  @slot.change(it => {
    it.settle()
    make_change(edit it)
  })
}

pub var is_comparing = false
var chosen: Friend? = none

// Whoever was chosen, unless they've been forgotten since, perhaps in another tab.
pub live rival = if @chosen is some(friend) and (@all.has(friend) or regulars.has(friend)) {
  friend
} else {
  @all.first() else regulars[0]
}

pub fn set_comparing(is_on: Bool) { @is_comparing = is_on }

pub fn choose(friend: Friend) { @chosen = friend }

pub fn set_name(typed: Str) {
  tidy = link.tidy_name(typed)
  change(it => it.name = copy tidy)
}

// The player's link, which the book will know for theirs even if they change their name.
pub fn make_link(own: Line) -> Text {
  sender = Sorter { name: @name, line: own }
  change(it => it.note_sent(sender))
  "{window.origin}{window.location.pathname}#{link.marker}{link.encode(sender)}"
}

// Takes in a friend's link, and returns what's the matter with it if it can't be used.
pub fn receive(text: Str) -> Text? {
  sorter = link.find_in(text)
    else return "That link has no line in it, or it’s been cut short. Ask your friend to copy it again."
  if @current.is_own(sorter, sorting.own_line) {
    return "That’s your own link. Send it to a friend, and have them send theirs back."
  }

  remember(Friend { name: sorter.name, line: sorter.line })
  @is_comparing = sorting.own_line is not none
  none
}

fn remember(friend: Friend) {
  _ = change(it => it.add(friend))
  @chosen = none
}

pub fn step_aside(own: Line) {
  change(it => it.step_aside(own))
  @chosen = none
}

pub action forget(friend: Friend) {
  overlap if running

  _ = change(it => it.remove(friend.sorter()))
  if await toasts.show_with_button("{friend.title()} is forgotten.", "Undo") { remember(friend) }
}

// The friend's code is taken out of the address, or it would be passed on as the player's own.
task read_address {
  restart on router.fragment()

  fragment = router.fragment()
  if not fragment.starts_with(link.marker) { return }
  if receive(fragment) is some(problem) { toasts.show(problem, duration: 12s) }
  router.replace("#")
}
