// The state of the player's name and their friends' lines, and the links that those travel in.
import browser
import json { Json }
import router
import storage
import widgets/toasts
import ./line { Line }
import ./link { Name, Sorter }
import ./regulars { regulars }
import ./sorting

// The friend who was heard from last is first.
data Book { name: Name = "", friends: List<Sorter> = [] }
Book is Json

live book = storage.slot("lemon-melon.friends", Book {})
pub live name = @book.value.name
pub live all = @book.value.friends

pub var is_comparing = false
var chosen: Sorter? = none

// Whoever was chosen, unless they've been forgotten since, perhaps in another tab.
pub live rival = if @chosen is some(sorter) and (@all.has(sorter) or regulars.has(sorter)) {
  sorter
} else {
  @all.first() else regulars[0]
}

pub fn set_comparing(is_on: Bool) { @is_comparing = is_on }

pub fn choose(sorter: Sorter) { @chosen = sorter }

pub fn set_name(typed: Str) {
  tidy = link.tidy_name(typed)
  @book.change(it => it.name = copy tidy)
}

pub fn link_to(own: Line) -> Text {
  "{window.origin}{window.location.pathname}#{link.marker}{link.encode(Sorter { name: @name, line: own })}"
}

// Takes in a friend's link, and returns what's the matter with it if it can't be used.
pub fn receive(text: Str) -> Text? {
  sorter = link.find_in(text)
    else return "That link has no line in it, or it’s been cut short. Ask your friend to copy it again."
  if sorting.own_line == some(sorter.line) and sorter.name == @name {
    return "That’s your own link. Send it to a friend, and have them send theirs back."
  }

  remember(sorter)
  @is_comparing = sorting.own_line is not none
  none
}

fn remember(sorter: Sorter) {
  @book.change(it => {
    it.friends.retain(other => other != sorter)
    it.friends.insert(0, sorter)
  })

  @chosen = none
}

// Files the player among the friends, and leaves the name blank for whoever is next.
pub fn step_aside(own: Line) {
  remember(Sorter { name: @name, line: own })
  set_name("")
}

pub action forget(sorter: Sorter) {
  overlap if running

  @book.change(it => it.friends.retain(other => other != sorter))
  if await toasts.show_with_button("{sorter.title()} is forgotten.", "Undo") { remember(sorter) }
}

// The friend's code is taken out of the address, or it would be passed on as the player's own.
task read_address {
  restart on router.fragment()

  fragment = router.fragment()
  if not fragment.starts_with(link.marker) { return }
  if receive(fragment) is some(problem) { toasts.show(problem, duration: 12s) }
  router.replace("#")
}
