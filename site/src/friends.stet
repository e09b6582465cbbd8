// The state of the player's name and their friends' lines, and the links that those travel in.
import browser
import router
import storage
import widgets/toasts
import ./book { Book }
import ./friend { Friend, who_is_waiting }
import ./group_code
import ./line { Line }
import ./link { Sorter }
import ./news
import ./on_show
import ./sorting

live slot = storage.slot("lemon-melon.friends", Book {})
live current = settled(@slot.value)
pub live name = @current.name
pub live all = @current.friends
pub live has_group = @all.size >= 2
pub live is_seated = @current.is_seated
pub live seated = sorting.own_line.map(own => @current.seated(own)) else []

fn settled(saved: Book) -> Book {
  var shown = saved
  shown.settle()
  shown
}

// The book is settled first, so that those who stay keep the names and seats that they were shown
// with.
fn change<R: Owned>(make_change: pure fn(edit Book) -> R) -> R {
  @slot.change(it => {
    it.settle()
    make_change(edit it)
  })
}

// `who` is none for the player. Returns false if they want a seat and the seats are full.
pub fn set_seated(who: Sorter?, is_in: Bool) -> Bool { change(it => it.set_seated(who, is_in)) }

pub fn set_name(typed: Str) {
  tidy = link.tidy_name(typed)
  change(it => it.name = copy tidy)
}

pub fn rename(friend: Friend, typed: Str) { change(it => it.rename(friend.sorter(), typed)) }

// Returns them as they were last saved, or none if another tab has removed them already.
pub fn remove(friend: Friend) -> Friend? { change(it => it.remove(friend.sorter())) }

pub fn bring_back(friend: Friend) { change(it => it.bring_back(friend)) }

pub fn step_aside(own: Line) { change(it => it.step_aside(own)) }

// Returns none if another tab has put the game away.
pub fn make_link() -> Text? {
  catch_up()
  address_of(link.encode(send_self(try sorting.own_line)))
}

// Returns none if another tab has put the game away, or left no group.
pub fn make_group_link() -> Text? {
  catch_up()
  if @seated.size < 2 { return none }
  var sorters = List<Sorter>()
  for person in copy @seated { sorters.push(person.who() else send_self(person.line)) }
  address_of(group_code.encode(sorters))
}

// The name and the line are saved apart, and a tab that had missed a change to either could send
// one player's line under another's name.
fn catch_up() {
  sorting.read_again()
  @slot.read_again()
}

// The player as a link has them, which the book will know even if they change their name.
fn send_self(own: Line) -> Sorter {
  sender = Sorter { name: @name, line: own }
  change(it => it.note_sent(sender))
  sender
}

fn address_of(code: Str) -> Text {
  "{window.origin}{window.location.pathname}#{link.marker}{code}"
}

// Takes in the links in a text, and returns what's the matter if there's no friend in them.
pub fn receive(text: Str) -> Text? {
  found = link.find_in(text)
  others = found.sorters.filter(sorter => not @current.is_own(sorter, sorting.own_line))
  if others.is_empty() { return news.refusal(found) }

  new_count = change(it => it.add_all(others))
  on_show.turn_to(if others.size > 1 { :everyone } else { :latest })
  on_show.set_comparing(sorting.own_line is not none)
  news.announce(new_count, found.cut_count)

  // The first screen says who's waiting, but the counter has no place for it.
  if others.size > 1 and sorting.current is not none and not on_show.is_comparing {
    toasts.show(who_is_waiting(@all[..others.size].reversed()), duration: 12s)
  }

  none
}

// The friend's code is taken out of the address, or it would be passed on as the player's own.
task read_address {
  restart on router.fragment()

  fragment = router.fragment()
  if not fragment.starts_with(link.marker) { return }
  if receive("#{fragment}") is some(problem) { toasts.show(problem, duration: 12s) }
  router.replace("#")
}
