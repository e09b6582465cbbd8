// The state of the player's name and their friends' lines, and the links that those travel in.
import browser
import router
import storage
import widgets/toasts
import ./book { Book }
import ./friend { Friend, Person, who_is_waiting }
import ./group_code
import ./line { Line }
import ./link { Sorter }
import ./regulars { regulars }
import ./sorting

live slot = storage.slot("lemon-melon.friends", Book {})
live current = settled(@slot.value)
pub live name = @current.name
pub live all = @current.friends
pub live is_seated = @current.is_seated
pub live seated = sorting.own_line.map(own => @current.seated(own)) else []

fn settled(saved: Book) -> Book {
  var shown = saved
  shown.settle()
  shown
}

// The book is settled first, so that those who stay keep the names and seats that they were shown
// with.
fn change<R: Owned>(make_change: pure fn(edit Book) -> R) -> R {
  @slot.change(it => {
    it.settle()
    make_change(edit it)
  })
}

pub var is_comparing = false

// A friend's link may have a regular's very name and line, so those don't say which was chosen.
type Choice = latest | one(Sorter) | regular(Sorter) | everyone | pair(Sorter?, Sorter?)
var chosen = Choice.latest

// Whoever was chosen, unless they've been forgotten since, perhaps in another tab.
pub live rival = @all.first_where(it => @chosen == :one(it.sorter()))
  else regulars.first_where(it => @chosen == :regular(it.sorter()))
  else @all.first()
  else regulars[0]

pub live has_group = @all.size >= 2
pub live is_group_chosen = @has_group and @chosen is :everyone | :pair(_, _)

// The pair in the group that's open, for as long as both are seated.
pub live open_pair = find_pair(@chosen, @seated)

fn find_pair(choice: Choice, people: [Person]) -> (Friend, Person)? {
  :pair(first, second) = choice else return none
  one = try people.first_where(person => person.who() == first)
  other = try people.first_where(person => person.who() == second)
  (try one.friend, other)
}

// What came of the latest links, until the player moves on.
pub var news = ""

pub fn set_comparing(is_on: Bool) {
  @is_comparing = is_on
  @news = ""
}

pub fn choose(friend: Friend) {
  @chosen = if regulars.has(friend) { :regular(friend.sorter()) } else { :one(friend.sorter()) }
  @news = ""
}

pub fn choose_group() {
  @chosen = :everyone
  @news = ""
}

pub fn choose_pair(first: Person, second: Person) {
  @chosen = :pair(first.who(), second.who())
  @news = ""
}

// `who` is none for the player.
pub fn set_seated(who: Sorter?, is_in: Bool) {
  // A pair that closed when another tab sat one of them out mustn't open again.
  @chosen = :everyone
  if not change(it => it.set_seated(who, is_in)) {
    toasts.show("The seats are full. Sit someone else out first.")
  }
}

pub fn set_name(typed: Str) {
  tidy = link.tidy_name(typed)
  change(it => it.name = copy tidy)
}

pub fn rename(friend: Friend, typed: Str) { change(it => it.rename(friend.sorter(), typed)) }

// Returns none if another tab has put the game away.
pub fn make_link() -> Text? {
  catch_up()
  address_of(link.encode(send_self(try sorting.own_line)))
}

// Returns none if another tab has put the game away, or left no group.
pub fn make_group_link() -> Text? {
  catch_up()
  if @seated.size < 2 { return none }
  var sorters = List<Sorter>()
  for person in copy @seated { sorters.push(person.who() else send_self(person.line)) }
  address_of(group_code.encode(sorters))
}

// The name and the line are saved apart, and a tab that had missed a change to either could send
// one player's line under another's name.
fn catch_up() {
  sorting.read_again()
  @slot.read_again()
}

// The player as a link has them, which the book will know even if they change their name.
fn send_self(own: Line) -> Sorter {
  sender = Sorter { name: @name, line: own }
  change(it => it.note_sent(sender))
  sender
}

fn address_of(code: Str) -> Text {
  "{window.origin}{window.location.pathname}#{link.marker}{code}"
}

// Takes in the links in a text, and returns what's the matter if there's no friend in them.
pub fn receive(text: Str) -> Text? {
  found = link.find_in(text)
  others = found.sorters.filter(sorter => not @current.is_own(sorter, sorting.own_line))
  if others.is_empty() { return refusal(found) }

  new_count = change(it => it.add_all(others))
  @chosen = if others.size > 1 { :everyone } else { :latest }
  @is_comparing = sorting.own_line is not none
  @news = report(new_count, found.cut_count)

  // The first screen says who's waiting, but the counter has no place for it.
  if others.size > 1 and sorting.current is not none and not @is_comparing {
    toasts.show(who_is_waiting(@all[..others.size].reversed()), duration: 12s)
  }

  none
}

fn refusal(found: link.Found) -> Text {
  if found.cut_count > 0 { return report(0, found.cut_count) }
  if found.sorters.is_empty() {
    return "That link has no line in it, or it’s been cut short. Ask your friend to copy it again."
  }

  "That’s your own link. Send it to a friend, and have them send theirs back."
}

fn report(new_count: Int, cut_count: Int) -> Text {
  added = if new_count == 0 {
    "No new friends"
  } else {
    new_count.with_noun("new friend", "new friends")
  }

  match cut_count {
    0 => "{added}."
    1 => "{added}. 1 link was cut short, so ask for it again."
    else => "{added}. {cut_count.with_commas()} links were cut short, so ask for them again."
  }
}

fn remember(friend: Friend) {
  change(it => it.bring_back(friend))
  @chosen = :latest
}

pub fn step_aside(own: Line) {
  change(it => it.step_aside(own))
  @chosen = :latest
}

pub action forget(friend: Friend) {
  overlap if running

  @news = ""
  forgotten = change(it => it.remove(friend.sorter())) else friend
  if await toasts.show_with_button("{friend.title()} is forgotten.", "Undo") { remember(forgotten) }
}

// The friend's code is taken out of the address, or it would be passed on as the player's own.
task read_address {
  restart on router.fragment()

  fragment = router.fragment()
  if not fragment.starts_with(link.marker) { return }
  if receive("#{fragment}") is some(problem) { toasts.show(problem, duration: 12s) }
  router.replace("#")
}
