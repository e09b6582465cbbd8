// Steps that the page tests share, for Compare with a friend: links, friends, seats and the book.
import json
import test_tabs { BrowserTab, css }
import ./book { Book }
import ./cast { Cast, links }
import ./fruit { Feature }
import ./players { play }
import ./game_steps { open_with }

// The player has finished a game by one feature, and has no name or friends yet.
pub fn open_to_compare(going_by: Feature = :rind) -> BrowserTab {
  tab = open_with(play(3, (fruit, _) => fruit.level(going_by) > 50))
  tab.click("Compare with a friend")
  tab
}

pub fn paste(tab: BrowserTab, text: Str) {
  tab.type("A friend’s link", text)
  tab.click("Compare")
}

pub table Whose | button: Str {
  own           | "Copy my link"
  group         | "Copy the group’s link"
}

// The clipboard is cleared first, so that an earlier link can't pass for this one.
pub fn try_copy_link(tab: BrowserTab, whose: Whose) -> Text? {
  tab.set_clipboard("")
  tab.click(whose.button)
  address = try tab.copied()
  if address.is_empty() { none } else { address }
}

pub fn copy_link(tab: BrowserTab, whose: Whose) -> Text {
  try_copy_link(tab, whose) else panic("nothing was copied")
}

pub fn copy_link_as(tab: BrowserTab, given: Str) -> Text {
  tab.type("Your name", given)
  copy_link(tab, :own)
}

// Pat is seated with these friends.
pub fn open_with_group(people: [Cast]) -> BrowserTab {
  tab = open_to_compare()
  tab.type("Your name", "Pat")
  paste(tab, links(people))
  tab
}

// The friend who was heard from last is first.
pub fn friends_listed(tab: BrowserTab) -> List<Text> {
  tab.texts(css("[aria-label=Friends] button"))
}

pub fn news_shown(tab: BrowserTab) -> List<Text> { tab.texts(css(".news")) }

// Where the chosen friend's line is on the map, for one who goes by rind.
pub fn rind_of_chosen(tab: BrowserTab) -> Int? {
  (try tab.attribute(css("polyline.dashed"), "points")).cut('.').0.to_int()
}

// `friend` is their title, or another target for their button.
pub fn begin_renaming(tab: BrowserTab, friend: Str, typed: Str) {
  for button in [friend, "Rename"] { tab.click(button) }
  tab.type("Their name", typed)
}

pub fn rename_to(tab: BrowserTab, friend: Str, typed: Str) {
  begin_renaming(tab, friend, typed)
  tab.click("Save")
}

pub fn pass_on(tab: BrowserTab) {
  for button in ["Pass this device", "Pass it on"] { tab.click(button) }
}

pub fn start_over(tab: BrowserTab) {
  for button in ["Your fruit", "Start over", "Clear my calls"] { tab.click(button) }
}

pub fn toggle(tab: BrowserTab, titles: [Str]) {
  for title in titles { tab.click("Seat {title}") }
}

pub fn who_is_seated(tab: BrowserTab) -> List<Text> {
  tab.texts(css(".seats label")).filter(title => tab.is_checked("Seat {title}"))
}

pub fn reopen_everyone(tab: BrowserTab) {
  tab.reload()
  for button in ["Compare with a friend", "Everyone"] { tab.click(button) }
}

// Friends that people have already saved are under this exact key.
const book_key = "lemon-melon.friends"

pub fn book_text(tab: BrowserTab) -> Text? { tab.stored(:local, book_key) }

pub fn book_in(tab: BrowserTab) -> Book {
  text = book_text(tab) else panic("no book is saved")
  json.try_decode<Book>(text) else panic("the saved book can't be read")
}

// Saves a book as another tab would. A tab that's frozen doesn't hear of it.
pub fn store_book(tab: BrowserTab, text: Str?, is_heard: Bool = true) {
  tab.store(:local, book_key, text, is_heard: is_heard)
}
