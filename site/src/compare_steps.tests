// Steps that the page tests share, for Compare with a friend: links, friends, seats and the book.
import test_tabs { BrowserTab, css }
import ./cast { Cast, links }
import ./players { play }
import ./game_steps { open_with }

pub fn open_to_compare() -> BrowserTab {
  tab = open_with(play(3, (fruit, _) => fruit.rind > 50))
  tab.click("Compare with a friend")
  tab
}

pub fn paste(tab: BrowserTab, text: Str) {
  tab.type("A friend’s link", text)
  tab.click("Compare")
}

// Pat is seated with these friends.
pub fn open_with_group(people: [Cast]) -> BrowserTab {
  tab = open_to_compare()
  tab.type("Your name", "Pat")
  paste(tab, links(people))
  tab
}

pub fn toggle(tab: BrowserTab, titles: [Str]) {
  for title in titles { tab.click("Seat {title}") }
}

pub fn who_is_seated(tab: BrowserTab) -> List<Text> {
  tab.texts(css(".seats label")).filter(title => tab.is_checked("Seat {title}"))
}

pub fn reopen_everyone(tab: BrowserTab) {
  tab.reload()
  for button in ["Compare with a friend", "Everyone"] { tab.click(button) }
}

pub fn heading(tab: BrowserTab) -> Text { tab.texts(css("h1")).join("|") }

pub fn expect_to_fit(tab: BrowserTab) {
  expect not tab.overflows_horizontally(css("html, .pairs, .camps, .seats"))

  // The page clips what's too wide for it, so each thing has to be measured.
  for box in tab.bounding_boxes(css("main :is(button, label, h1, p, dt, dd, td, .tag)")) {
    expect box.x >= 0.0 and box.x + box.width <= 390.0
  }
}
