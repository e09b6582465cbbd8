import test_tabs { css, wait }
import ./cast { by_rind, path_of }
import ./compare_steps { book_text, friends_listed, open_to_compare, store_book }
import ./screen_steps { expect_to_fit }

with test_tabs

test "a friend can be forgotten, and brought back" {
  tab = open_to_compare(going_by: :color)
  tab.visit(path_of("Cy", by_rind(30)))
  tab.click("Forget Cy")
  expect friends_listed(tab).is_empty() and tab.has_text(css("h1"), "The painter")
  tab.click("Undo")
  expect friends_listed(tab) == ["Cy"] and tab.has_text(css("h1"), "Cy and you")
}

test "a double click on Forget forgets one friend" {
  tab = open_to_compare(going_by: :color)
  for given in ["Cy", "Di", "Ed"] { tab.visit(path_of(given, by_rind(30))) }
  tab.double_click("Forget Ed")
  expect friends_listed(tab) == ["Di", "Cy"]
}

test "no button among the friends changes the book more for a double click than for a single one" {
  set_time_limit(180s)
  tab = open_to_compare(going_by: :color)
  for given in ["Cy", "Di"] { tab.visit(path_of(given, by_rind(30))) }
  before = book_text(tab) else panic("no book is saved")
  buttons = tab.texts(css(".compare button:not(:disabled)"))
  expect buttons.has("Forget Di")
  for button in buttons {
    var after = Set<Text?>()
    for is_double in [false, true] {
      if is_double { tab.double_click(button) } else { tab.click(button) }
      after.add(book_text(tab))
      tab.press("escape")
      store_book(tab, before)
      wait(1s)
      tab.click("Di")
    }

    expect (button, after.size) == (button, 1)
  }
}

test "the longest name fits on a phone" {
  tab = open_to_compare(going_by: :color)
  tab.resize(340, 660)
  tab.visit(path_of("W".repeat(24), by_rind(30)))
  for part in ["Your fruit", "Compare with a friend"] {
    tab.click(part)
    expect_to_fit(tab, width: 340)
  }
}
