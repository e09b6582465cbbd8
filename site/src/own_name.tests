// The player's own name, as several tabs see it.
import test_tabs { BrowserTab, css, open_tab }
import ./cast { Cast, links }
import ./link { Sorter }
import ./players { line_of, play }
import ./tables { open_to_compare, paste }
import ./visits { saved_game, sort }

with test_tabs

fn copy_by(tab: BrowserTab, button: Str) -> Text {
  tab.set_clipboard("")
  tab.click(button)
  tab.copied() else ""
}

fn pass_on(tab: BrowserTab) {
  for button in ["Pass this device", "Pass it on"] { tab.click(button) }
}

test "once the device is passed on in another tab, the first has the next player's name and link" {
  set_time_limit(180s)
  first = open_to_compare()
  first.type("Your name", "Pat")
  paste(first, links([:ann]))

  second = open_tab("/")
  second.click("Compare with a friend")
  pass_on(second)
  second.click("Start sorting")
  sort(second, 40, fruit => fruit.size > 30)
  for button in ["Show my fruit", "Compare with a friend"] { second.click(button) }
  second.type("Your name", "Sam")
  address = copy_by(second, "Copy my link")

  expect first.value("Your name") == "Sam" and copy_by(first, "Copy my link") == address
  first.click("Everyone")
  code = copy_by(first, "Copy the group’s link").cut('#').1 else panic("the link has no code")
  expect open_tab("/#{code}", browser: "phone").texts(css(".invitation b"))
    == ["Ann, Pat and Sam are waiting."]
}

test "a name that's given in another tab shows here, goes in my link, and is passed on" {
  first = open_to_compare()
  second = open_tab("/#line={Cast.ann.code}")
  second.type("Your name", "Pat")
  expect first.value("Your name") == "Pat"
  expect link.find_in(copy_by(first, "Copy my link")).sorters
    == [Sorter { name: "Pat", line: line_of(saved_game(first)) }]

  pass_on(second)
  expect first.texts(css(".invitation b")) == ["Ann and Pat are waiting."]
}

test "copying my link in a tab whose field I've left blank doesn't erase my name" {
  first = open_to_compare()
  paste(first, links([:ann]))
  second = open_tab("/#line={Cast.ann.code}")
  second.type("Your name", "Pat")
  first.click("Copy my link")
  pass_on(second)
  expect second.texts(css(".invitation b")) == ["Ann and Pat are waiting."]
}
