import test_tabs { css, open_tab, wait }

with test_tabs

test "the fruit in the middle of the shelf keep turning, and those at its ends stay put" {
  tab = open_tab("/")
  middle = tab.attribute(css(".shelf > :nth-child(3) .skin"), "d")
  end = tab.attribute(css(".shelf > :nth-child(1) .skin"), "d")
  wait(1s)
  expect tab.attribute(css(".shelf > :nth-child(3) .skin"), "d") != middle
  expect tab.attribute(css(".shelf > :nth-child(1) .skin"), "d") == end
}

test "the page stays light on a device that's dark" {
  tab = open_tab("/")
  tab.set_dark_mode(true)
  expect tab.count(css(".light main")) == 1
}
