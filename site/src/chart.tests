// Fingers and the mouse on a map.
import test_tabs { BrowserTab, css }
import ./cast { links }
import ./players { play }
import ./tables { paste }
import ./visits { open_with }

with test_tabs

fn map() -> Text { css(".chart > svg") }

// Every map, and the button that leads to it from Everyone.
table Place | button: Str {
  own       | "Your fruit"
  friend    | "Ann"
  pair      | "Ann and Bo"
}

fn open_map(place: Place) -> BrowserTab {
  tab = open_with(play(3, (fruit, _) => 2 * fruit.size + fruit.color > 150))
  tab.click("Compare with a friend")
  paste(tab, links([:ann, :bo]))
  tab.click(css("button:not(.extremes *)", text: place.button))
  tab.resize(390, 800)
  for (axis, feature) in [("Across", "Size"), ("Up", "Color")] { tab.type(axis, feature) }
  tab
}

fn spot(tab: BrowserTab) -> Text { "{tab.value("Size")}, {tab.value("Color")}" }

// These take percentages of the map, across and up.
fn touch(tab: BrowserTab, across: F64, up: F64) { tab.finger_down(map(), across, 100.0 - up) }
fn slide(tab: BrowserTab, across: F64, up: F64) { tab.finger_move(map(), across, 100.0 - up) }

test "on a phone, a tap or a sideways drag moves the fruit, and a scroll doesn't" {
  set_time_limit(120s)
  tab = open_map(each(Place.all))
  touch(tab, 20.0, 70.0)
  tab.finger_up()
  expect spot(tab) == "20, 70"

  // The page is left with room to scroll, though the map is near its end.
  tab.scroll_by(map(), 0.0, -100.0)
  before = tab.bounding_box(map())
  touch(tab, 80.0, 65.0)
  slide(tab, 80.0, 65.0 + 100.0 * 180.0 / before.height)
  tab.finger_up()
  expect tab.bounding_box(map()).y < before.y - 50.0
  expect spot(tab) == "20, 70"

  touch(tab, 20.0, 50.0)
  slide(tab, 80.0, 50.0)
  expect spot(tab) == "80, 50"
  tab.finger_up()
  expect spot(tab) == "80, 50"
}
