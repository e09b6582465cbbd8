// Fingers and the mouse on a map.
import random
import test_tabs { BrowserTab, css }
import ./cast { links }
import ./players { play }
import ./compare_steps { open_to_compare, paste }
import ./game_steps { open_with }
import ./screen_steps { resize_to_phone }

with test_tabs

fn map() -> Text { css(".chart > svg") }

// Every map, and the button that leads to it from Everyone.
table Place | button: Str {
  own       | "Your fruit"
  friend    | "Ann"
  pair      | "Ann and Bo"
}

fn open_map(place: Place) -> BrowserTab {
  tab = open_with(play(3, (fruit, _) => 2 * fruit.size + fruit.color > 150))
  tab.click("Compare with a friend")
  paste(tab, links([:ann, :bo]))
  tab.click(css("button:not(.extremes *)", text: place.button))
  resize_to_phone(tab)
  for (axis, feature) in [("Across", "Size"), ("Up", "Color")] { tab.type(axis, feature) }
  tab
}

fn spot(tab: BrowserTab) -> Text { "{tab.value("Size")}, {tab.value("Color")}" }

// These take percentages of the map, across and up.
fn touch(tab: BrowserTab, across: F64, up: F64) { tab.finger_down(map(), across, 100.0 - up) }
fn slide(tab: BrowserTab, across: F64, up: F64) { tab.finger_move(map(), across, 100.0 - up) }

test "on a phone, a tap or a sideways drag moves the fruit, and a scroll doesn't" {
  set_time_limit(120s)
  tab = open_map(each(Place.all))
  touch(tab, 20.0, 70.0)
  tab.finger_up()
  expect spot(tab) == "20, 70"

  // The page is left with room to scroll, though the map is near its end.
  tab.scroll_by(map(), 0.0, -100.0)
  before = tab.bounding_box(map())
  touch(tab, 80.0, 65.0)
  slide(tab, 80.0, 65.0 + 100.0 * 180.0 / before.height)
  tab.finger_up()
  expect tab.bounding_box(map()).y < before.y - 50.0
  expect spot(tab) == "20, 70"

  touch(tab, 20.0, 50.0)
  slide(tab, 80.0, 50.0)
  expect spot(tab) == "80, 50"
  tab.finger_up()
  expect spot(tab) == "80, 50"
}

fn levels(tab: BrowserTab) -> List<Text> {
  ["Shape", "Size", "Color", "Rind"].map(feature => tab.value(feature))
}

test "a touch that scrolls leaves the fruit as it was, however it starts, and any other moves it" {
  set_time_limit(300s)
  tab = open_map(:own)
  var rng = random.new(1), scrolls = 0
  for round in 0..24 {
    for feature in ["Size", "Color", "Rind"] { tab.type(feature, "{rng.below(101)}") }
    tab.hover(map())
    (found, top) = (levels(tab), tab.bounding_box(map()).y)

    // A finger often wavers before it sets off, and it seldom goes straight.
    (across, up) = (rng.between(35, 65), rng.between(35, 65))
    touch(tab, F64(across), F64(up))
    slide(tab, F64(across + rng.between(-4, 4)), F64(up + rng.between(-1, 1)))
    (far, near) = (if rng.chance(0.5) { 30 } else { -30 }, rng.between(-15, 15))
    to = if round % 3 == 0 { (across + far, up + near) } else { (across + near, up + far) }
    slide(tab, F64(to.0), F64(to.1))
    tab.finger_up()

    if tab.bounding_box(map()).y == top {
      expect (round, spot(tab)) == (round, "{to.0}, {to.1}")
    } else {
      expect (round, levels(tab)) == (round, found)
      scrolls += 1
    }
  }

  expect 8 <= scrolls <= 16
}

test "the fruit doesn't stir while a finger sets off up the map" {
  tab = open_map(:own)
  found = levels(tab)
  touch(tab, 20.0, 30.0)
  for up in [31.0, 34.0, 90.0] {
    slide(tab, 20.0, up)
    expect levels(tab) == found
  }
}

test "a scroll that starts on a slider leaves the fruit as it was, and a tap or a drag moves it" {
  set_time_limit(120s)
  tab = open_map(:own)
  tab.type("Size", "77")
  tab.hover("Size")
  (found, box) = (levels(tab), tab.bounding_box("Size"))
  tab.finger_down("Size", 20.0, 8.0)
  for y in [7.0, 4.0, -60.0] { tab.finger_move("Size", 20.0, y) }
  tab.finger_up()
  expect tab.bounding_box("Size").y < box.y and levels(tab) == found

  tab.tap("Size")
  expect tab.value("Size") == "50"
  tab.finger_down("Size", 20.0, 8.0)
  tab.finger_move("Size", box.width - 1.0, 8.0)
  tab.finger_up()
  expect tab.value("Size") == "100"
}

test "the fruit follows the mouse at once, in any direction" {
  tab = open_map(:own)
  tab.point_at(map(), 80.0, 35.0)
  tab.pointer_down()
  for up in [66, 90] {
    tab.point_at(map(), 80.0, F64(100 - up))
    expect spot(tab) == "80, {up}"
  }

  tab.pointer_up()
}

test "a click moves the fruit, and one with the right button doesn't" {
  tab = open_to_compare()
  tab.click("Your fruit")
  for (axis, feature) in [("Across", "Size"), ("Up", "Color")] { tab.type(axis, feature) }
  tab.point_at(map(), 20.0, 30.0)
  tab.pointer_down()
  tab.pointer_up()
  expect spot(tab) == "20, 70"
  tab.point_at(map(), 80.0, 70.0)
  tab.right_click(map())
  expect spot(tab) == "20, 70"
}
