import test_tabs { BrowserTab, css, open_tab, wait }
import ./players
import ./screen_steps { shows }
import ./sketch
import ./game_steps { game_key, saved_game, sort, start_sorting, turn_shown }
import ./words

with test_tabs

test "the fruit on the scale is the one that gets the label, and it lands in that crate" {
  tab = start_sorting()
  var shown = List<Text>()
  for label in ["Melon", "Lemon", "Melon"] {
    shown.push(tab.attribute(css(".specimen svg"), "aria-label") else "")
    tab.click(label)
    wait(400ms)
  }

  calls = saved_game(tab).calls
  expect calls.map(call => words.describe(call.question.fruit)) == shown
  expect shown[0] == "tiny, pointed, yellow and dimpled"
  expect calls.map(call => call.answer) == [Label.melon, Label.lemon, Label.melon]
  expect tab.count(css(".bin.lemon .skin")) == 1 and tab.count(css(".bin.melon .skin")) == 2
  expect turn_shown(tab) == "Fruit 4 of 40" and tab.count(css(".progress .done")) == 3
}

test "a double click labels only one fruit" {
  tab = start_sorting()
  tab.double_click("Lemon")
  wait(1s)
  expect turn_shown(tab) == "Fruit 2 of 40"
}

test "no call is taken for 0.3 seconds after another, while that fruit is on its way" {
  tab = game_steps.open_with(players.play_up_to(3))
  tab.click("Melon")
  expect shows(tab, ".leaving.to-melon", saved_game(tab).calls[3].question.fruit)
  wait(250ms)
  tab.press("left")
  expect turn_shown(tab) == "Fruit 5 of 40"
  wait(60ms)
  expect tab.count(css(".leaving")) == 0
  tab.press("left")
  expect turn_shown(tab) == "Fruit 6 of 40"
}

test "each crate holds the fruit that were given its label, in order" {
  played = players.play_up_to(7)
  tab = game_steps.open_with(played)
  for (bin, turns) in [("lemon", [0, 3, 6].list()), ("melon", [1, 2, 4, 5].list())] {
    for i, turn in turns {
      expect tab.attribute(css(".bin.{bin} > svg > g:nth-of-type({i + 1}) .skin"), "d")
        == some(sketch.body_of(played.calls[turn].question.fruit).outline())
    }
  }
}

test "a slip can be taken back, and the same fruit returns" {
  tab = start_sorting()
  expect tab.is_disabled("Take that back")
  sort(tab, 10, fruit => fruit.size > 50)
  before = saved_game(tab)
  tab.click("Lemon")
  tab.click("Take that back")
  expect saved_game(tab) == before and turn_shown(tab) == "Fruit 11 of 40"
}

test "no fruit can be labeled between rounds, and taking a call back goes back a round" {
  tab = start_sorting()
  sort(tab, 8, fruit => fruit.size > 50)
  expect tab.is_focused("Bring them out") and tab.is_disabled("Lemon") and tab.is_disabled("Melon")
  expect tab.count(css(".specimen")) == 0 and turn_shown(tab) == "8 of 40 sorted"
  tab.click("Take that back")
  expect tab.is_visible("The morning delivery") and turn_shown(tab) == "Fruit 8 of 40"
  sort(tab, 1, _ => true)
  tab.click("Bring them out")
  expect tab.is_visible("The doubtful cases") and turn_shown(tab) == "Fruit 9 of 40"
}

test "a reload carries on with the same fruit" {
  tab = start_sorting()
  sort(tab, 11, fruit => fruit.color > 50)
  outline = tab.attribute(css(".specimen .skin"), "d")
  tab.reload()
  expect turn_shown(tab) == "Fruit 12 of 40"
  expect tab.attribute(css(".specimen .skin"), "d") == outline
}

test "two tabs share one game, and calls made in both at once each go to the fruit on show" {
  first = start_sorting()
  second = open_tab("/")
  first.click("Lemon")
  second.click("Melon")
  wait(1s)
  expect saved_game(first).calls.map(call => call.answer) == [Label.lemon, Label.melon]
  expect turn_shown(first) == "Fruit 3 of 40" and turn_shown(second) == "Fruit 3 of 40"
}

test "a tab that's out of date labels no fruit that it hasn't shown, and then catches up" {
  // The first is a turn further on, and the second has started over and got to the same turn.
  for newer in [players.play_up_to(34), players.play_up_to(33, seed: 2)] {
    tab = game_steps.open_with(players.play_up_to(33))
    game_steps.save_unheard(tab, newer)
    tab.click("Lemon")
    expect saved_game(tab) == newer
    expect shows(tab, ".specimen", newer.next_fruit() else panic("the game is over"))
    tab.close()
  }
}

test "a tab that's out of date joins the game that's under way, and doesn't replace it" {
  tab = open_tab("/")
  game_steps.save_unheard(tab, players.play_up_to(33))
  tab.click("Start sorting")
  expect saved_game(tab) == players.play_up_to(33) and turn_shown(tab) == "Fruit 34 of 40"
}

test "a tab's slate goes once another tab has gone past it" {
  first = game_steps.open_with(players.play_up_to(29))
  first.click("Lemon")
  expect first.is_visible("Try me")
  open_tab("/").click("Melon")
  wait(1s)
  expect not first.is_visible("Try me") and turn_shown(first) == "Fruit 32 of 40"
}

test "the game goes on when the browser can't save it" {
  tab = start_sorting()
  tab.set_storage_full(true)
  for _ in 0..3 {
    tab.click("Lemon")
    wait(400ms)
  }

  expect turn_shown(tab) == "Fruit 4 of 40"
}

test "a saved game that has been damaged gives a fresh start" {
  tab = open_tab("/")
  tab.store(:local, game_key, `{"game":{"seed":1,"calls":[],"waiting":null}}`)
  tab.reload()
  tab.click("Start sorting")
  expect turn_shown(tab) == "Fruit 1 of 40"
}

fn answers(tab: BrowserTab) -> Text {
  saved_game(tab).calls.map(call => call.answer.name).join(" ")
}

test "the arrows and the initials label fruit, and Backspace takes a call back" {
  tab = start_sorting()
  for key in ["left", "right", "m", "l", "l", "backspace"] {
    tab.press(key)
    wait(400ms)
  }

  expect answers(tab) == "lemon melon melon lemon"
}

test "a key that's held down labels one fruit" {
  tab = start_sorting()
  tab.key_down("right")
  wait(1s)
  tab.key_repeat("right")
  wait(1s)
  tab.key_up("right")
  expect answers(tab) == "melon"
}

test "the keys label nothing while the slate is up" {
  tab = start_sorting()
  sort(tab, 8, _ => true)
  tab.press("left")
  expect saved_game(tab).calls.size == 8
}

fn drag_by(tab: BrowserTab, pixels: F64) {
  tab.point_at(css(".specimen"), 150.0, 150.0)
  tab.pointer_down()
  tab.point_at(css(".specimen"), 150.0 + pixels, 150.0)
}

test "a swipe labels the fruit as its tag says, and a short one does nothing" {
  tab = start_sorting()
  for (pixels, tag) in [(-90.0, "Lemon"), (30.0, ""), (90.0, "Melon")] {
    wait(400ms)
    drag_by(tab, pixels)
    expect tab.texts(css(".specimen .tag")).join("") == tag
    tab.pointer_up()
  }

  expect answers(tab) == "lemon melon"
}

test "a swipe that a key interrupts doesn't label the next fruit" {
  tab = start_sorting()
  wait(400ms)
  drag_by(tab, 90.0)
  tab.press("left")
  wait(400ms)
  tab.pointer_up()
  expect answers(tab) == "lemon"
}

test "a swipe that the phone interrupts labels nothing, even at the next touch" {
  tab = start_sorting()
  wait(400ms)
  tab.finger_down(css(".specimen"), 150.0, 150.0)
  tab.finger_move(css(".specimen"), 240.0, 150.0)
  expect tab.texts(css(".specimen .tag")) == ["Melon"]
  tab.cancel_touch()
  tab.tap(css(".specimen"))
  expect answers(tab) == "" and tab.count(css(".specimen .tag")) == 0
}

test "on a small phone the fruit and both crates are in view, even under the envelopes" {
  tab = game_steps.open_with(players.play_up_to(33))
  tab.resize(360, 660)
  crate = tab.bounding_box("Melon")
  expect crate.y + crate.height <= 660.0 and not tab.overflows_horizontally(css("html"))
}

fn expect_all_in_view(tab: BrowserTab, height: F64) {
  wait(1s)
  for box in tab.bounding_boxes(css(".awning, main, .counter :is(h1, p, li, button, .scale)")) {
    expect box.y >= 0.0 and box.y + box.height <= height
  }

  expect not tab.overflows_horizontally(css("html"))
}

test "on a phone held sideways the counter is in view, though the first screen was scrolled" {
  tab = open_tab("/")
  tab.resize(844, 390)
  tab.click("Start sorting")
  expect_all_in_view(tab, 390.0)
}

test "on a phone held sideways the counter is in view in each round, and at each slate" {
  set_time_limit(120s)
  tab = game_steps.open_with(players.play_up_to(each(7, 29, 39)))
  tab.resize(844, 390)
  expect_all_in_view(tab, 390.0)
  tab.click("Lemon")
  expect tab.count(css(".slate")) == 1
  expect_all_in_view(tab, 390.0)
}

test "the scale draws and weighs the fruit that's waiting" {
  played = players.play_up_to(17)
  tab = game_steps.open_with(played)
  fruit = played.next_fruit() else panic("the game is over")
  expect shows(tab, ".specimen", fruit)
  expect tab.texts(css(".machine text")) == ["{words.grams(fruit).with_commas()} g"]
  expect (tab.attribute(css(".needle"), "style") else "").contains(
    "rotate: {2 * fruit.size - 100}deg"
  )
}

test "Backspace after the thirtieth call doesn't bring out a fruit as if it had been taken back" {
  tab = game_steps.open_with(players.play_up_to(29))
  tab.press("left")
  tab.press("backspace")
  expect tab.is_visible("Try me") and turn_shown(tab) == "30 of 40 sorted"
}

test "a key does just what its button does, and nothing if that's disabled" {
  set_time_limit(120s)
  turn = each(3, 7, 28, 29, 30, 39)
  for (key, button) in [("left", "Lemon"), ("right", "Melon"), ("backspace", "Take that back")] {
    var screens = List<Text>()
    for is_by_key in [true, false] {
      tab = game_steps.open_with(players.play_up_to(turn))
      tab.click("Lemon")
      wait(400ms)
      if is_by_key { tab.press(key) } else if tab.is_enabled(button) { tab.click(button) }
      screens.push(tab.screen())
      tab.close()
    }

    expect screens[0] == screens[1]
  }
}
