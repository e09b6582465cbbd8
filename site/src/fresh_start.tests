import json
import test_tabs { BrowserTab, css, open_tab }
import ./compare_steps { book_text, pass_on }
import ./friend { Friend }
import ./players { play }
import ./game_steps { game_key, open_with, saved_game, sort, start_sorting, turn_shown }

with test_tabs

test "starting over asks first, and the keys label nothing while it asks" {
  tab = start_sorting()
  sort(tab, 5, _ => true)
  first_game = saved_game(tab)
  tab.click("Start over")
  tab.press("left")
  tab.press("escape")
  expect saved_game(tab) == first_game

  tab.click("Start over")
  tab.click("Clear my calls")
  tab.click("Start sorting")
  sort(tab, 5, _ => true)
  expect turn_shown(tab) == "Fruit 6 of 40" and saved_game(tab).calls != first_game.calls
}

test "two friends take turns on one device, and the second sees their crate" {
  set_time_limit(120s)
  tab = open_with(play(3, (fruit, _) => fruit.color > 50))
  tab.click("Start an argument")
  tab.type("Your name", "Ada")
  pass_on(tab)
  expect tab.has_text(css(".invitation"), "Ada has drawn a line")

  tab.click("Start sorting")
  sort(tab, 40, fruit => fruit.color < 50)
  tab.click("Show my fruit")
  tab.click("Open your crate with Ada")
  expect tab.value("Your name") == ""
  expect tab.texts(css(".lead-lemons .tag")) == ["You: lemon", "Ada: melon"]
  expect (tab.attribute(css(".lead-lemons li:first-child svg"), "aria-label") else "").contains(
    "deep green"
  )
}

test "passing the device on keeps exactly the player's line, and declining changes nothing" {
  played = play(3, (fruit, _) => fruit.color > 70)
  tab = open_with(played)
  tab.click("Start an argument")
  tab.type("Your name", "Ada")
  tab.click("Pass this device")
  tab.press("escape")
  expect saved_game(tab) == played and tab.count(css("[aria-label=Friends]")) == 0

  pass_on(tab)
  kept = json.encode(Friend { name: "Ada", line: players.line_of(played) })
  expect book_text(tab)
    == some("\{\"name\":\"\",\"is_seated\":true,\"friends\":[{kept}],\"sent\":[]}")
}

test "no run of clicks, keys and reloads breaks a game in progress or its results" {
  set_time_limit(180s)
  start_sorting().run_random_steps(60)
  open_with(play(3, (fruit, _) => fruit.color > 50)).run_random_steps(60)
}

test "a yes that comes after another tab has passed the device on leaves the friend's game alone" {
  first = open_with(play(3, (fruit, _) => fruit.color > 50))
  first.click("Start an argument")
  first.click("Pass this device")

  second = open_tab("/")
  second.click("Start an argument")
  pass_on(second)
  second.click("Start sorting")
  sort(second, 5, _ => true)
  friends_game = saved_game(second)
  first.click("Pass it on")
  expect saved_game(first) == friends_game and turn_shown(first) == "Fruit 6 of 40"
}

// Chromium keeps 5 Mi characters for a site, and the page's runtime takes some for a note of its
// own.
const usable_storage = 5 * 1024 * 1024 - 160

// Takes all but this much of the room, as another page on the same site might.
fn fill_storage(tab: BrowserTab, room: Int) {
  keys = [game_key, "filler"]
  used = keys.sum(key => key.size + (tab.stored(:local, key) else "").size)
  tab.store(:local, "filler", "x".repeat(usable_storage - used - room))
}

fn pass_on_and_reload(tab: BrowserTab) {
  tab.click("Start an argument")
  pass_on(tab)
  tab.reload()
}

test "passing the device on keeps the player's line when the browser's storage is full" {
  tab = open_with(play(3, (fruit, _) => fruit.color > 50))
  fill_storage(tab, 0)
  pass_on_and_reload(tab)
  expect tab.is_visible("Somebody has drawn a line.")
}

// With none for the room, the browser refuses every write, even one that would free some.
test "however little can be saved, a player who passes the device on keeps their game or their line" {
  set_time_limit(120s)
  room = each(none, some(0), some(20), some(100), some(400))
  played = play(3, (fruit, _) => fruit.color > 50)
  tab = open_with(played)
  if room is some(size) { fill_storage(tab, size) } else { tab.set_storage_full(true) }
  pass_on_and_reload(tab)
  book = book_text(tab) else ""
  expect book.contains(json.encode(players.line_of(played))) or saved_game(tab) == played
}
