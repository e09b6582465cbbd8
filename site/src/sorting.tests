import test_tabs { BrowserTab }
import ./compare_steps { book_text }
import ./players { play_up_to }
import ./game_steps { open_with, save_unheard, saved_game }

with test_tabs

// Every way to change a game, how far along a game has to be for it, and the buttons to press.
table Deed  | turn: Int | buttons: List<Text> {
  label     | 12        | ["Lemon"]
  take_back | 12        | ["Take that back"]
  give_up   | 12        | ["Start over", "Clear my calls"]
  play_anew | 40        | ["Start over", "Clear my calls"]
  pass_on   | 40        | ["Start an argument", "Pass this device", "Pass it on"]
}

// Another tab has gone on, gone back or started again.
fn games_other_than(shown: Game) -> List<Game> {
  turn = shown.calls.size
  games = [play_up_to(13), play_up_to(11), play_up_to(40), play_up_to(turn, seed: 2)]
  games.filter(other => other != shown)
}

fn expect_untouched(tab: BrowserTab, game: Game) {
  expect saved_game(tab) == game and book_text(tab) is none
}

test "nothing that's done in a tab that's out of date touches a game that it hasn't shown" {
  set_time_limit(120s)
  deed = each(Deed.all)
  shown = play_up_to(deed.turn)
  for newer in games_other_than(shown) {
    tab = open_with(shown)
    save_unheard(tab, newer)
    for button in deed.buttons { tab.click(button) }
    expect_untouched(tab, newer)
    tab.close()
  }
}

test "a yes is only for the game that was on show when it was asked, and says so otherwise" {
  set_time_limit(120s)
  for deed in [Deed.give_up, Deed.play_anew, Deed.pass_on] {
    shown = play_up_to(deed.turn)
    for newer in games_other_than(shown) {
      tab = open_with(shown)
      yes = deed.buttons.size - 1
      for button in deed.buttons[..yes] { tab.click(button) }
      open_with(newer).close()
      tab.click(deed.buttons[yes])
      expect_untouched(tab, newer)
      expect tab.is_visible("Your game has changed in another tab, so it hasn’t been cleared here.")
      tab.close()
    }
  }
}

test "a game that the browser couldn't save isn't taken for another tab's" {
  tab = open_with(play_up_to(12))
  tab.set_storage_full(true)
  tab.click("Lemon")
  for _ in 0..2 { tab.click("Take that back") }
  expect game_steps.turn_shown(tab) == "Fruit 12 of 40"
  tab.click("Start over")
  tab.click("Clear my calls")
  expect tab.is_visible("Start sorting")
}
