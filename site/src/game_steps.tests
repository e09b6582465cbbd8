// Steps that the page tests share, for opening, playing and saving a game.
import json { Json }
import test_tabs { BrowserTab, css, open_tab, wait }
import ./fruit { Fruit }
import ./game { Game }

// Games that people have already saved are under this exact key.
pub const game_key = "lemon-melon.game"

data Saved { game: Game }
Saved is Json

pub fn saved_game(tab: BrowserTab) -> Game {
  text = tab.stored(:local, game_key) else panic("no game is saved")
  (json.try_decode<Saved>(text) else panic("the saved game can't be read")).game
}

pub fn start_sorting() -> BrowserTab {
  tab = open_tab("/")
  tab.click("Start sorting")
  tab
}

pub fn turn_shown(tab: BrowserTab) -> Text { tab.texts(css(".count")).join("") }

// Makes some calls by a rule, going past any slate that comes before one.
pub fn sort(tab: BrowserTab, count: Int, is_melon: fn(Fruit) -> Bool) {
  for _ in 0..count {
    if tab.count(css(".slate")) > 0 { tab.click(css(".slate button")) }
    fruit = saved_game(tab).next_fruit() else panic("the game is over")
    tab.click(if is_melon(fruit) { "Melon" } else { "Lemon" })
    wait(400ms)
  }
}

// Saves a game as another tab would.
pub fn save_game(tab: BrowserTab, game: Game) {
  tab.store(:local, game_key, json.encode(Saved { game }))
}

// Saves a game as another tab would, while this one is frozen and doesn't hear of it.
pub fn save_unheard(tab: BrowserTab, game: Game) {
  tab.store(:local, game_key, json.encode(Saved { game }), is_heard: false)
}

// Opens the page on a game that's been played already.
pub fn open_with(game: Game) -> BrowserTab {
  tab = open_tab("/")
  save_game(tab, game)
  tab.reload()
  tab
}
