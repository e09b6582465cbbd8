import test_tabs { css, wait }
import ./fruit { Label }
import ./players
import ./game_steps { saved_game, sort, start_sorting }
import ./words

with test_tabs

test "each envelope opens on the guess that was saved before the call, as a hit or a miss" {
  set_time_limit(120s)
  tab = start_sorting()
  sort(tab, 30, fruit => fruit.size > 50)
  tab.click("Try me")

  var expected = List<Text>()
  for i in 0..10 {
    expect tab.count(css(".sealed")) == 1 and tab.texts(css(".sealed")) == [""]
    guess = players.sealed_guess(saved_game(tab))
    other = if guess == :lemon { Label.melon } else { Label.lemon }
    (answer, outcome) = if i is 0 | 4 | 9 { (other, "Miss") } else { (guess, "Hit") }
    tab.click(answer.title)
    wait(400ms)

    expected.push("{guess.name} {outcome}")
    expect tab.texts(css(".opened")) == expected
    expect tab.texts(css(".news")) == [
      "{outcome}! On that last one, the grocer guessed {guess.name} and you said {answer.name}.",
    ]
  }

  expect tab.count(css(".opened.hit")) == 7 and tab.count(css(".opened.miss")) == 3
  expect tab.is_visible("The grocer had 7 hits and 3 misses, and has one more fruit to show you.")
}

// test/sealed_guess.py compares all of the markup too.
test "the screen reads the same whichever guess is sealed, until the envelope opens" {
  for turn in [30, 34, 39] {
    played = players.play_up_to(turn)
    var before = Set<Text>(), after = Set<Text>()
    for world in [played, players.with_other_guess(played)] {
      tab = game_steps.open_with(world)
      before.add(tab.screen())
      tab.click("Lemon")
      after.add(tab.texts(css(".opened")).last() else "")
      tab.close()
    }

    expect before.size == 1 and after == Set.of<Text>(["lemon Hit", "melon Miss"])
  }
}

test "while a fruit is in flight, the screen reads the same whichever guess is sealed for the next" {
  set_time_limit(120s)
  played = players.play_up_to(each(30, 38))
  label = each(Label.lemon, Label.melon)

  // Another seed brings out another fruit after the same calls, and so perhaps the other guess.
  var screens = Map<Label, Text>()
  for seed in 0..40 {
    if screens.size == 2 { break }
    tab = game_steps.open_with(players.with_seed(played, u32(seed)))
    tab.click(label.title)
    expect tab.count(css(".leaving")) == 1
    next = saved_game(tab).next_fruit() else panic("the game is over")
    grams = words.grams(next)
    screens[players.sealed_guess(saved_game(tab))] = tab.screen()
      .replace("({words.describe(next)})", "(the fruit)")
      .replace("({grams} grams)", "(its weight)")
      .replace("{grams.with_commas()} g", "its weight")
    tab.close()
  }

  expect screens.size == 2 and screens[:lemon] == screens[:melon]
}

test "neither a reload nor taking back gets another guess" {
  set_time_limit(120s)
  tab = start_sorting()
  sort(tab, 32, fruit => fruit.rind > 40)
  before = saved_game(tab)
  expect tab.is_disabled("Take that back")
  tab.press("backspace")
  tab.reload()
  expect saved_game(tab) == before
  expect tab.count(css(".opened")) == 2 and tab.count(css(".unwritten")) == 7
}

test "the call that seals the first guess can't be taken back" {
  tab = game_steps.open_with(players.play_up_to(29))
  expect tab.is_enabled("Take that back")
  tab.click("Lemon")
  before = saved_game(tab)
  expect tab.is_visible("Try me") and tab.is_disabled("Take that back")
  tab.press("backspace")
  expect saved_game(tab) == before
}
