import random
import test_tabs { BrowserTab, css }
import ./fruit { Level }
import ./link
import ./players { play }
import ./regulars { regulars }
import ./screen_steps { expect_to_fit, resize_to_phone, shows }
import ./specimens
import ./game_steps { open_with, sort, start_sorting }

with test_tabs

fn pictured(tab: BrowserTab, within: Str) -> Text {
  tab.attribute(css("{within} .picture"), "aria-label") else ""
}

test "someone who sorts by size from start to finish is told so, and gets a fruit of that size" {
  set_time_limit(120s)
  tab = start_sorting()
  sort(tab, 40, fruit => fruit.size >= 70)
  tab.click("Show my fruit")
  expect tab.texts(css(".sway h2")) == ["You go by size"]
  expect pictured(tab, ".prize").starts_with("largish, ")
  expect tab.texts(css(".repeats h2")) == ["You held to 4 of 4 calls"]
  expect tab.count(css(".cousins li")) == 4

  tab.reload()
  expect tab.is_visible("Your most ambiguous fruit")
}

test "the shares are the line's, largest first, each with its direction" {
  played = play(3, (fruit, _) => 2 * (100 - fruit.color) + fruit.rind > 150)
  tab = open_with(played)
  weights = players.line_of(played).weights
  expect tab.texts(css(".sway li"))[..2]
    == ["Color {-weights.color}% yellow says melon", "Rind {weights.rind}% striped says melon"]
  expect tab.texts(css(".sway li small"))[2..] == ["hardly matters", "hardly matters"]
  expect (tab.attribute(css(".sway li:first-child i"), "style") else "").contains(
    "width: {-weights.color}%"
  )
}

test "someone who goes by size alone isn't told for sure that shape sways them" {
  tab = open_with(play(22, (fruit, _) => fruit.size > 50))
  expect tab.texts(css(".sway li"))[1] == "Shape 11% pointed may say melon, or it may be chance"
}

test "players who go by one feature are told for sure of that one, and of no other" {
  set_time_limit(300s)
  var rng = random.new(1), doubts = 0
  for seed in 0..32 {
    (used, limit, is_forward) = (Feature.all[seed % 4], rng.between(20, 80), rng.chance(0.5))
    tab = open_with(play(u32(seed), (fruit, _) => (fruit.level(used) > limit) == is_forward))
    said = tab.texts(css(".sway li small"))
    expect (seed, said.filter(it => it.ends_with("says melon")))
      == (seed, ["{if is_forward { used.high } else { used.low }} says melon"].list())
    doubts += said.count(it => it.ends_with("or it may be chance"))
    tab.close()
  }

  expect doubts > 0
}

test "a share from 10% to 19% may be chance, and all of those words fit on a phone" {
  (seed, size, color, of_color) = each(
    (1656, 61, 20, "green says melon"),
    (1448, 62, 19, "green may say melon, or it may be chance"),
  )

  tab = open_with(play(u32(seed), (fruit, _) => {
    61 * fruit.size + 20 * fruit.color - 10 * fruit.shape + 9 * fruit.rind > 4000
  }))

  resize_to_phone(tab)
  expect tab.texts(css(".sway h2")) == ["You go by size"]
  expect tab.texts(css(".sway li")) == [
    "Size {size}% large says melon",
    "Color {color}% {of_color}",
    "Shape 10% pointed may say melon, or it may be chance",
    "Rind 9% hardly matters",
  ]

  expect_to_fit(tab)
}

test "the guesses and the repeats are listed as they went" {
  // This player says lemon until the very last call, so the grocer guesses lemon every time.
  tab = open_with(play(3, (_, turn) => turn == 39))
  expect tab.texts(css(".guesses h2")) == ["The grocer had 9 hits and 1 miss"]
  expect tab.texts(css(".guesses li")) == List<Text>.filled(9, "Lemon Hit") + ["Melon Miss"]
  expect tab.count(css(".guesses .hit")) == 9 and tab.count(css(".guesses .miss")) == 1

  wavering = open_with(play(3, (_, turn) => turn is 4 | 9 | 20))
  expect wavering.texts(css(".repeats h2")) == ["You held to 3 of 4 calls"]
  expect wavering.texts(css(".repeats li"))[..3]
    == ["Melon and then Lemon", "Melon and then Melon", "Lemon and then Lemon"]

  // This one changes their mind the other way, twice.
  expect open_with(play(3, (_, turn) => turn is 15 | 29)).texts(css(".repeats h2"))
    == ["You held to 2 of 4 calls"]
}

test "someone to whom everything is a lemon has a line too" {
  tab = open_with(play(3, (_, _) => false))
  expect pictured(tab, ".prize") == "huge, round, deep green and boldly striped"
  expect tab.has_text(css(".prize"), "they were all lemons") and tab.count(css(".sway")) == 0
}

fn expect_no_blame(tab: BrowserTab, on_screen: Str) {
  screen = tab.screen().lower_ascii()
  expect screen.contains(on_screen)
  for word in ["wrong", "correct", "mistake", "error", "accura", "score", "should"] {
    expect not screen.contains(word)
  }
}

test "no way of sorting is called wrong" {
  set_time_limit(120s)
  games = [
    play(1, (fruit, _) => fruit.size + fruit.color < 100),
    play(2, (_, turn) => turn % 2 == 0),
    play(3, (_, _) => true),
  ]

  for played in games {
    tab = open_with(played)
    expect_no_blame(tab, "your most ambiguous fruit")
    tab.click("Compare with a friend")
    expect_no_blame(tab, "where your lines part")
    tab.close()
  }
}

test "nothing is called wrong at the counter, in a round or after it, for either answer" {
  set_time_limit(120s)
  for (turn, slate) in [(7, "bring them out"), (29, "try me"), (39, "show my fruit")] {
    for label in ["Lemon", "Melon"] {
      tab = open_with(players.play_up_to(turn))
      expect_no_blame(tab, "fruit {turn + 1} of 40")
      tab.click(label)
      expect_no_blame(tab, slate)
      tab.close()
    }
  }
}

test "each picture is of the fruit that its caption is about" {
  played = play(3, (fruit, _) => fruit.size + fruit.rind > 120)
  tab = open_with(played)
  line = players.line_of(played)
  expect shows(tab, ".prize", line.pivot)
  expect tab.has_text(css(".prize .lead"), "weighs {words.grams(line.pivot)} g.")
  for i in 0..10 {
    expect shows(tab, ".guesses li:nth-child({i + 1})", played.calls[30 + i].question.fruit)
  }

  for i, cousin in portrait.cousins(line) {
    expect shows(tab, ".cousins li:nth-child({i + 1})", cousin)
  }

  for i, turn in [4, 9, 13, 18] {
    expect shows(tab, ".repeats li:nth-child({i + 1})", played.calls[turn].question.fruit)
  }
}

test "the calls that the line matches are counted" {
  // This player's only melon comes back as a repeat and is a lemon, which no line can match twice.
  tab = open_with(play(3, (_, turn) => turn == 4))
  expect tab.has_text(css(".sway"), "matches 39 of your 40 calls, and the rest is subtler")
}

test "someone whose only melon was the plain one isn't told that a touch would make another" {
  // The line that's fitted to these calls has no fruit on its melon side.
  tab = open_with(play(3, (_, turn) => turn == 1))
  expect pictured(tab, ".prize") == "huge, round, deep green and boldly striped"
  expect not tab.has_text(css(".prize"), "a touch the other")
  expect tab.has_text(css(".prize"), "couldn’t find a way to set your melons apart")
}

test "someone whose one odd call can't be set apart isn't told what they go by" {
  is_odd_one_melon = each(true, false)
  tab = open_with(play(3, (_, turn) => (turn == 20) == is_odd_one_melon))
  expect tab.has_text(css(".prize"), "runs along the very end of the stall")
  expect tab.count(css(".prize .picture")) == 1 and tab.count(css(".chart")) == 1
  expect tab.count(css(".guesses li")) == 10 and tab.count(css(".repeats li")) == 4
  expect tab.has_text(css(".results"), "matches 39 of your 40 calls")
  for phrase in ["You go by", "You weigh a bit of everything", "%", "says melon", "estimates"] {
    expect not tab.has_text(css(".results"), phrase)
  }
}

test "someone who calls a fruit a melon when its size is over 50 is told so, with four shares" {
  tab = open_with(play(3, (fruit, _) => fruit.size > 50))
  expect tab.texts(css(".sway h2")) == ["You go by size"] and tab.count(css(".sway .number")) == 4
  expect tab.has_text(css(".sway"), "These are estimates. The grocer’s line matches 39 of your 40")
}

test "a player is told what they go by exactly when their line sets some fruit apart" {
  set_time_limit(180s)
  is_rare_one_melon = each(true, false)
  var rng = random.new(1), kinds = Set<(Bool, Bool)>()
  for seed in 0..12 {
    // The rare label goes to a few fruit at random, or to those in one corner of the stall.
    turns = List.filled_by(seed, _ => rng.below(40))
    played = play(u32(seed), (fruit, turn) => {
      is_rare = if seed < 8 { turns.has(turn) } else { fruit.size + fruit.color > 90 + 9 * seed }
      is_rare == is_rare_one_melon
    })

    line = players.line_of(played)
    sets_apart = Set.of(specimens.corners().filter_map(corner => line.label(corner))).size == 2
    gave_both = Set.of(played.calls.map(call => call.answer)).size == 2
    kinds.add((sets_apart, gave_both))

    tab = open_with(played)
    screen = tab.screen()
    said = [
      screen.contains("You go by") or screen.contains("You weigh a bit of everything"),
      screen.contains("%"),
      screen.contains("says melon"),
    ]

    expect (seed, said) == (seed, [sets_apart; 3])
    expect tab.count(css(".sway .bar")) == if sets_apart { 4 } else { 0 }
    matched = played.calls.count(call => line.label(call.question.fruit) == some(call.answer))
    expect screen.contains("matches {matched} of your 40 calls") == gave_both
    tab.close()
  }

  expect kinds.size == 3
}

// What a line says of the fruit that are one level from its most ambiguous one.
fn labels_a_touch_away(line: Line) -> Set<Label> {
  var labels = Set<Label>()
  for feature in Feature.all {
    for touch in [-1, 1] {
      var moved = line.most_ambiguous()
      level = Level.of(moved.level(feature) + touch) else continue
      moved.set(feature, level)
      if line.label(moved) is some(label) { labels.add(label) }
    }
  }

  labels
}

test "the caption says that a touch tips the fruit either way exactly when one does" {
  set_time_limit(120s)
  (every_nth, is_melon) = (each(2, 3, 4, 6, 10, 40), each(true, false))
  played = play(u32(every_nth), (_, turn) => (turn % every_nth == 1) == is_melon)
  labels = labels_a_touch_away(players.line_of(played))
  tab = open_with(played)
  expect tab.has_text(css(".prize"), "a touch the other") == (labels.size == 2)
  for label in Label.all {
    expect tab.has_text(css(".prize"), "set your {label.name}s apart") == not labels.has(label)
  }
}

test "Show my fruit shows it, even if a friend's link has just come" {
  tab = open_with(players.play_up_to(39))
  tab.click("Lemon")
  tab.visit("/#line={link.encode(regulars[0].sorter())}")
  tab.click("Show my fruit")
  expect tab.is_visible("Your most ambiguous fruit")
}

test "a game ends with its fruit, whatever this tab was showing before" {
  set_time_limit(120s)
  tab = open_with(play(3, (fruit, _) => fruit.color > 50))
  if each(false, true) { tab.visit("/#line={link.encode(regulars[0].sorter())}") }
  tab.click(each("Your fruit", "Compare with a friend"))

  // Another tab starts over, and this one makes the last call.
  open_with(players.play_up_to(39)).close()
  tab.click("Lemon")
  tab.click("Show my fruit")
  expect tab.is_visible("Your most ambiguous fruit")
}
