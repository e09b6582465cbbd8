import test_tabs { BrowserTab, css }
import ./cast { Cast, links, path_of }
import ./compare_steps { open_to_compare, paste, rename_to }
import ./fruit { Fruit }
import ./game { Game }
import ./players { play }
import ./regulars { regulars }
import ./game_steps { open_with }
import ./screen_steps { shows }
import ./line { Line }

with test_tabs

fn pictures_in(tab: BrowserTab, side: Str) -> List<Text> {
  List.filled_by(tab.count(css("{side} li")), i => {
    tab.attribute(css("{side} li:nth-child({i + 1}) svg"), "aria-label") else ""
  })
}

test "someone who goes by color disputes the huge yellow fruit and the tiny green with the porter" {
  tab = open_to_compare(going_by: :color)
  tab.click("The porter")
  expect tab.texts(css(".lead-lemons .tag")) == ["You: lemon", "The porter: melon"]
  expect tab.texts(css(".lead-melons .tag")) == ["You: melon", "The porter: lemon"]

  (lemons, melons) = (pictures_in(tab, ".lead-lemons"), pictures_in(tab, ".lead-melons"))
  expect lemons.size == 6 and lemons.all(it => it.starts_with("huge") and it.contains("yellow"))
  expect melons.size == 6 and melons.all(it => it.contains(" green and"))
  expect melons.all(it => it.starts_with("tiny") or it.starts_with("smallish"))

  tab.type("Size", "100")
  tab.type("Color", "0")
  expect tab.texts(css(".verdicts .tag")) == ["You: lemon", "The porter: melon"]
  expect tab.attribute(css("polyline.dashed"), "points") == some("55.0,100.0 55.0,0.0")
}

test "the crate's pictures are of the fruit that were packed for each side" {
  played = play(3, (fruit, _) => fruit.color > 50)
  tab = open_with(played)
  tab.click("Compare with a friend")
  tab.click("The porter")
  (own, porter) = (players.line_of(played), regulars[1].line)
  for (side, lemons, melons) in [(".lead-lemons", own, porter), (".lead-melons", porter, own)] {
    packed = crate.pack(crate.stock(), lemons, melons).fruits
    expect packed.size == 6 and tab.count(css("{side} li")) == 6
    for i, fruit in packed { expect shows(tab, "{side} li:nth-child({i + 1})", fruit) }
  }
}

test "the share in dispute is counted over the whole stock" {
  tab = open_with(play(3, (_, _) => false))
  tab.click("Compare with a friend")
  tab.click("The porter")

  // The porter's melons are five sizes of eleven, less the one fruit that's on this player's line.
  expect tab.texts(css("h1")) == ["The porter and you would dispute 45% of the stock"]
  expect tab.has_text(css(".dispute"), "opposite labels to 6,654 of the 14,641 fruit")

  // The player's line just touches the top right corner, and so both of its ends are there.
  expect tab.attribute(css("polygon.disputed[points*=',']"), "points")
    == some("55.0,100.0 100.0,100.0 100.0,0.0 100.0,0.0 55.0,0.0")
  expect tab.texts(css(".lead-melons .straw")) == ["Nothing but straw on this side."]
}

test "disputes are counted whichever way round they go" {
  tab = open_with(play(3, (_, _) => true))
  tab.click("Compare with a friend")
  tab.click("The porter")

  // The porter's lemons are six sizes of eleven, less the one fruit that's on this player's line.
  expect tab.has_text(css(".dispute"), "opposite labels to 7,985 of the 14,641 fruit")
  expect tab.texts(css(".lead-lemons .straw")) == ["Nothing but straw on this side."]
}

fn crate_with(played: Game, theirs: Line) -> BrowserTab {
  tab = open_with(played)
  tab.visit(path_of("Cy", theirs))
  tab
}

test "two friends whose disputes all fall between the stock's sizes aren't told that they have none" {
  theirs = players.line_of(play(6, (fruit, _) => fruit.size > 46))
  tab = crate_with(play(87, (fruit, _) => fruit.size > 47), theirs)
  tab.type("Size", "45")
  expect tab.texts(css(".verdicts .tag")) == ["You: melon", "Cy: lemon"]
  expect tab.texts(css("h1")) == ["Cy and you would dispute 0% of the stock"]
}

test "nobody is told that there's nothing to dispute while some fruit is in dispute" {
  set_time_limit(120s)
  (bar, shift) = (each(-1, 47, 100), each(2, 5))
  played = play(87, (fruit, _) => fruit.size > bar)
  own = players.line_of(played)

  // The friend's line is parallel to the player's, and there's a fruit between the two.
  inward = if own.pivot.size < 50 { 1 } else { -1 }
  theirs = Line { ..own, pivot: Fruit { ..own.pivot, size: own.pivot.size + inward * shift } }
  between = Fruit { ..own.pivot, size: own.pivot.size + inward }
  expect own.lean(between) * theirs.lean(between) < 0
  expect crate_with(played, theirs).has_text(css("h1"), "of the stock")
}

test "the fruit that I've turned stays while its friend is renamed, and goes back for another" {
  tab = open_to_compare()
  for friend in [Cast.bo, Cast.ann] { paste(tab, links([friend])) }
  tab.type("Rind", "90")
  rename_to(tab, "Ann", "Annie")
  expect tab.value("Rind") == "90"
  tab.click("Bo")
  expect tab.is_disabled("Put it back") and tab.value("Rind") != "90"
}
