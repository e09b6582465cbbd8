import test_tabs { BrowserTab, css }
import ./game
import ./players { play }
import ./sketch
import ./game_steps { open_with }

with test_tabs

fn by_size_and_color() -> game.Game { play(3, (fruit, _) => 2 * fruit.size + fruit.color > 150) }

fn verdict(tab: BrowserTab) -> Text { tab.texts(css(".verdicts")).join("") }

test "the fruit starts on the line, and a slider tips it to either side" {
  tab = open_with(by_size_and_color())
  expect verdict(tab) == "You: on the line" and tab.is_disabled("Put it back")
  tab.type("Size", "90")
  expect verdict(tab) == "You: melon" and tab.attribute(css(".ring"), "cx") == some("90")
  tab.type("Size", "10")
  expect verdict(tab) == "You: lemon"
  tab.click("Put it back")
  expect verdict(tab) == "You: on the line"
}

test "the map draws the player's line, with melons on its large side" {
  tab = open_with(by_size_and_color())
  own = players.line_of(by_size_and_color())
  size_at = [0, 100].map(color => {
    F64(own.pivot.size) + F64(own.weights.color * (own.pivot.color - color)) / F64(own.weights.size)
  })

  (bottom, top) = ("{size_at[0].to_fixed(1)},100.0", "{size_at[1].to_fixed(1)},0.0")
  expect tab.attribute(css("polyline.solid"), "points") == some("{bottom} {top}")
  expect (tab.attribute(css("polygon.melon"), "points") else "").contains("100.0,100.0 100.0,0.0")
}

test "choosing the other axis's feature swaps the axes" {
  tab = open_with(by_size_and_color())
  expect tab.texts(css(".axis")) == ["yellow green", "small large"]
  tab.type("Across", "Color")
  expect tab.texts(css(".axis")) == ["small large", "yellow green"]
  tab.type("Up", "Rind")
  expect tab.texts(css(".axis")) == ["dimpled striped", "yellow green"]
}

test "a press on the map moves the fruit there, and the pointer leaves it once it's let go" {
  tab = open_with(by_size_and_color())
  map = css(".chart > svg")
  tab.point_at(map, 80.0, 30.0)
  tab.pointer_down()
  tab.pointer_up()
  tab.point_at(map, 5.0, 5.0)
  expect tab.value("Size") == "80" and tab.value("Color") == "70"
}

test "turning a feature that isn't on the map redraws the map's fruit, and moves the line" {
  tab = open_with(play(3, (fruit, _) => 2 * fruit.size + 2 * fruit.color + fruit.rind > 250))
  tab.type("Rind", "0")
  dimpled = tab.attribute(css("polyline.solid"), "points")
  expect tab.count(css(".chart .stripes[opacity='0']")) == 36
  tab.type("Rind", "100")
  expect tab.count(css(".chart .stripes[opacity='1']")) == 36
  expect tab.attribute(css("polyline.solid"), "points") != dimpled
}

test "the map's fruit and its ring are where the axes say" {
  tab = open_with(by_size_and_color())
  for feature in ["Shape", "Color", "Rind"] { tab.type(feature, "20") }
  expect tab.attribute(css(".ring"), "cy") == some("80")
  bottom_right = Fruit { shape: 20, size: 92, color: 8, rind: 20 }
  expect tab.attribute(css(".chart g[transform^='translate(92 92)'] .skin"), "d")
    == some(sketch.body_of(bottom_right).outline())
}
