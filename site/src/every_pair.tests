import test_tabs { BrowserTab, css, open_tab }
import ./cast { Cast, link_of, links, some_lines }
import ./crate
import ./compare_steps { open_to_compare, open_with_group, pass_on, paste, toggle, who_is_seated }
import ./game_steps { sort }
import ./screen_steps { expect_to_fit, heading, resize_to_phone, shows }

with test_tabs

fn rows(tab: BrowserTab) -> List<Text> { tab.texts(css(".pairs tbody tr")) }

fn named(tab: BrowserTab) -> (List<Text>, List<Text>) {
  (tab.texts(css(".closest dd")), tab.texts(css(".furthest dd")))
}

fn open_row(tab: BrowserTab, title: Str) { tab.click(css(".pairs button", text: title)) }

test "every seated pair has its share, and the closest and furthest are named with their ties" {
  tab = open_with_group([:ann, :bo, :cy])
  toggle(tab, ["You"])
  expect rows(tab) == ["Ann and Bo 46% (6,776)", "Ann and Cy 45% (6,534)", "Bo and Cy 50% (7,381)"]
  expect named(tab) == (["Ann and Cy"], ["Bo and Cy"])
  expect tab.texts(css(".extremes dt")) == ["Closest, at 45%", "Furthest, at 50%"]

  paste(tab, links([:di]))
  tab.click("Everyone")
  expect rows(tab).size == 6 and rows(tab).has("Ann and Di 91% (13,310)")
  expect named(tab) == (["Ann and Cy", "Bo and Di"], ["Ann and Di"])
  tab.click(css(".pairs th button", text: "In dispute"))
  expect rows(tab)[..2] == ["Ann and Cy 45% (6,534)", "Bo and Di 45% (6,534)"]
}

test "nobody is closest or furthest if every pair ties" {
  tab = open_with_group([:ann, :jo, :bo, :ed])
  toggle(tab, ["You", "Bo", "Ed"])
  expect rows(tab) == ["Ann and Jo? 0% (0)"] and tab.count(css(".extremes")) == 0
  toggle(tab, ["Ann", "Jo?", "Bo", "Ed"])
  expect rows(tab) == ["Bo and Ed 0% (0)"] and tab.count(css(".extremes")) == 0
}

test "a pair that I'm not in opens the crate and the map that they'd see, under their names" {
  tab = open_with_group([:ann, :bo, :cy])
  toggle(tab, ["You"])
  tab.click(css(".furthest button"))
  expect heading(tab) == "Bo and Cy would dispute 50% of the stock"
  expect tab.has_text(css(".dispute"), "they’d give opposite labels to 7,381 of the 14,641 fruit")
  expect tab.texts(css(".lead-lemons .tag")) == ["Bo: lemon", "Cy: melon"]
  expect tab.texts(css(".lead-melons .tag")) == ["Bo: melon", "Cy: lemon"]
  (bo, cy) = (Cast.bo.line(), Cast.cy.line())
  for (side, lemons, melons) in [(".lead-lemons", bo, cy), (".lead-melons", cy, bo)] {
    packed = crate.pack(crate.stock(), lemons, melons).fruits
    expect packed.size == 6 and tab.count(css("{side} li")) == 6
    for i, fruit in packed { expect shows(tab, "{side} li:nth-child({i + 1})", fruit) }
  }

  tab.type("Size", "100")
  tab.type("Shape", "0")
  expect tab.texts(css(".verdicts .tag")) == ["Bo: melon", "Cy: lemon"]
  expect tab.has_text(css(".part"), "Bo’s is solid and Cy’s is dashed. Any")
  expect tab.attribute(css("polyline.solid"), "points") == some("100.0,45.0 0.0,45.0")
  expect not tab.texts(css(".dispute, .part")).join(" ").lower_ascii().contains("you")

  tab.click("Back to everyone")
  expect who_is_seated(tab) == ["Ann", "Bo", "Cy"]
}

test "the keys seat someone, open a pair and come back to the same place" {
  tab = open_with_group([:ann, :bo, :cy])
  tab.press_in("Seat Bo", "space")
  expect who_is_seated(tab) == ["Ann", "Cy", "You"] and tab.is_focused("Seat Bo")
  row = css(".pairs button", text: "Cy and you")
  tab.press_in(row, "enter")
  expect tab.is_focused("Back to everyone") and tab.has_text(css("h1"), "Cy and you")
  tab.press("enter")
  expect tab.is_focused(row)
}

test "a pair closes if another tab sits one of them out, and doesn't spring open again" {
  tab = open_with_group([:ann, :bo, :cy])
  open_row(tab, "Bo and Cy")
  other = open_tab("/")
  for button in ["Compare with a friend", "Everyone", "Seat Bo"] { other.click(button) }
  expect who_is_seated(tab) == ["Ann", "Cy", "You"]
  toggle(tab, ["Bo"])
  expect who_is_seated(tab) == ["Ann", "Bo", "Cy", "You"]
}

test "the next player on my device is seated with us, and their pair with me is their crate with me" {
  set_time_limit(120s)
  tab = open_with_group([:ann, :bo])
  pass_on(tab)
  tab.click("Start sorting")
  sort(tab, 40, fruit => fruit.size > 50)
  for button in ["Show my fruit", "Open your crate with Pat"] { tab.click(button) }
  (crate_with_pat, share) = (tab.texts(css(".dispute, .part")), heading(tab).words().list()[5])

  tab.click("Everyone")
  expect who_is_seated(tab) == ["Ann", "Bo", "Pat", "You"]
  expect share.ends_with("%") and rows(tab).any(it => it.starts_with("Pat and you {share} ("))
  open_row(tab, "Pat and you")
  expect tab.texts(css(".dispute, .part")) == crate_with_pat
}

// A name can be typed up to 24 letters long, and a link has room for 72.
test "twelve people with the longest names fit on a phone, and so does a pair of them" {
  set_time_limit(300s)
  tab = open_to_compare()
  resize_to_phone(tab)
  given = "W".repeat(each(24, 72))
  paste(tab, some_lines(1, 12).map(line => link_of(given, line)).join(" "))
  toggle(tab, ["You", "{given} 12"])
  expect rows(tab).size == 66 and tab.count(css(".camps dd")) == 6 * 12
  expect_to_fit(tab)
  tab.click(css(".pairs tr:last-child td button"))
  expect tab.has_text(css("h1"), "{given} 11 and {given} 12 would")
  expect_to_fit(tab)
}

test "a pair that I'm in is spoken to, and any other is spoken of" {
  tab = open_to_compare()
  paste(tab, links([:ann, :bo]))
  open_row(tab, "Ann and you")
  expect tab.has_text(css(".dispute"), "Going by your two lines, you’d give")
  expect tab.texts(css(".part h2")) == ["Where your lines part"]
  expect tab.has_text(css(".part"), "Yours is solid and theirs is dashed.")

  tab.click("Back to everyone")
  open_row(tab, "Ann and Bo")
  expect tab.has_text(css(".dispute"), "Going by their two lines, they’d give")
  expect tab.texts(css(".part h2")) == ["Where their lines part"]
  expect tab.has_text(css(".part"), "Ann’s is solid and Bo’s is dashed.")
  expect ["Shape", "Size", "Color", "Rind"].map(it => tab.value(it)) == ["50", "50", "40", "50"]
  expect tab.texts(css(".verdicts .tag")) == ["Ann: on the line", "Bo: lemon"]
}
