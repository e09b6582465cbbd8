import json
import random
import test_tabs { BrowserTab, css, open_tab, role, wait }
import ./cast { by_rind, links, page, path_in, path_of }
import ./compare_steps {
  book_in, book_text, copy_link, friends_listed, news_shown, open_to_compare, paste, start_over,
  store_book, toggle,
}
import ./fruit { Fruit, Level, blend }
import ./line { Weights }
import ./players { play }
import ./game_steps { open_with, sort, turn_shown }
import ./screen_steps { expect_to_fit, heading, pictures }

with test_tabs

fn copy_link_as(tab: BrowserTab, given: Str) -> Text {
  tab.type("Your name", given)
  copy_link(tab, :own)
}

test "two friends swap links, and each sees the same crate from their own side" {
  set_time_limit(120s)
  ada = open_to_compare(going_by: :color)
  ben = open_tab(path_in(copy_link_as(ada, " Ada ")), browser: "phone")
  expect ben.has_text(css(".invitation"), "Ada has drawn a line")
    and not ben.address().contains("line=")
  ben.click("Start sorting")
  sort(ben, 40, fruit => fruit.size > 50)
  ben.click("Show my fruit")
  ben.click("Open your crate with Ada")

  paste(ada, "here you go {copy_link_as(ben, "Ben")} !")
  expect ada.texts(css(".my-lemons .tag")) == ["You: lemon", "Ben: melon"]
  expect ben.texts(css("h1")) == ada.texts(css("h1")).map(it => it.replace("Ben", "Ada"))
  expect pictures(ada, ".my-lemons li") == pictures(ben, ".my-melons li")
  expect pictures(ada, ".my-melons li") == pictures(ben, ".my-lemons li")
}

test "a link that's opened after finishing goes straight to the crate, and is kept once" {
  tab = open_to_compare(going_by: :color)
  for (given, from) in [("Cy", 30), ("Di", 30), ("Cy", 30), ("Cy", 70)] {
    tab.click("Your fruit")
    tab.visit(path_of(given, by_rind(Level(from))))
    expect tab.count(css(".crate")) == 1
  }

  expect friends_listed(tab) == ["Cy 2", "Cy", "Di"]
  tab.click("Di")
  expect tab.texts(css(".my-lemons .tag")) == ["You: lemon", "Di: melon"]
}

test "a link that's opened in the middle of a game waits for its end" {
  set_time_limit(120s)
  tab = open_tab("/")
  tab.click("Start sorting")
  sort(tab, 3, _ => true)
  tab.visit(path_of("Cy", by_rind(30)))
  expect turn_shown(tab) == "Fruit 4 of 40"
  sort(tab, 37, fruit => fruit.size > 50)
  tab.click("Show my fruit")
  expect tab.is_visible("Your most ambiguous fruit") and tab.is_visible("Open your crate with Cy")
}

test "a damaged link, or the player's own, is explained and adds nobody" {
  tab = open_to_compare(going_by: :color)
  for (text, reply) in [("hello", "no line in it"), (copy_link_as(tab, "Ada"), "your own link")] {
    paste(tab, text)
    expect tab.has_text(css(".invite [role=alert]"), reply)
  }

  tab.visit(path_of("Cy", by_rind(30)).first_bytes(15))
  expect tab.has_text(css(".toasts"), "cut short") and friends_listed(tab).is_empty()
}

// The links that are written out here have the line of someone who goes by color alone, from 40.
fn expect_only_friend(tab: BrowserTab, given: Str) {
  expect friends_listed(tab) == [given] and tab.count(css(".invite [role=alert], .toast")) == 0
  line = Line {
    weights: Weights { shape: 0, size: 0, color: 100, rind: 0 },
    pivot: Fruit { ..blend(50), color: 40 },
  }

  expect book_in(tab).friends == [Friend { name: link.tidy_name(given), line }]
}

test "a link in italics, or with a dash after it, gives the same crate as the bare link" {
  set_time_limit(120s)
  tab = open_to_compare(going_by: :color)
  paste(tab, "{page}#line=ZGTIZDIyKDIDQW5u")
  bare = (tab.texts(css(".dispute")), pictures(tab, ".my-lemons li"))
  expect tab.has_text(css("h1"), "Ann and you would dispute")
  for way in 0..3 {
    tab.click("The porter")
    match way {
      0 => paste(tab, "_{page}#line=ZGTIZDIyKDIDQW5u_")
      1 => paste(tab, "{page}#line=ZGTIZDIyKDIDQW5u--see you")
      else => tab.visit("/#line=ZGTIZDIyKDIDQW5u_")
    }

    expect_only_friend(tab, "Ann")
    expect bare == (tab.texts(css(".dispute")), pictures(tab, ".my-lemons li"))
  }
}

test "a link that itself ends in an underscore is taken, with or without another after it" {
  tab = open_to_compare(going_by: :color)
  for text in ["{page}#line=ZGTIZDIyKDIDSm8_", "_{page}#line=ZGTIZDIyKDIDSm8__"] {
    paste(tab, text)
    expect_only_friend(tab, "Jo?")
  }
}

test "a link that's cut short at an underscore of its own is refused, and the whole one isn't" {
  tab = open_to_compare(going_by: :color)
  paste(tab, "{page}#line=ZGTIZDIyKDIEWm_")
  expect tab.has_text(css(".invite [role=alert]"), "cut short") and friends_listed(tab).is_empty()
  paste(tab, "{page}#line=ZGTIZDIyKDIEWm_Dqw-")
  expect_only_friend(tab, "Zoë")
}

test "a chat gives all of its friends, and says how many are new and how many links were cut" {
  tab = open_to_compare(going_by: :color)
  tab.visit(path_of("Cy", by_rind(30)))
  expect news_shown(tab) == ["1 new friend."]

  // The Cy who's known comes after a namesake, and is still the one without a number.
  cut = path_of("Ed", by_rind(30)).first_bytes(15)
  sent = [
    path_of("Cy", by_rind(70)),
    cut,
    path_of("Di", by_rind(30)),
    "deadline=Friday",
    path_of("Cy", by_rind(30)),
    cut,
  ]
  tab.paste("A friend’s link", sent.join("\n"))
  tab.click("Compare")
  expect news_shown(tab) == ["2 new friends. 2 links were cut short, so ask for them again."]
  expect friends_listed(tab) == ["Cy", "Di", "Cy 2"]
  tab.click("Cy")
  expect rind_of_chosen(tab) == 30 and not tab.has_text(css("main"), "new friend")
  paste(tab, path_of("Di", by_rind(30)))
  expect news_shown(tab) == ["No new friends."] and tab.has_text(css("h1"), "Di and you")
}

test "a friend whose line is the player's has an empty crate" {
  tab = open_to_compare(going_by: :color)
  own = players.line_of(game_steps.saved_game(tab))
  _ = copy_link_as(tab, "Ada")
  tab.visit(path_of("", own))
  expect tab.texts(css("h1")) == ["Somebody and you have nothing to dispute"]
  expect tab.count(css(".crate .picture")) == 0
}

test "the player's own link is skipped under any name that they've copied it with" {
  tab = open_to_compare(going_by: :color)
  sent = ["", "Pa", "Patricia"].map(given => copy_link_as(tab, given))
  tab.type("Your name", "Pat")
  tab.reload()
  tab.click("Compare with a friend")
  for own in sent {
    paste(tab, own)
    expect tab.has_text(css(".invite [role=alert]"), "your own link")
    tab.visit(path_in(own))
    expect friends_listed(tab).is_empty()
  }
}

test "the link has the name on show and the player's line" {
  own = players.line_of(play(3, (fruit, _) => fruit.color > 50))
  tab = open_to_compare(going_by: :color)
  expect path_in(copy_link_as(tab, "Ada")) == path_of("Ada", own)

  // Another tab changes the name.
  store_book(tab, `{"name":"Ben"}`)
  expect copy_link(tab, :own).ends_with(path_of("Ben", own))
  expect tab.value("Your name") == "Ben"
}

test "a friend can be forgotten, and brought back" {
  tab = open_to_compare(going_by: :color)
  tab.visit(path_of("Cy", by_rind(30)))
  tab.click("Forget Cy")
  expect friends_listed(tab).is_empty() and tab.has_text(css("h1"), "The painter")
  tab.click("Undo")
  expect friends_listed(tab) == ["Cy"] and tab.has_text(css("h1"), "Cy and you")
}

test "the longest name fits on a phone" {
  tab = open_to_compare(going_by: :color)
  tab.resize(340, 660)
  tab.visit(path_of("W".repeat(24), by_rind(30)))
  for part in ["Your fruit", "Compare with a friend"] {
    tab.click(part)
    expect_to_fit(tab, width: 340)
  }
}

// Where the chosen friend's line is on the map, for one who goes by rind.
fn rind_of_chosen(tab: BrowserTab) -> Int? {
  (try tab.attribute(css("polyline.other"), "points")).cut('.').0.to_int()
}

test "two friends with one name don't trade places when one is forgotten and brought back" {
  tab = open_to_compare(going_by: :color)
  for from in [30, 70] { tab.visit(path_of("Cy", by_rind(from))) }
  for button in ["Cy", "Forget Cy", "Undo", "Cy"] { tab.click(button) }
  expect rind_of_chosen(tab) == 30
}

test "the button that forgets the second of two namesakes doesn't name the first" {
  tab = open_to_compare(going_by: :color)
  for from in [30, 70] { tab.visit(path_of("Cy", by_rind(from))) }
  tab.click("Cy 2")
  expect tab.texts(css(".forget")) == ["Forget Cy 2"]
}

test "a friend has one name of their own, everywhere, whoever else comes and goes" {
  set_time_limit(180s)
  senders = [("Cy", 20), ("Cy", 40), ("Cy", 60), ("Cy 2", 80)]
  tab = open_to_compare(going_by: :color)
  var rng = random.new(1), known = Map<Int, Text>()
  for _ in 0..24 {
    (given, from) = senders[rng.below(senders.size)]
    if known.get(from) is some(title) and rng.chance(0.6) {
      tab.click(title)
      tab.click("Forget {title}")
      expect tab.is_visible("{title} is forgotten.")
      if rng.chance(0.5) { tab.click("Undo") } else { _ = known.swap_remove(from) }
      wait(11s)
    } else {
      tab.visit(path_of(given, by_rind(Level(from))))
      _ = known.get_or_insert(from, friends_listed(tab)[0])
    }

    expect friends_listed(tab).sorted() == known.values().sorted()
    for rind, title in known {
      tab.click(title)
      expect rind_of_chosen(tab) == rind and tab.has_text(css("h1"), "{title} and you")
      expect tab.texts(css(".my-lemons .tag")) == ["You: lemon", "{title}: melon"]
      expect tab.has_text(css(".verdicts"), "{title}: ")
    }
  }
}

test "namesakes who were saved without numbers are numbered from the oldest, and stay so" {
  tab = open_to_compare(going_by: :color)
  saved = [70, 50, 30].map(from => { "\{\"name\":\"Cy\",\"line\":{json.encode(by_rind(from))}}" })

  store_book(tab, "\{\"friends\":[{saved.join(",")}]}")
  expect friends_listed(tab) == ["Cy 3", "Cy 2", "Cy"]
  for button in ["Cy", "Forget Cy", "Cy 2"] { tab.click(button) }
  tab.reload()
  for button in ["Compare with a friend", "Cy 2"] { tab.click(button) }
  expect friends_listed(tab) == ["Cy 3", "Cy 2"] and rind_of_chosen(tab) == 50
}

test "a double click on Forget forgets one friend" {
  tab = open_to_compare(going_by: :color)
  for given in ["Cy", "Di", "Ed"] { tab.visit(path_of(given, by_rind(30))) }
  tab.double_click("Forget Ed")
  expect friends_listed(tab) == ["Di", "Cy"]
}

test "no button among the friends changes the book more for a double click than for a single one" {
  set_time_limit(180s)
  tab = open_to_compare(going_by: :color)
  for given in ["Cy", "Di"] { tab.visit(path_of(given, by_rind(30))) }
  before = book_text(tab) else panic("no book is saved")
  buttons = tab.texts(css(".compare button:not(:disabled)"))
  expect buttons.has("Forget Di")
  for button in buttons {
    var after = Set<Text?>()
    for is_double in [false, true] {
      if is_double { tab.double_click(button) } else { tab.click(button) }
      after.add(book_text(tab))
      tab.press("escape")
      store_book(tab, before)
      wait(1s)
      tab.click("Di")
    }

    expect (button, after.size) == (button, 1)
  }
}

test "the news lasts until I open something, and each way back to a crate opens the one that it says" {
  tab = open_to_compare()
  paste(tab, links([:ann, :bo, :cy]))
  toggle(tab, ["You"])
  expect news_shown(tab) == ["3 new friends."]
  tab.click(css(".pairs button", text: "Bo and Cy"))
  expect heading(tab).starts_with("Bo and Cy") and not tab.screen().contains("new friends")

  for button in ["Your fruit", "Open the group’s crate"] { tab.click(button) }
  expect heading(tab) == "The group would dispute 73% of the stock"
  for button in ["The porter", "Your fruit", "Compare with a friend"] { tab.click(button) }
  expect heading(tab).starts_with("The porter and you would dispute")
  for button in ["Your fruit", "Open your crate with Cy"] { tab.click(button) }
  expect heading(tab).starts_with("Cy and you would dispute")
}

test "after I start over, the link to my earlier line is a friend's, and my name is still mine" {
  set_time_limit(120s)
  tab = open_to_compare()
  earlier = copy_link_as(tab, "Pat")
  start_over(tab)
  tab.click("Start sorting")
  sort(tab, 40, fruit => fruit.size > 50)
  for button in ["Show my fruit", "Compare with a friend"] { tab.click(button) }
  paste(tab, earlier)
  expect news_shown(tab) == ["1 new friend."] and tab.value("Your name") == "Pat"
  expect heading(tab).starts_with("Pat and you would dispute")
}
