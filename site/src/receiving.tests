import test_tabs { BrowserTab, css, open_tab, role }
import ./cast { by_rind, links, page, path_in, path_of }
import ./compare_steps {
  book_in, copy_link_as, friends_listed, news_shown, open_to_compare, paste, rind_of_chosen,
  start_over,
}
import ./friend { Friend }
import ./fruit { Fruit, Level, blend }
import ./line { Line, Weights }
import ./game_steps { sort, turn_shown }
import ./screen_steps { heading, pictures }
import ./players

with test_tabs

test "a link that's opened after finishing goes straight to the crate, and is kept once" {
  tab = open_to_compare(going_by: :color)
  for (given, from) in [("Cy", 30), ("Di", 30), ("Cy", 30), ("Cy", 70)] {
    tab.click("Your fruit")
    tab.visit(path_of(given, by_rind(Level(from))))
    expect tab.count(css(".crate")) == 1
  }

  expect friends_listed(tab) == ["Cy 2", "Cy", "Di"]
  tab.click("Di")
  expect tab.texts(css(".lead-lemons .tag")) == ["You: lemon", "Di: melon"]
}

test "a link that's opened in the middle of a game waits for its end" {
  set_time_limit(120s)
  tab = open_tab("/")
  tab.click("Start sorting")
  sort(tab, 3, _ => true)
  tab.visit(path_of("Cy", by_rind(30)))
  expect turn_shown(tab) == "Fruit 4 of 40"
  sort(tab, 37, fruit => fruit.size > 50)
  tab.click("Show my fruit")
  expect tab.is_visible("Your most ambiguous fruit") and tab.is_visible("Open your crate with Cy")
}

test "a damaged link, or the player's own, is explained and adds nobody" {
  tab = open_to_compare(going_by: :color)
  for (text, reply) in [("hello", "no line in it"), (copy_link_as(tab, "Ada"), "your own link")] {
    paste(tab, text)
    expect tab.has_text(css(".invite [role=alert]"), reply)
  }

  tab.visit(path_of("Cy", by_rind(30)).first_bytes(15))
  expect tab.has_text(css(".toasts"), "cut short") and friends_listed(tab).is_empty()
}

// The links that are written out here have the line of someone who goes by color alone, from 40.
fn expect_only_friend(tab: BrowserTab, given: Str) {
  expect friends_listed(tab) == [given] and tab.count(css(".invite [role=alert], .toast")) == 0
  line = Line {
    weights: Weights { shape: 0, size: 0, color: 100, rind: 0 },
    pivot: Fruit { ..blend(50), color: 40 },
  }

  expect book_in(tab).friends == [Friend { name: link.tidy_name(given), line }]
}

test "a link in italics, or with a dash after it, gives the same crate as the bare link" {
  set_time_limit(120s)
  tab = open_to_compare(going_by: :color)
  paste(tab, "{page}#line=ZGTIZDIyKDIDQW5u")
  bare = (tab.texts(css(".dispute")), pictures(tab, ".lead-lemons li"))
  expect tab.has_text(css("h1"), "Ann and you would dispute")
  for way in 0..3 {
    tab.click("The porter")
    match way {
      0 => paste(tab, "_{page}#line=ZGTIZDIyKDIDQW5u_")
      1 => paste(tab, "{page}#line=ZGTIZDIyKDIDQW5u--see you")
      else => tab.visit("/#line=ZGTIZDIyKDIDQW5u_")
    }

    expect_only_friend(tab, "Ann")
    expect bare == (tab.texts(css(".dispute")), pictures(tab, ".lead-lemons li"))
  }
}

test "a link that itself ends in an underscore is taken, with or without another after it" {
  tab = open_to_compare(going_by: :color)
  for text in ["{page}#line=ZGTIZDIyKDIDSm8_", "_{page}#line=ZGTIZDIyKDIDSm8__"] {
    paste(tab, text)
    expect_only_friend(tab, "Jo?")
  }
}

test "a link that's cut short at an underscore of its own is refused, and the whole one isn't" {
  tab = open_to_compare(going_by: :color)
  paste(tab, "{page}#line=ZGTIZDIyKDIEWm_")
  expect tab.has_text(css(".invite [role=alert]"), "cut short") and friends_listed(tab).is_empty()
  paste(tab, "{page}#line=ZGTIZDIyKDIEWm_Dqw-")
  expect_only_friend(tab, "Zoë")
}

test "a chat gives all of its friends, and says how many are new and how many links were cut" {
  tab = open_to_compare(going_by: :color)
  tab.visit(path_of("Cy", by_rind(30)))
  expect news_shown(tab) == ["1 new friend."]

  // The Cy who's known comes after a namesake, and is still the one without a number.
  cut = path_of("Ed", by_rind(30)).first_bytes(15)
  sent = [
    path_of("Cy", by_rind(70)),
    cut,
    path_of("Di", by_rind(30)),
    "deadline=Friday",
    path_of("Cy", by_rind(30)),
    cut,
  ]
  tab.paste("A friend’s link", sent.join("\n"))
  tab.click("Compare")
  expect news_shown(tab) == ["2 new friends. 2 links were cut short, so ask for them again."]
  expect friends_listed(tab) == ["Cy", "Di", "Cy 2"]
  tab.click("Cy")
  expect rind_of_chosen(tab) == 30 and not tab.has_text(css("main"), "new friend")
  paste(tab, path_of("Di", by_rind(30)))
  expect news_shown(tab) == ["No new friends."] and tab.has_text(css("h1"), "Di and you")
}

test "a friend whose line is the player's has an empty crate" {
  tab = open_to_compare(going_by: :color)
  own = players.line_of(game_steps.saved_game(tab))
  _ = copy_link_as(tab, "Ada")
  tab.visit(path_of("", own))
  expect tab.texts(css("h1")) == ["Somebody and you have nothing to dispute"]
  expect tab.count(css(".crate .picture")) == 0
}

test "the player's own link is skipped under any name that they've copied it with" {
  tab = open_to_compare(going_by: :color)
  sent = ["", "Pa", "Patricia"].map(given => copy_link_as(tab, given))
  tab.type("Your name", "Pat")
  tab.reload()
  tab.click("Compare with a friend")
  for own in sent {
    paste(tab, own)
    expect tab.has_text(css(".invite [role=alert]"), "your own link")
    tab.visit(path_in(own))
    expect friends_listed(tab).is_empty()
  }
}

test "after I start over, the link to my earlier line is a friend's, and my name is still mine" {
  set_time_limit(120s)
  tab = open_to_compare()
  earlier = copy_link_as(tab, "Pat")
  start_over(tab)
  tab.click("Start sorting")
  sort(tab, 40, fruit => fruit.size > 50)
  for button in ["Show my fruit", "Compare with a friend"] { tab.click(button) }
  paste(tab, earlier)
  expect news_shown(tab) == ["1 new friend."] and tab.value("Your name") == "Pat"
  expect heading(tab).starts_with("Pat and you would dispute")
}
