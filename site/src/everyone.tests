import json
import test_tabs { BrowserTab, css, open_tab }
import ./cast { Cast, link_of, links, some_lines }
import ./crate
import ./fruit
import ./group
import ./line
import ./players
import ./compare_steps {
  book_text, copy_link, friends_listed, news_shown, open_to_compare, open_with_group, paste,
  reopen_everyone, store_book, toggle, who_is_seated,
}
import ./screen_steps { heading, shows }
import ./game_steps

with test_tabs

test "a chat opens Everyone with its three friends, and skips the link that I copied with no name" {
  tab = open_to_compare()
  mine = copy_link(tab, :own)
  tab.type("Your name", "Pat")
  cut = "https://fruit.test/#line=ZGTIZDIyKDIEWm_"
  paste(tab, "me: {mine} {links([:ann])} _{links([:bo])}_ {links([:cy, :ann])} {cut}")
  expect news_shown(tab) == ["3 new friends. 1 link was cut short, so ask for it again."]
  expect who_is_seated(tab) == ["Ann", "Bo", "Cy", "You"] and friends_listed(tab).size == 3
  expect tab.texts(css(".person[aria-pressed=true]")) == ["Everyone"]
  expect not tab.screen().contains("Somebody")
}

test "Everyone is offered from the second friend on, and goes if another tab forgets one of two" {
  tab = open_with_group([:ann])
  expect not tab.is_visible("Everyone")
  paste(tab, links([:bo]))
  expect tab.has_text(css("h1"), "Bo and you")
  tab.click("Everyone")
  expect who_is_seated(tab) == ["Ann", "Bo", "You"] and tab.count(css(".seats label")) == 3

  other = open_tab("/")
  for button in ["Compare with a friend", "Forget Bo"] { other.click(button) }
  expect not tab.is_visible("Everyone") and tab.has_text(css("h1"), "Ann and you")
}

test "the figure is for those who are seated, and a reload keeps me sitting out" {
  tab = open_with_group([:ann, :bo, :cy])
  toggle(tab, ["You"])
  expect heading(tab) == "The group would dispute 73% of the stock"
  expect tab.has_text(css(".dispute"), "opposite labels to 10,681 of the 14,641 fruit")
  reopen_everyone(tab)
  expect who_is_seated(tab) == ["Ann", "Bo", "Cy"]

  paste(tab, links([:di]))
  tab.click("Everyone")
  expect heading(tab) == "The group would dispute 95% of the stock"
  expect tab.has_text(css(".dispute"), "opposite labels to 13,981 of the 14,641 fruit")
  expect tab.count(css(".camps")) == 6 and tab.count(css(".says-neither")) == 0
  for i in 1..=6 {
    for side in ["lemon", "melon"] {
      expect tab.count(css(".camps:nth-child({i}) .says-{side} dd")) == 2
    }
  }
}

test "each fruit in the crate shows each seated person once, where their own line puts them" {
  // Al and Flo dispute only the fruit whose color is 40, which are all on Ann's line.
  ann = Cast.ann.line()
  (al, flo) =
    (line.Line { ..ann, pivot: fruit.blend(35) }, line.Line { ..ann, pivot: fruit.blend(45) })
  tab = open_with_group([:ann, :bo, :di])
  paste(tab, "{link_of("Al", al)} {link_of("Flo", flo)}")
  own = players.line_of(game_steps.saved_game(tab))
  var people = [("Ann", ann), ("Bo", Cast.bo.line()), ("Al", al), ("Flo", flo), ("You", own)].list()
  for leavers in [["Di"].list(), ["Bo", "You"].list()] {
    toggle(tab, leavers)
    people.retain(it => not leavers.has(it.0))
    fruits = group.pack(crate.stock(), people.map(it => it.1)).fruits
    expect fruits.size == 6 and tab.count(css(".camps")) == 6
    for i, fruit in fruits {
      within = ".camps:nth-child({i + 1})"
      expect shows(tab, within, fruit)
      for (side, sign) in [("lemon", -1), ("melon", 1), ("neither", 0)] {
        camp = people.filter(it => it.1.lean(fruit).clamp(-1, 1) == sign)
        expect tab.texts(css("{within} .says-{side} dd")) == camp.map(it => Text(it.0))
      }
    }
  }

  expect tab.texts(css(".camps:first-child :is(dt, dd)"))
    == ["Lemon", "Flo", "Melon", "Al", "On the line", "Ann"]
}

test "only those with one line have nothing to dispute, and one person has no figure" {
  tab = open_with_group([:ann, :jo, :bo, :ed])
  toggle(tab, ["You", "Bo", "Ed"])
  expect heading(tab) == "The group has nothing to dispute"
  toggle(tab, ["Ann", "Jo?", "Bo", "Ed"])
  expect heading(tab) == "The group would dispute 0% of the stock"
  expect tab.texts(css(".crate")) == ["Nothing but straw."]
  toggle(tab, ["Ed"])
  expect heading(tab) == "Seat someone else, to see what they’d dispute"
  expect not tab.screen().contains("%") and tab.count(css(".crate")) == 0
  toggle(tab, ["Bo"])
  expect heading(tab) == "Seat two people or more, to see what they’d dispute"
}

fn paste_crowd(tab: BrowserTab, count: Size) {
  lines = some_lines(1, count)
  paste(tab, List.filled_by(count, i => link_of("G{i + 1}", lines[i])).join(" "))
}

test "the first eleven of thirteen are seated, and another can sit once one is forgotten" {
  set_time_limit(120s)
  tab = open_to_compare()
  paste_crowd(tab, 13)
  first_eleven = List.filled_by(11, i => "G{i + 1}")
  expect friends_listed(tab).size == 13 and who_is_seated(tab) == first_eleven + ["You"]
  toggle(tab, ["G13"])
  expect tab.has_text(css(".toasts"), "The seats are full")
  expect who_is_seated(tab) == first_eleven + ["You"]

  for button in ["G1", "Forget G1", "Everyone"] { tab.click(button) }
  expect tab.texts(css("legend")) == ["11 of 12 seats taken"]
  toggle(tab, ["G13"])
  expect who_is_seated(tab) == first_eleven[1..] + ["G13", "You"]

  // The seat has gone by the time that they're brought back.
  for button in ["Undo", "Everyone"] { tab.click(button) }
  expect friends_listed(tab).size == 13 and who_is_seated(tab) == first_eleven[1..] + ["G13", "You"]
}

test "a friend stays in or out when their link comes again, or they're forgotten and brought back" {
  tab = open_with_group([:ann, :bo])
  toggle(tab, ["Ann"])
  paste(tab, links([:ann, :bo]))
  expect who_is_seated(tab) == ["Bo", "You"] and news_shown(tab) == ["No new friends."]
  for title in ["Ann", "Bo"] {
    for button in [title, "Forget {title}", "Undo", "Everyone"] { tab.click(button) }
    expect who_is_seated(tab) == ["Bo", "You"] and friends_listed(tab).size == 2
  }
}

test "two tabs can't both take the last seat" {
  set_time_limit(120s)
  tab = open_to_compare()
  paste_crowd(tab, 13)
  toggle(tab, ["G1", "G12"])
  full = book_text(tab) else panic("no book is saved")
  toggle(tab, ["G12"])
  store_book(tab, full, is_heard: false)
  toggle(tab, ["G13"])
  expect tab.has_text(css(".toasts"), "The seats are full")
  expect tab.is_checked("Seat G12") and not tab.is_checked("Seat G13")
}

test "of thirteen friends who were saved before there were seats, the latest eleven are seated" {
  set_time_limit(120s)
  tab = open_to_compare()
  saved = List.filled_by(13, i => {
    "\{\"name\":\"G{13 - i}\",\"line\":{json.encode(Cast.ann.line())},\"number\":1}"
  })

  store_book(tab, "\{\"name\":\"Pat\",\"friends\":[{saved.join(",")}]}")
  tab.click("Everyone")
  latest = List.filled_by(11, i => "G{i + 3}")
  expect who_is_seated(tab) == latest + ["You"]
  toggle(tab, ["You"])
  reopen_everyone(tab)
  expect who_is_seated(tab) == latest and friends_listed(tab).size == 13
}

test "nobody in a group is called wrong or the odd one out, even if they stand alone" {
  tab = open_with_group([:ann, :jo, :di])
  toggle(tab, ["You"])
  screen = tab.screen().lower_ascii()
  expect screen.contains("the group would dispute") and screen.contains("furthest")
  for word in ["wrong", "correct", "mistake", "should", "odd", "majority", "minority", "wins"] {
    expect not screen.contains(word)
  }
}

test "no run of clicks, keys and reloads breaks a group" {
  set_time_limit(240s)
  open_with_group([:ann, :bo, :cy]).run_random_steps(40)
}
