import test_tabs { BrowserTab, css, open_tab }
import ./cast { Cast, code_in, link_of, links, path_in, some_lines }
import ./group_code
import ./link { Sorter }
import ./players
import ./compare_steps {
  book_text, copy_link, friends_listed, news_shown, open_to_compare, open_with_group, paste,
  store_book, toggle, who_is_seated,
}
import ./game_steps { sort, turn_shown }
import ./screen_steps { expect_to_fit, pictures, resize_to_phone }

with test_tabs

// Ann, Bo, Cy and Pat are seated, and Di sits out.
fn open_four() -> BrowserTab {
  tab = open_with_group([:ann, :bo, :di, :cy])
  toggle(tab, ["Di"])
  tab
}

fn figures(tab: BrowserTab) -> List<Text> {
  tab.texts(css(".dispute > :is(h1, p), .extremes, .pairs tbody tr"))
}

test "a new player who opens the group's link learns who's waiting, and later has our crate" {
  set_time_limit(120s)
  pat = open_four()
  newcomer = open_tab("{path_in(copy_link(pat, :group))}_", browser: "phone")
  expect newcomer.texts(css(".invitation b")) == ["Ann, Bo, Cy and Pat are waiting."]
  expect newcomer.count(css(".crate, .chart")) == 0 and not newcomer.screen().contains("%")
  expect not newcomer.address().contains("line=")

  newcomer.click("Start sorting")
  sort(newcomer, 40, fruit => fruit.size > 50)
  for button in ["Show my fruit", "Open the group’s crate", "Seat You"] { newcomer.click(button) }
  expect newcomer.texts(css(".seats label")) == ["Ann", "Bo", "Cy", "Pat", "You"]
  expect figures(newcomer) == figures(pat).map(it => it.replace("and you", "and Pat"))
  expect pictures(newcomer, ".camps") == pictures(pat, ".camps")
    and Set.of(pictures(pat, ".camps")).size > 1
}

test "the group's link has just those who are seated, without their numbers" {
  tab = open_with_group([:ann, :bo])
  paste(tab, link_of("Ann", Cast.cy.line()))
  tab.click("Everyone")
  toggle(tab, ["Ann", "You"])
  expect who_is_seated(tab) == ["Bo", "Ann 2"]
  expect code_in(copy_link(tab, :group)) == group_code.encode([
    Sorter { name: "Bo", line: Cast.bo.line() },
    Sorter { name: "Ann", line: Cast.cy.line() },
  ])
}

test "the group's link adds nobody on my own device, even once I've changed my name" {
  tab = open_four()
  code = code_in(copy_link(tab, :group))
  for given in ["Pat", "Patricia"] {
    tab.type("Your name", given)
    paste(tab, "https://fruit.test/#line={code}")
    expect news_shown(tab) == ["No new friends."]
    expect tab.texts(css(".seats label")) == ["Di", "Ann", "Bo", "Cy", "You"]
    expect who_is_seated(tab) == ["Ann", "Bo", "Cy", "You"]
  }
}

test "the group's link is refused wherever it's cut, and adds nobody" {
  set_time_limit(120s)
  tab = open_four()
  code = code_in(copy_link(tab, :group))
  store_book(tab, "\{}")
  for size in 0..code.size {
    paste(tab, "https://fruit.test/#line={code.first_bytes(size)}")
    expect tab.texts(css(".invite [role=alert]"))
      == ["No new friends. 1 link was cut short, so ask for it again."]
  }

  expect book_text(tab) == some("\{}")
  paste(tab, "https://fruit.test/#line={code}")
  expect news_shown(tab) == ["4 new friends."]
}

test "someone in the middle of a game is told who's waiting, and sees nothing of their lines" {
  var screens = List<Text>()
  for seed in [1, 2] {
    lines = some_lines(seed, 2)
    sent = [Sorter { name: "Ann", line: lines[0] }, Sorter { name: "", line: lines[1] }]
    tab = game_steps.open_with(players.play_up_to(3))
    store_book(tab, "\{}")
    tab.visit("/#line={group_code.encode(sent)}")
    expect tab.has_text(css(".toasts"), "Ann and Somebody are waiting.")
    expect turn_shown(tab) == "Fruit 4 of 40"
    screens.push(tab.screen())
    tab.close()
  }

  expect screens[0] == screens[1]
}

test "all twelve in a group's link are waiting, and their names fit on a phone" {
  sent = some_lines(1, 12).map(line => Sorter { name: link.tidy_name("W".repeat(24)), line })
  tab = open_tab("/#line={group_code.encode(sent)}")
  resize_to_phone(tab)
  expect tab.has_text(css(".invitation"), "W 11 and {sent[0].name} 12 are waiting.")
  expect_to_fit(tab)
}

test "a new player who opens a link of twelve takes a seat, so the last in it sits out" {
  set_time_limit(120s)
  lines = some_lines(1, 12)
  sent = List.filled_by(12, i => Sorter { name: link.tidy_name("G{i + 1}"), line: lines[i] })
  tab = open_to_compare()
  tab.visit("/#line={group_code.encode(sent)}")
  expect who_is_seated(tab) == List.filled_by(11, i => "G{i + 1}") + ["You"]
  expect not tab.is_checked("Seat G12")
}

fn is_asked_for_name(tab: BrowserTab) -> Bool {
  tab.has_text(css(".send-group"), "Give your name below, or you’ll go without one.")
}

test "the group's link asks for my name just while I'm seated and have none that shows" {
  tab = open_to_compare()
  paste(tab, links([:ann, :bo]))
  expect is_asked_for_name(tab)
  toggle(tab, ["You"])
  expect tab.is_visible("Copy the group’s link") and not is_asked_for_name(tab)
  toggle(tab, ["You"])
  expect is_asked_for_name(tab)
  tab.type("Your name", "\u{200b}")
  expect is_asked_for_name(tab)
  tab.type("Your name", "Pat")
  expect tab.is_visible("Copy the group’s link") and not is_asked_for_name(tab)
}

test "the field for a link keeps a text that's refused, and is emptied by one that's taken" {
  tab = open_to_compare()
  expect tab.is_disabled("Compare")
  tab.type("A friend’s link", "   ")
  expect tab.is_disabled("Compare")

  paste(tab, "hello")
  problem = css(".invite [role=alert]")
  expect tab.has_text(problem, "That link has no line in it")
  expect tab.value("A friend’s link") == "hello"
  tab.type("A friend’s link", links([:ann]))
  expect tab.count(problem) == 0
  tab.click("Compare")
  expect tab.value("A friend’s link") == "" and friends_listed(tab) == ["Ann"]

  // The first friend moves the field below the crate, which would empty it in any case.
  paste(tab, links([:bo]))
  expect tab.value("A friend’s link") == "" and friends_listed(tab) == ["Bo", "Ann"]
}

test "a group's link of 26 gives them all, and the first eleven are seated with me" {
  set_time_limit(120s)
  titles = List.filled_by(26, i => "G{i + 1}")
  sent = titles.map(title => Sorter { name: link.tidy_name(title), line: Cast.ann.line() })
  tab = open_to_compare()
  paste(tab, "https://fruit.test/#line={group_code.encode(sent)}")
  expect news_shown(tab) == ["26 new friends."]
  expect tab.texts(css(".seats label")) == titles + ["You"]
  expect who_is_seated(tab) == titles[..11] + ["You"]
}
