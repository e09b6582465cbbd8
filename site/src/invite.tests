import test_tabs { BrowserTab, css, open_tab }
import ./cast { Cast, code_in, link_of, path_in, some_lines }
import ./group_code
import ./link { Sorter }
import ./players
import ./compare_steps {
  book_text, copy_link, news_shown, open_with_group, paste, store_book, toggle, who_is_seated,
}
import ./game_steps { sort, turn_shown }
import ./screen_steps { expect_to_fit, pictures, resize_to_phone }

with test_tabs

// Ann, Bo, Cy and Pat are seated, and Di sits out.
fn open_four() -> BrowserTab {
  tab = open_with_group([:ann, :bo, :di, :cy])
  toggle(tab, ["Di"])
  tab
}

fn figures(tab: BrowserTab) -> List<Text> {
  tab.texts(css(".dispute > :is(h1, p), .extremes, .pairs tbody tr"))
}

test "a new player who opens the group's link learns who's waiting, and later has our crate" {
  set_time_limit(120s)
  pat = open_four()
  newcomer = open_tab("{path_in(copy_link(pat, :group))}_", browser: "phone")
  expect newcomer.texts(css(".invitation b")) == ["Ann, Bo, Cy and Pat are waiting."]
  expect newcomer.count(css(".crate, .chart")) == 0 and not newcomer.screen().contains("%")
  expect not newcomer.address().contains("line=")

  newcomer.click("Start sorting")
  sort(newcomer, 40, fruit => fruit.size > 50)
  for button in ["Show my fruit", "Open the group’s crate", "Seat You"] { newcomer.click(button) }
  expect newcomer.texts(css(".seats label")) == ["Ann", "Bo", "Cy", "Pat", "You"]
  expect figures(newcomer) == figures(pat).map(it => it.replace("and you", "and Pat"))
  expect pictures(newcomer, ".camps") == pictures(pat, ".camps")
    and Set.of(pictures(pat, ".camps")).size > 1
}

test "the group's link has just those who are seated, without their numbers" {
  tab = open_with_group([:ann, :bo])
  paste(tab, link_of("Ann", Cast.cy.line()))
  tab.click("Everyone")
  toggle(tab, ["Ann", "You"])
  expect who_is_seated(tab) == ["Bo", "Ann 2"]
  expect code_in(copy_link(tab, :group)) == group_code.encode([
    Sorter { name: "Bo", line: Cast.bo.line() },
    Sorter { name: "Ann", line: Cast.cy.line() },
  ])
}

test "the group's link adds nobody on my own device, even once I've changed my name" {
  tab = open_four()
  code = code_in(copy_link(tab, :group))
  for given in ["Pat", "Patricia"] {
    tab.type("Your name", given)
    paste(tab, "https://fruit.test/#line={code}")
    expect news_shown(tab) == ["No new friends."]
    expect tab.texts(css(".seats label")) == ["Di", "Ann", "Bo", "Cy", "You"]
    expect who_is_seated(tab) == ["Ann", "Bo", "Cy", "You"]
  }
}

test "the group's link is refused wherever it's cut, and adds nobody" {
  set_time_limit(120s)
  tab = open_four()
  code = code_in(copy_link(tab, :group))
  store_book(tab, "\{}")
  for size in 0..code.size {
    paste(tab, "https://fruit.test/#line={code.first_bytes(size)}")
    expect tab.texts(css(".invite [role=alert]"))
      == ["No new friends. 1 link was cut short, so ask for it again."]
  }

  expect book_text(tab) == some("\{}")
  paste(tab, "https://fruit.test/#line={code}")
  expect news_shown(tab) == ["4 new friends."]
}

test "someone in the middle of a game is told who's waiting, and sees nothing of their lines" {
  var screens = List<Text>()
  for seed in [1, 2] {
    lines = some_lines(seed, 2)
    sent = [Sorter { name: "Ann", line: lines[0] }, Sorter { name: "", line: lines[1] }]
    tab = game_steps.open_with(players.play_up_to(3))
    store_book(tab, "\{}")
    tab.visit("/#line={group_code.encode(sent)}")
    expect tab.has_text(css(".toasts"), "Ann and Somebody are waiting.")
    expect turn_shown(tab) == "Fruit 4 of 40"
    screens.push(tab.screen())
    tab.close()
  }

  expect screens[0] == screens[1]
}

test "all twelve in a group's link are waiting, and their names fit on a phone" {
  sent = some_lines(1, 12).map(line => Sorter { name: link.tidy_name("W".repeat(24)), line })
  tab = open_tab("/#line={group_code.encode(sent)}")
  resize_to_phone(tab)
  expect tab.has_text(css(".invitation"), "W 11 and {sent[0].name} 12 are waiting.")
  expect_to_fit(tab)
}

test "a new player who opens a link of twelve takes a seat, so the last in it sits out" {
  set_time_limit(120s)
  lines = some_lines(1, 12)
  sent = List.filled_by(12, i => Sorter { name: link.tidy_name("G{i + 1}"), line: lines[i] })
  tab = compare_steps.open_to_compare()
  tab.visit("/#line={group_code.encode(sent)}")
  expect who_is_seated(tab) == List.filled_by(11, i => "G{i + 1}") + ["You"]
  expect not tab.is_checked("Seat G12")
}
