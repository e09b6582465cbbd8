// The player's own name, as several tabs see it.
import json
import random
import test_tabs { BrowserTab, css, open_tab }
import ./book { Book }
import ./cast { Cast, links, path_in }
import ./game { Game }
import ./link { Sorter }
import ./players { line_of, play }
import ./compare_steps {
  Whose, book_in, copy_link, open_to_compare, pass_on, paste, start_over, store_book, try_copy_link,
}
import ./game_steps { save_game, save_unheard, saved_game, sort }

with test_tabs

test "once the device is passed on in another tab, the first has the next player's name and link" {
  set_time_limit(180s)
  first = open_to_compare()
  first.type("Your name", "Pat")
  paste(first, links([:ann]))

  second = open_tab("/")
  second.click("Compare with a friend")
  pass_on(second)
  second.click("Start sorting")
  sort(second, 40, fruit => fruit.size > 30)
  for button in ["Show my fruit", "Compare with a friend"] { second.click(button) }
  second.type("Your name", "Sam")
  address = copy_link(second, :own)

  expect first.value("Your name") == "Sam" and copy_link(first, :own) == address
  first.click("Everyone")
  expect open_tab(path_in(copy_link(first, :group)), browser: "phone").texts(css(".invitation b"))
    == ["Ann, Pat and Sam are waiting."]
}

test "a name that's given in another tab shows here, goes in my link, and is passed on" {
  first = open_to_compare()
  second = open_tab("/#line={Cast.ann.code}")
  second.type("Your name", "Pat")
  expect first.value("Your name") == "Pat"
  expect link.find_in(copy_link(first, :own)).sorters
    == [Sorter { name: "Pat", line: line_of(saved_game(first)) }]

  pass_on(second)
  expect first.texts(css(".invitation b")) == ["Ann and Pat are waiting."]
}

test "copying my link in a tab whose field I've left blank doesn't erase my name" {
  first = open_to_compare()
  paste(first, links([:ann]))
  second = open_tab("/#line={Cast.ann.code}")
  second.type("Your name", "Pat")
  first.click("Copy my link")
  pass_on(second)
  expect second.texts(css(".invitation b")) == ["Ann and Pat are waiting."]
}

// The player is the last in a group's link, and the only one in their own.
fn sender(tab: BrowserTab, whose: Whose) -> Sorter? {
  link.find_in(try try_copy_link(tab, whose)).sorters.last()
}

fn game_of(player: Int) -> Game {
  play(u32(player), (fruit, _) => fruit.size > 20 + 2 * player)
}

type Deed = type_name | copy_link | reload | paste_link | start_over | pass_on

test "whatever two tabs do, both show, send and save the name that was last typed for this player" {
  set_time_limit(300s)
  tabs = [open_to_compare(), open_tab("/")]
  paste(tabs[0], links([:ann, :bo]))
  var rng = random.new(1), given = "", deeds = List.filled_by(24, i => Deed.all[i % Deed.all.size])
  rng.shuffle(edit deeds)
  for turn, deed in deeds {
    tab = tabs[rng.below(2)]
    for button in ["Compare with a friend", "Everyone"] { tab.click(button) }
    own = Sorter { name: link.tidy_name(given), line: line_of(saved_game(tab)) }
    match deed {
      :type_name => {
        given = ["Pat", "Sam Lee", "Jo ", ""][rng.below(4)]
        tab.type("Your name", given)
        expect tab.value("Your name") == given
      }
      :copy_link => for whose in Whose.all { expect sender(tab, whose) == own }
      :reload => tab.reload()
      :paste_link => paste(tab, links([:cy]))
      :start_over => {
        start_over(tab)
        save_game(tab, game_of(turn))
      }
      :pass_on => {
        pass_on(tab)
        expect book_in(tab).friends[0].sorter() == own
        given = ""
        save_game(tab, game_of(turn))
      }
    }

    expect (deed, book_in(tab).name) == (deed, given.trim())
    for either in tabs {
      either.click("Compare with a friend")
      expect (deed, either.value("Your name").trim()) == (deed, given.trim())
    }
  }
}

test "a tab that hasn't heard of a change sends only the line and the name of whoever has the device" {
  set_time_limit(120s)
  whose = each(Whose.all)
  for game in [play(3, (fruit, _) => fruit.rind > 50), game_of(1), players.play_up_to(5)] {
    tab = compare_steps.open_with_group([:ann, :bo])
    newer = Book { ..book_in(tab), name: "Sam" }
    store_book(tab, json.encode(newer), is_heard: false)
    save_unheard(tab, game)

    // Someone who's still sorting has no line to send.
    own = game.own_line().map(line => Sorter { name: "Sam", line })
    expect sender(tab, whose) == own
    expect book_in(tab).name == "Sam" and book_in(tab).sent.last() == own
    if own is not none { expect tab.value("Your name") == "Sam" }
    store_book(tab, none)
    tab.close()
  }
}

test "a name and a game that the browser couldn't save are still the ones that are sent" {
  tab = game_steps.open_with(players.play_up_to(39))
  tab.visit("/#line={Cast.ann.code}#line={Cast.bo.code}")
  tab.set_storage_full(true)
  for button in ["Lemon", "Show my fruit", "Open the group’s crate"] { tab.click(button) }
  tab.type("Your name", "Pat")
  for whose in Whose.all { expect sender(tab, whose)?.name == "Pat" }
  expect tab.value("Your name") == "Pat"
}
