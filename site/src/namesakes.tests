// Friends who have someone else's name, or one that looks like it.
import json
import random
import test_tabs { BrowserTab, css, wait }
import ./book { Book }
import ./cast { Cast, by_rind, code_in, link_of, path_of }
import ./friend { Friend }
import ./fruit { Level }
import ./regulars { regulars }
import ./compare_steps {
  copy_link, friends_listed, news_shown, open_to_compare, paste, rename_to, rind_of_chosen,
  store_book, toggle,
}
import ./screen_steps { heading }

with test_tabs

fn paste_codes(tab: BrowserTab, codes: [Str]) {
  for code in codes { paste(tab, "https://fruit.test/#line={code}") }
}

// The button at this place in the list, from 1, for a title that's hard to spell.
fn friend_at(place: Int) -> Text { css("[aria-label=Friends] button:nth-of-type({place})") }

const ann_lee = "ZMhkZDI3MjIHQW5uIExlZQ"
const with_two_spaces = "yGRkZC0yMjIIQW5uICBMZWU"

test "two Ann Lees who differ by a space are numbered, and their link has what they sent" {
  set_time_limit(120s)
  tab = open_to_compare()
  paste_codes(tab, [ann_lee, with_two_spaces])
  tab.click("Everyone")
  toggle(tab, ["You"])
  expect tab.texts(css(".seats label")) == ["Ann Lee", "Ann Lee 2", "You"]
  expect tab.has_text(css(".dispute"), "opposite labels to 7,381 of the 14,641 fruit")
  expect code_in(copy_link(tab, :group)) == "zb{ann_lee}-{with_two_spaces}-z"

  for (code, title) in [(ann_lee, "Ann Lee"), (with_two_spaces, "Ann Lee 2")] {
    paste_codes(tab, [code])
    expect news_shown(tab) == ["No new friends."]
    expect friends_listed(tab).size == 2 and friends_listed(tab)[0] == title
  }
}

test "two Ann Lees who were saved with no number get one" {
  tab = open_to_compare()
  friends: List<Friend> = [
    Friend { name: "Ann  Lee", line: Cast.cy.line() },
    Friend { name: "Ann Lee", line: Cast.bo.line() },
  ]

  store_book(tab, json.encode(Book { friends }))
  expect friends_listed(tab) == ["Ann Lee 2", "Ann Lee"]
}

test "a saved friend who needs a number doesn't take one that another is known by" {
  tab = open_to_compare()
  friends: List<Friend> = [
    Friend { name: "Ann Lee", line: Cast.di.line(), number: 2 },
    Friend { name: "Ann  Lee", line: Cast.cy.line() },
    Friend { name: "Ann Lee", line: Cast.bo.line() },
  ]

  store_book(tab, json.encode(Book { friends }))
  expect friends_listed(tab) == ["Ann Lee 2", "Ann Lee 3", "Ann Lee"]
}

test "a new name gets a number if it only looks like another, and none if it looks different" {
  set_time_limit(120s)
  tab = open_to_compare()
  paste_codes(tab, ["ZMhkZDI3MjIA", "yGRkZC0yMjIA"])
  rename_to(tab, friend_at(2), "Zo\u{eb}")
  rename_to(tab, friend_at(1), "Zoe\u{308}")
  expect friends_listed(tab) == ["Zoe\u{308} 2", "Zo\u{eb}"]
  rename_to(tab, friend_at(1), "Zoe")
  expect friends_listed(tab) == ["Zoe", "Zo\u{eb}"]

  rename_to(tab, friend_at(2), "Kim")
  rename_to(tab, friend_at(1), "Kim\u{200b}")
  expect friends_listed(tab).map(it => it.replace("\u{200b}", "")) == ["Kim 2", "Kim"]
  rename_to(tab, friend_at(1), "kim")
  expect friends_listed(tab) == ["kim", "Kim"]
}

test "friends who are called You and The painter get a number, and the regular doesn't" {
  set_time_limit(120s)
  tab = open_to_compare()
  paste_codes(tab, ["ZMhkZDI3MjIDWW91", "ZGTIZDIyKDILVGhlIHBhaW50ZXI"])
  expect friends_listed(tab) == ["The painter 2", "You 2"]
  expect tab.texts(css("[aria-label='Made-up regulars'] button"))[0] == "The painter"
  tab.click("Everyone")
  expect tab.texts(css(".seats label")) == ["You 2", "The painter 2", "You"]
  expect tab.texts(css(".pairs tbody button"))
    == ["You 2 and The painter 2", "You 2 and you", "The painter 2 and you"]
  expect tab.texts(css(".pairs tbody tr"))[0].ends_with("(6,776)")

  for (typed, title) in [
    ("you", "you 2"), ("Everyone", "Everyone 2"), ("Young", "Young"), ("", "You 2"),
  ] {
    rename_to(tab, friend_at(2), typed)
    expect friends_listed(tab) == ["The painter 2", title]
    expect heading(tab).starts_with("{title} and you would dispute")
  }
}

test "a friend who has a regular's name and very line is still someone else" {
  tab = open_to_compare()
  paste(tab, link_of("The painter", regulars[0].line))
  for title in ["The painter", "The painter 2"] {
    tab.click(title)
    expect heading(tab).starts_with("{title} and you")
    expect tab.texts(css(".person[aria-pressed=true]")) == [title]
    expect tab.is_visible("Rename") == (title != "The painter")
  }
}

fn everyone_named(tab: BrowserTab) -> List<Text> {
  tab.texts(css(".person, .seats label:last-child"))
}

test "friends who take every name on the page are still shown apart from everyone" {
  set_time_limit(120s)
  tab = compare_steps.open_with_group([:ann, :bo])
  taken = everyone_named(tab)
  expect taken.has("You") and taken.has("Everyone") and taken.has("The juggler")
  paste(tab, taken.map(name => link_of(name, Cast.cy.line())).join(" "))
  expect everyone_named(tab).sorted() == (taken + taken.map(name => "{name} 2")).sorted()
}

test "two friends with one name don't trade places when one is forgotten and brought back" {
  tab = open_to_compare(going_by: :color)
  for from in [30, 70] { tab.visit(path_of("Cy", by_rind(from))) }
  for button in ["Cy", "Forget Cy", "Undo", "Cy"] { tab.click(button) }
  expect rind_of_chosen(tab) == 30
}

test "the button that forgets the second of two namesakes doesn't name the first" {
  tab = open_to_compare(going_by: :color)
  for from in [30, 70] { tab.visit(path_of("Cy", by_rind(from))) }
  tab.click("Cy 2")
  expect tab.texts(css(".forget")) == ["Forget Cy 2"]
}

test "a friend has one name of their own, everywhere, whoever else comes and goes" {
  set_time_limit(180s)
  senders = [("Cy", 20), ("Cy", 40), ("Cy", 60), ("Cy 2", 80)]
  tab = open_to_compare(going_by: :color)
  var rng = random.new(1), known = Map<Int, Text>()
  for _ in 0..24 {
    (given, from) = senders[rng.below(senders.size)]
    if known.get(from) is some(title) and rng.chance(0.6) {
      tab.click(title)
      tab.click("Forget {title}")
      expect tab.is_visible("{title} is forgotten.")
      if rng.chance(0.5) { tab.click("Undo") } else { _ = known.swap_remove(from) }
      wait(11s)
    } else {
      tab.visit(path_of(given, by_rind(Level(from))))
      _ = known.get_or_insert(from, friends_listed(tab)[0])
    }

    expect friends_listed(tab).sorted() == known.values().sorted()
    for rind, title in known {
      tab.click(title)
      expect rind_of_chosen(tab) == rind and tab.has_text(css("h1"), "{title} and you")
      expect tab.texts(css(".lead-lemons .tag")) == ["You: lemon", "{title}: melon"]
      expect tab.has_text(css(".verdicts"), "{title}: ")
    }
  }
}

test "namesakes who were saved without numbers are numbered from the oldest, and stay so" {
  tab = open_to_compare(going_by: :color)
  saved = [70, 50, 30].map(from => { "\{\"name\":\"Cy\",\"line\":{json.encode(by_rind(from))}}" })

  store_book(tab, "\{\"friends\":[{saved.join(",")}]}")
  expect friends_listed(tab) == ["Cy 3", "Cy 2", "Cy"]
  for button in ["Cy", "Forget Cy", "Cy 2"] { tab.click(button) }
  tab.reload()
  for button in ["Compare with a friend", "Cy 2"] { tab.click(button) }
  expect friends_listed(tab) == ["Cy 3", "Cy 2"] and rind_of_chosen(tab) == 50
}
