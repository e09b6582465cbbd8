import test_tabs { css, open_tab }
import ./cast { path_in, path_of }
import ./compare_steps { copy_link, copy_link_as, open_to_compare, paste, store_book }
import ./game_steps { sort }
import ./players { play }
import ./screen_steps { pictures }

with test_tabs

test "two friends swap links, and each sees the same crate from their own side" {
  set_time_limit(120s)
  ada = open_to_compare(going_by: :color)
  ben = open_tab(path_in(copy_link_as(ada, " Ada ")), browser: "phone")
  expect ben.has_text(css(".invitation"), "Ada has drawn a line")
    and not ben.address().contains("line=")
  ben.click("Start sorting")
  sort(ben, 40, fruit => fruit.size > 50)
  ben.click("Show my fruit")
  ben.click("Open your crate with Ada")

  paste(ada, "here you go {copy_link_as(ben, "Ben")} !")
  expect ada.texts(css(".lead-lemons .tag")) == ["You: lemon", "Ben: melon"]
  expect ben.texts(css("h1")) == ada.texts(css("h1")).map(it => it.replace("Ben", "Ada"))
  expect pictures(ada, ".lead-lemons li") == pictures(ben, ".lead-melons li")
  expect pictures(ada, ".lead-melons li") == pictures(ben, ".lead-lemons li")
}

test "the link has the name on show and the player's line" {
  own = players.line_of(play(3, (fruit, _) => fruit.color > 50))
  tab = open_to_compare(going_by: :color)
  expect path_in(copy_link_as(tab, "Ada")) == path_of("Ada", own)

  // Another tab changes the name.
  store_book(tab, `{"name":"Ben"}`)
  expect copy_link(tab, :own).ends_with(path_of("Ben", own))
  expect tab.value("Your name") == "Ben"
}
