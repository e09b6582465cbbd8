import test_tabs { BrowserTab, css, open_tab }
import ./cast { Cast, link_of, links }
import ./compare_steps {
  begin_renaming, book_text, copy_link, friends_listed, news_shown, open_to_compare,
  open_with_group, pass_on, paste, rename_to, reopen_everyone, start_over, store_book, toggle,
  who_is_seated,
}
import ./screen_steps { expect_to_fit, heading, pictures, resize_to_phone }

with test_tabs

// These came with no name, and have Bo's line and Cy's.
const by_size = "https://fruit.test/#line=ZMhkZDI3MjIA"
const by_shape = "https://fruit.test/#line=yGRkZC0yMjIA"

// Ann, Somebody and Somebody 2 are seated, and Pat sits out.
fn open_three() -> BrowserTab {
  tab = open_to_compare()
  tab.type("Your name", "Pat")
  paste(tab, "{links([:ann])} {by_size} {by_shape}")
  toggle(tab, ["You"])
  tab
}

fn our_fruit(tab: BrowserTab) -> List<(Text?, Text?, Text?)> {
  pictures(tab, ".lead-lemons li") + pictures(tab, ".lead-melons li")
}

test "the keys alone rename a friend, whose crate and map change only in name" {
  set_time_limit(120s)
  tab = open_three()
  expect friends_listed(tab) == ["Somebody 2", "Somebody", "Ann"]
  tab.press_in("Somebody 2", "enter")
  (words, fruit) = (tab.texts(css(".dispute, .part")), our_fruit(tab))

  tab.focus("Forget Somebody 2")
  for key in ["shift+tab", "enter"] { tab.press(key) }
  expect tab.is_focused("Their name") and tab.value("Their name") == "Somebody 2"
  for key in ["space", "K", "i", "m", "space", "enter"] { tab.press(key) }
  expect tab.is_focused("Rename") and tab.count(css("dialog")) == 0

  expect heading(tab).starts_with("Kim and you would dispute")
  expect tab.texts(css(".dispute, .part")) == words.map(it => it.replace("Somebody 2", "Kim"))
  expect our_fruit(tab) == fruit
  expect tab.texts(css(".labels .tag")) == ["You: lemon", "Kim: melon", "You: melon", "Kim: lemon"]
  expect tab.texts(css(".verdicts .tag"))[1].starts_with("Kim: ")
  expect tab.texts(css(".forget")) == ["Forget Kim"]

  rename_to(tab, "Somebody", "Lee")
  tab.reload()
  tab.click("Open your crate with Kim")
  expect friends_listed(tab) == ["Kim", "Lee", "Ann"]
}

test "Escape and Cancel change nothing, and a blank goes back to the name that they sent" {
  set_time_limit(120s)
  tab = open_three()
  before = book_text(tab)
  for is_by_key in [true, false] {
    begin_renaming(tab, "Ann", "Annie")
    if is_by_key { tab.press("escape") } else { tab.click("Cancel") }
    expect book_text(tab) == before and heading(tab).starts_with("Ann and you")
    expect tab.is_focused("Rename") and tab.count(css("dialog")) == 0
  }

  tab.click("Rename")
  expect tab.value("Their name") == "Ann"
  tab.press("escape")
  for blank in ["   ", "", "\u{a0}\u{3000}"] {
    rename_to(tab, "Ann", "Annie")
    expect friends_listed(tab) == ["Somebody 2", "Somebody", "Annie"]
    rename_to(tab, "Annie", blank)
    expect friends_listed(tab) == ["Somebody 2", "Somebody", "Ann"]
  }
}

test "the regulars can't be renamed" {
  tab = open_with_group([:ann])
  expect tab.is_visible("Rename")
  for regular in ["The painter", "The porter", "The juggler"] {
    tab.click(regular)
    expect heading(tab).starts_with(regular) and not tab.is_visible("Rename")
  }
}

test "the field takes just what Your name does" {
  set_time_limit(120s)
  typed = each("Zoë <b>&", "x".repeat(25), "瓜".repeat(25), "🍋".repeat(12), " a  b ")
  tab = open_with_group([:ann])
  tab.type("Your name", typed)
  rename_to(tab, "Ann", typed)
  renamed = friends_listed(tab)
  tab.click("Forget {renamed[0]}")
  pass_on(tab)
  expect tab.texts(css(".invitation b")) == ["{renamed[0]} has drawn a line."]
}

test "saving the field as it opened changes nothing, even if that's more than it would take" {
  given = "W".repeat(each(3, 24, 71))
  tab = open_to_compare()
  paste(tab, "{link_of(given, Cast.ann.line())} {link_of(given, Cast.bo.line())}")
  before = book_text(tab)
  for button in ["{given} 2", "Rename", "Save"] { tab.click(button) }
  expect book_text(tab) == before and tab.count(css("dialog")) == 0
}

test "a double click opens the field once, and one on Save presses nothing behind it" {
  tab = open_with_group([:ann])
  tab.double_click("Rename")
  tab.type("Their name", "Annie")
  tab.double_click("Save")
  expect friends_listed(tab) == ["Annie"] and tab.count(css("dialog, .toast")) == 0
}

test "a name that's being typed goes only to that friend, whatever another tab does meanwhile" {
  tab = open_with_group([:ann])
  tab.click("Rename")
  tab.type("Their name", "Annie")
  other = open_tab("/#line={Cast.bo.code}")
  rename_to(other, "Bo", "Bob")
  tab.click("Save")
  expect friends_listed(tab) == ["Bob", "Annie"] and friends_listed(other) == friends_listed(tab)

  begin_renaming(tab, "Annie", "Anna")
  for button in ["Annie", "Forget Annie"] { other.click(button) }
  expect friends_listed(tab) == ["Bob"] and tab.count(css("dialog")) == 0
}

test "a tab that's out of date saves what's in its field, and keeps the rest of the newer book" {
  tab = open_with_group([:ann, :bo])
  for (title, typed) in [("Ann", "Annie"), ("Bo", "Bob")] { rename_to(tab, title, typed) }
  newer = book_text(tab)
  for title in ["Annie", "Bob"] { rename_to(tab, title, "") }
  store_book(tab, newer, is_heard: false)
  rename_to(tab, "Ann", "Ann")
  expect friends_listed(tab) == ["Bob", "Ann"]
}

fn open_renamed() -> BrowserTab {
  tab = open_three()
  for (title, typed) in [("Somebody 2", "Kim"), ("Somebody", "Lee")] {
    rename_to(tab, title, typed)
  }

  tab
}

test "a renamed friend's link adds nobody, and opens our crate under my name for them" {
  tab = open_renamed()
  paste(tab, by_shape)
  expect news_shown(tab) == ["No new friends."] and friends_listed(tab) == ["Kim", "Lee", "Ann"]
  expect heading(tab).starts_with("Kim and you would dispute")
}

test "a friend's new name is forgotten with them, comes back by Undo, and is passed on" {
  set_time_limit(120s)
  tab = open_renamed()
  for button in ["Kim", "Forget Kim"] { tab.click(button) }
  expect tab.is_visible("Kim is forgotten.") and friends_listed(tab) == ["Lee", "Ann"]
  for button in ["Undo", "Everyone"] { tab.click(button) }
  expect who_is_seated(tab) == ["Ann", "Lee", "Kim"]

  for button in ["Lee", "Forget Lee"] { tab.click(button) }
  paste(tab, by_size)
  expect news_shown(tab) == ["1 new friend."] and friends_listed(tab) == ["Somebody", "Kim", "Ann"]

  pass_on(tab)
  expect tab.texts(css(".invitation b")) == ["Ann, Kim, Somebody and Pat are waiting."]
}

test "Undo brings back my name for a friend even if their link has come again meanwhile" {
  tab = open_renamed()
  tab.click("Forget Lee")
  paste(tab, by_size)
  expect friends_listed(tab) == ["Somebody", "Kim", "Ann"]
  tab.click("Undo")
  expect friends_listed(tab) == ["Lee", "Kim", "Ann"]
}

test "Undo leaves a friend whose link has come again in or out as they are now" {
  tab = open_with_group([:ann, :bo])
  toggle(tab, ["Ann"])
  for button in ["Ann", "Forget Ann"] { tab.click(button) }
  paste(tab, links([:ann]))
  for button in ["Undo", "Everyone"] { tab.click(button) }
  expect who_is_seated(tab) == ["Bo", "Ann", "You"]
}

test "a friend whose name was taken while they were forgotten comes back with a number" {
  tab = open_renamed()
  tab.click("Forget Lee")
  rename_to(tab, "Ann", "Lee")
  tab.click("Undo")
  expect friends_listed(tab) == ["Lee 2", "Kim", "Lee"]
    and heading(tab).starts_with("Lee 2 and you")
}

test "a group has its friends' new names, and the figures, the fruit and the link that it had" {
  set_time_limit(120s)
  tab = open_three()
  (address, fruit) = (copy_link(tab, :group), pictures(tab, ".camps"))
  camps = tab.texts(css(".camps"))

  // This tab's Everyone is open all along.
  other = open_tab("/")
  other.click("Compare with a friend")
  for (title, typed) in [("Somebody 2", "Kim"), ("Somebody", "Lee")] {
    rename_to(other, title, typed)
  }

  for _ in 0..2 {
    expect who_is_seated(tab) == ["Ann", "Lee", "Kim"] and not tab.screen().contains("Somebody")
    expect heading(tab) == "The group would dispute 73% of the stock"
    expect tab.has_text(css(".dispute"), "opposite labels to 10,681 of the 14,641 fruit")
    expect pictures(tab, ".camps") == fruit and copy_link(tab, :group) == address
    expect tab.texts(css(".camps"))
      == camps.map(it => it.replace("Somebody 2", "Kim").replace("Somebody", "Lee"))
    expect tab.texts(css(".pairs tbody tr"))
      == ["Ann and Lee 46% (6,776)", "Ann and Kim 45% (6,534)", "Lee and Kim 50% (7,381)"]
    expect tab.texts(css(".closest dd")) == ["Ann and Kim"]
    expect tab.texts(css(".furthest dd")) == ["Lee and Kim"]
    reopen_everyone(tab)
  }

  tab.click(css(".furthest button"))
  expect tab.texts(css(".lead-lemons .tag")) == ["Lee: lemon", "Kim: melon"]
  expect tab.texts(css(".lead-melons .tag")) == ["Lee: melon", "Kim: lemon"]
  expect tab.has_text(css(".part"), "Lee’s is solid and Kim’s is dashed.")
  expect not tab.screen().contains("Somebody")
}

test "renaming moves nobody in the list, or in or out of their seat" {
  tab = open_with_group([:ann, :bo, :cy])
  toggle(tab, ["Bo"])
  for (title, typed) in [("Bo", "Zed"), ("Ann", "Cy")] { rename_to(tab, title, typed) }
  tab.click("Everyone")
  expect friends_listed(tab) == ["Cy", "Zed", "Cy 2"]
    and who_is_seated(tab) == ["Cy 2", "Cy", "You"]
}

test "after Start over, friends are waiting under their new names" {
  tab = open_renamed()
  start_over(tab)
  expect tab.texts(css(".invitation b")) == ["Ann, Lee and Kim are waiting."]
  tab.click("Start sorting")
  tab.visit("/#line=ZMhkZDI3MjIA#line=yGRkZC0yMjIA")
  expect tab.has_text(css(".toasts"), "Lee and Kim are waiting.")
}

test "the longest new name fits on a phone, while it's typed and in a group of twelve" {
  set_time_limit(300s)
  tab = open_to_compare()
  eleven = List.filled_by(11, i => link_of("P{i + 1}", Cast.ann.line()))
  paste(tab, "{eleven.join(" ")} {links([:bo])}")
  toggle(tab, ["You", "Bo"])
  figure = "opposite labels to 6,776 of the 14,641 fruit"
  expect tab.has_text(css(".dispute"), figure)

  resize_to_phone(tab)
  longest = "W".repeat(24)

  // The second time, the dialog has it in its heading too.
  for title in ["Bo", longest] {
    begin_renaming(tab, title, longest)
    expect_to_fit(tab)
    tab.click("Save")
    expect heading(tab).starts_with("{longest} and you")
    expect_to_fit(tab)
  }

  tab.click("Everyone")
  expect heading(tab) == "The group would dispute 46% of the stock"
  expect tab.has_text(css(".dispute"), figure) and tab.count(css(".camps dd")) == 6 * 12
  expect tab.texts(css(".camps dd:only-of-type")) == List.filled(6, longest)
  expect_to_fit(tab)
}
