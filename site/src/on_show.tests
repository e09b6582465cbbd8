import test_tabs { css }
import ./cast { links }
import ./compare_steps { news_shown, open_to_compare, paste, toggle }
import ./screen_steps { heading }

with test_tabs

test "the news lasts until I open something, and each way back to a crate opens the one that it says" {
  tab = open_to_compare()
  paste(tab, links([:ann, :bo, :cy]))
  toggle(tab, ["You"])
  expect news_shown(tab) == ["3 new friends."]
  tab.click(css(".pairs button", text: "Bo and Cy"))
  expect heading(tab).starts_with("Bo and Cy") and not tab.screen().contains("new friends")

  for button in ["Your fruit", "Open the group’s crate"] { tab.click(button) }
  expect heading(tab) == "The group would dispute 73% of the stock"
  for button in ["The porter", "Your fruit", "Compare with a friend"] { tab.click(button) }
  expect heading(tab).starts_with("The porter and you would dispute")
  for button in ["Your fruit", "Open your crate with Cy"] { tab.click(button) }
  expect heading(tab).starts_with("Cy and you would dispute")
}
