import test_tabs { css }
import ./compare_steps { paste }
import ./game_steps { sort, start_sorting }
import ./screen_steps { heading }
import ./words

with test_tabs

test "the example in README.md runs as shown" {
  set_time_limit(120s)
  tab = start_sorting()
  sort(tab, 40, fruit => words.grams(fruit) > 500)
  tab.click("Show my fruit")
  expect tab.texts(css(".sway h2")) == ["You go by size"]
  tab.click("Compare with a friend")
  paste(tab, "http://127.0.0.1:8080/#line=ZGTIZDIyKDIDQW5u")
  expect any share in 40..=50 {
    heading(tab) == "Ann and you would dispute {share}% of the stock"
  }
}
