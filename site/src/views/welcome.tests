import test_tabs { css, open_tab }
import ../steps { verdict }

with test_tabs

test "the sample is ready to draw, and starting over clears it" {
  tab = open_tab("/")
  tab.click("Try a sample family")
  expect tab.has_text(css("#head-count"), "30 people in 10 households.")
  expect verdict(tab) == ["A draw is possible", "2 set by hand, and 28 left to chance."]
  tab.click("More")
  tab.click("Start over")
  tab.click("Erase everything")
  expect tab.count(css(".person")) == 0 and tab.is_visible("Try a sample family")
}
