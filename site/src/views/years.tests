import test_tabs { css, open_tab }
import ../steps {
  add_households, draw_names, go_to, open_drawn_trio, open_slip, open_with, this_year,
}

with test_tabs

test "next year starts with this year's draw as its past, even if the family has grown since" {
  tab = open_drawn_trio()
  year = this_year(tab)
  go_to(tab, "People")
  add_households(tab, "Dev")
  tab.click("More")
  tab.click("Start next year")
  tab.click("Reveal and move on")
  expect this_year(tab) == year + 1
  go_to(tab, "Past years")
  expect tab.texts(css("td:nth-child(2) .past-gift")) == ["Ben", "Cleo", "Ada", "Not known"]
  go_to(tab, "By hand")
  expect tab.count(css(".pairings")) == 0
}

test "the year and the note go on the slips, and an old draw brings a reminder" {
  tab = open_with("Ada\nBen")
  tab.click("More")
  tab.click("Year and note")
  tab.type("Year", "99")
  expect tab.is_disabled("Save")
  tab.type("Year", "1999")
  tab.type("A note for every slip", "Under $20")
  tab.click("Save")
  draw_names(tab)
  expect tab.is_visible("Move on to 2000")
  open_slip(tab, "Ada")
  expect tab.is_visible("Under $20")
  tab.click("Fold it up")
  tab.click("Print slips")
  expect tab.texts(css(".outside small")) == ["Gift exchange 1999, only for", "Under $20"]
}

test "a yes to filing one year doesn't reveal the next, which another tab has drawn meanwhile" {
  tab = open_drawn_trio()
  year = this_year(tab)
  for button in ["More", "Start next year"] { tab.click(button) }
  other = open_tab("/")
  for button in ["More", "Start next year", "Reveal and move on"] { other.click(button) }
  draw_names(other)
  tab.click("Reveal and move on")
  expect this_year(tab) == year + 1 and tab.is_visible("The names are drawn")
}

test "saving a note doesn't turn the year back, after another tab has moved on" {
  tab = open_drawn_trio()
  year = this_year(tab)
  for button in ["More", "Year and note"] { tab.click(button) }
  other = open_tab("/")
  for button in ["More", "Start next year", "Reveal and move on"] { other.click(button) }
  tab.type("A note for every slip", "Under $20")
  tab.click("Save")
  expect this_year(tab) == year + 1
}
