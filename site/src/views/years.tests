import test_tabs { css }
import ../steps {
  add_households, draw_names, go_to, open_drawn_trio, open_slip, open_with, this_year,
}

with test_tabs

test "next year starts with this year's draw as its past, even if the family has grown since" {
  tab = open_drawn_trio()
  year = this_year(tab)
  go_to(tab, "People")
  add_households(tab, "Dev")
  tab.click("More")
  tab.click("Start next year")
  tab.click("Reveal and move on")
  expect this_year(tab) == year + 1
  go_to(tab, "Past years")
  expect tab.texts(css("td:nth-child(2) .past-gift")) == ["Ben", "Cleo", "Ada", "Not known"]
  go_to(tab, "By hand")
  expect tab.count(css(".pairings")) == 0
}

test "the year and the note go on the slips, and an old draw brings a reminder" {
  tab = open_with("Ada\nBen")
  tab.click("More")
  tab.click("Year and note")
  tab.type("Year", "99")
  expect tab.is_disabled("Save")
  tab.type("Year", "1999")
  tab.type("A note for every slip", "Under $20")
  tab.click("Save")
  draw_names(tab)
  expect tab.is_visible("Move on to 2000")
  open_slip(tab, "Ada")
  expect tab.is_visible("Under $20")
  tab.click("Fold it up")
  tab.click("Print slips")
  expect tab.texts(css(".outside small")) == ["Gift exchange 1999, only for", "Under $20"]
}
