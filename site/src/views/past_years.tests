import test_tabs { css, open_tab }
import ../steps { go_to, open_with, record_past_gift, this_year, verdict }

with test_tabs

test "each past gift shows under its giver and its year" {
  tab = open_with("Ada\nBen\nCleo")
  year = this_year(tab)
  go_to(tab, "Past years")
  expect tab.texts(css("thead th")) == ["Giver", "In {year - 1} gave to", "In {year - 2} gave to"]
  record_past_gift(tab, "Ada", "Cleo")
  record_past_gift(tab, "Cleo", "Ben", years_ago: 2)
  expect tab.texts(css(".past-gift"))
    == ["Cleo", "Not known", "Not known", "Not known", "Not known", "Ben"]
  record_past_gift(tab, "Ada", "Not known")
  expect tab.texts(css(".past-gift"))[0] == "Not known"
}

test "past gifts can leave someone stuck, and looking back less frees them" {
  tab = open_with("Ada\nBen\nCleo")
  record_past_gift(tab, "Ada", "Ben")
  expect verdict(tab)[0] == "A draw is possible"
  record_past_gift(tab, "Ada", "Cleo", years_ago: 2)
  expect verdict(tab) == ["No draw is possible", "Ada has nobody to give to."]
  tab.click("Look back only 1 year")
  expect verdict(tab)[0] == "A draw is possible"
  expect tab.texts(css(".past-gift")) == ["Ben", "Not known", "Not known"]

  // The older year was set aside, and not erased.
  tab.click(css(".segmented button", text: "2"))
  expect verdict(tab)[0] == "No draw is possible"
}

test "with nobody listed, the table says what to do" {
  tab = open_tab("/")
  go_to(tab, "Past years")
  expect tab.is_visible("Add some people first.")
}
