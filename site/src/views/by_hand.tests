import test_tabs { css }
import ../rules/examples { id_of, plan_of }
import ../rules/exchange { Exchange }
import ../steps {
  add_households, go_to, open_with, set_pairing, record_past_gift, this_year, verdict,
}

with test_tabs

test "each candidate says what choosing them would do" {
  tab = open_with("Ada, Ben\nCleo\nDev\nEve")
  record_past_gift(tab, "Ada", "Cleo")
  set_pairing(tab, "Cleo", "Dev")
  tab.type("Giver", "Ada")
  expect tab.texts(css(".candidate"))
    == ["Ben same household", "Cleo repeats {this_year(tab) - 1}", "Dev taken by Cleo", "Eve works"]
  expect tab.texts(css(".candidate:not([disabled]) b")) == ["Eve"]

  tab.type("Giver", "Dev")
  expect tab.texts(css(".candidate"))
    == ["Ada works", "Ben works", "Cleo leaves 2 people short", "Eve strands Ada"]
  expect verdict(tab) == ["A draw is possible", "1 set by hand, and 4 left to chance."]
}

test "a choice that strands someone brings a warning, and can be taken back" {
  tab = open_with("Ada\nBen\nCleo")
  set_pairing(tab, "Ada", "Ben")
  set_pairing(tab, "Ben", "Ada")
  expect tab.has_text(css("dialog"), "Cleo has nobody to give to.")
  tab.click("Choose again")
  expect tab.texts(css(".pairings span")) == ["Ada → Ben"]

  set_pairing(tab, "Ben", "Ada")
  tab.click("Set it anyway")
  expect verdict(tab)[..2] == ["No draw is possible", "Cleo has nobody to give to."]
  tab.click("Unpair Ada → Ben")
  expect tab.texts(css(".pairings span")) == ["Ben → Ada"]
  expect verdict(tab)[0] == "A draw is possible"
}

test "a second choice for a giver replaces the first" {
  tab = open_with("Ada\nBen\nCleo")
  set_pairing(tab, "Ada", "Ben")
  set_pairing(tab, "Ada", "Cleo")
  expect tab.texts(css(".pairings span")) == ["Ada → Cleo"]
  tab.click("Unpair Ada")
  expect tab.count(css(".pairings span")) == 0
}

test "a giver who's undone away while being paired is offered nobody" {
  tab = open_with("Ada\nBen")
  add_households(tab, "Cleo")
  go_to(tab, "By hand")
  tab.type("Giver", "Cleo")
  expect tab.count(css(".candidate")) == 2
  tab.click("Undo")
  expect tab.count(css(".candidate")) == 0
}

test "a candidate isn't blamed when there was no draw to begin with" {
  tab = open_with("Ada, Ben\nCleo")
  go_to(tab, "By hand")
  tab.type("Giver", "Cleo")
  expect tab.texts(css(".candidate")) == ["Ada still no draw", "Ben still no draw"]
}

test "a repeat gives its latest year, and only the years that are looked back on count" {
  var plan = plan_of(steps.the_five)
  for (year, recipient) in [(2026, "Ben"), (2025, "Ben"), (2022, "Cleo"), (2021, "Dev")] {
    plan.set_past_gift(year, id_of(plan, "Ada"), id_of(plan, recipient))
  }

  tab = steps.open_saved(Exchange(plan))
  for (years_back, cleo) in [("5", "Cleo repeats 2022"), ("4", "Cleo works")] {
    go_to(tab, "Past years")
    tab.click(css(".segmented button", text: years_back))
    expect steps.candidates_for(tab, "Ada") == ["Ben repeats 2026", cleo, "Dev works", "Eve works"]
  }
}
