import test_tabs
import ../steps { add_households, open_with, verdict }

with test_tabs

test "a household that's too large is named, until there are enough others" {
  tab = open_with("Ada, Ben, Cleo\nDev, Eve")
  expect verdict(tab)[..2] == [
    "No draw is possible",
    "Ada, Ben and Cleo need 3 recipients, but between them they may give to only 2 people: Dev and Eve.",
  ]

  add_households(tab, "Finn")
  expect verdict(tab) == ["A draw is possible", "0 set by hand, and 6 left to chance."]
}

test "someone on their own has nobody to give to" {
  expect verdict(open_with("Ada"))[1] == "Ada has nobody to give to."
}
