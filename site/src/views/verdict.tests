import test_tabs { css }
import ../steps {
  add_circle, add_households, choose_dropouts, circles, draw_names, keep_apart, open_with,
  set_pairing, verdict, ways_out,
}

with test_tabs

test "a household that's too large is named, until there are enough others" {
  tab = open_with("Ada, Ben, Cleo\nDev, Eve")
  expect verdict(tab)[..3] == [
    "No draw is possible",
    "Ada, Ben and Cleo need 3 recipients, but between them they may give to only 2 people: Dev and Eve.",
    "One household (Ada, Ben and Cleo) is 3 of the 5 taking part, which is more than half.",
  ]

  add_households(tab, "Finn")
  expect verdict(tab) == ["A draw is possible", "0 set by hand, and 6 left to chance."]
}

test "someone on their own has nobody to give to" {
  expect verdict(open_with("Ada"))[1] == "Ada has nobody to give to."
}

test "a stuck circle is named with its household's share, and can be deleted and brought back" {
  tab = open_with("Ada\nBen\nCleo\nKit, Lou\nMax")
  add_circle(tab, "Children", ["Kit", "Lou", "Max"])
  expect verdict(tab) == [
    "No draw is possible",
    "In the circle Children, Kit and Lou need 2 recipients, but between them they may give to only 1 person: Max.",
    "One household (Kit and Lou) is 2 of the 3 taking part in Children, which is more than half.",
  ]

  expect ways_out(tab) == ["Delete the circle Children"]
  tab.click("Delete the circle Children")
  expect verdict(tab)[0] == "A draw is possible" and circles(tab).is_empty()
  tab.click("Undo")
  expect circles(tab)[0] == "Children: Kit, Lou, Max"
}

test "a pairing by hand stays when a new circle bars it" {
  tab = open_with("Ada\nBen\nKit\nLou")
  set_pairing(tab, "Ada", "Kit")
  add_circle(tab, "Children", ["Kit", "Lou"])
  expect verdict(tab)[1..] == [
    "In the circle Everyone else, Ada has nobody to give to.",
    "Ada → Kit is set by hand, but isn’t allowed (different circle).",
  ]

  expect ways_out(tab) == ["Unpair Ada → Kit", "Delete the circle Children"]
}

test "the warnings of a dead end and of a dropout allow for pairs and circles" {
  tab = open_with("Ada\nBen\nKit\nLou\nMax\nNia")
  add_circle(tab, "Children", ["Kit", "Lou", "Max", "Nia"])
  keep_apart(tab, "Kit", ["Lou", "Max"])
  warning = "In the circle Children, Kit has nobody to give to."
  set_pairing(tab, "Lou", "Nia")
  expect tab.has_text(css("dialog"), warning)
  tab.click("Choose again")
  draw_names(tab)
  choose_dropouts(tab, ["Nia"])
  expect tab.has_text(css("dialog .alert"), warning)
}
