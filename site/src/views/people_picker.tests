import test_tabs { BrowserTab, css }
import ../steps { draw_names, go_to, open_with }

with test_tabs

// Ian is in Brian, and Eve in Beverly. Both come later in the alphabet.
const five = "Ada\nEve\nBeverly\nIan\nBrian"

fn type_and_enter(tab: BrowserTab, field: Str, typed: Str) {
  tab.type(field, typed)
  tab.press("enter")
}

test "Enter drops out the one whose whole name was typed, or else the first who matches" {
  (typed, left) = each(("Ian", "Ian"), ("IAN ", "Ian"), ("Bri", "Brian"), ("ia", "Brian"))
  tab = open_with(five)
  draw_names(tab)
  tab.click("Someone dropped out")
  type_and_enter(tab, "Dropping out", typed)
  tab.press("enter")
  go_to(tab, "People")
  expect tab.texts(css(".person.away")) == ["{left} (sitting out)"]
}

test "Enter chooses a whole name for a pair and for a circle" {
  tab = open_with(five)
  go_to(tab, "Rules")
  tab.type("Keep", "Ada")
  tab.type("Apart from", "Eve")
  expect tab.texts(css("[role=option]")) == ["Eve", "Beverly"]
  tab.press("enter")
  tab.click("Keep them apart")
  expect steps.pairs(tab) == ["Ada and Eve"]

  tab.click("New circle")
  tab.type("Circle name", "Children")
  for typed in ["ian", "eve"] { type_and_enter(tab, "Members", typed) }
  tab.click("Save")
  expect steps.circles(tab)[0] == "Children: Eve, Ian"
}
