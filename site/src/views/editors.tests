import test_tabs { css, open_tab, role }
import ../steps { open_with, toggle_taking_part }

with test_tabs

test "someone is renamed and moves in with a relative" {
  tab = open_with("Ada, Ben\nThe Flat: Cleo")
  tab.click("Ben")
  tab.type("Name", "Benji")
  tab.type("Lives in", "The Flat (Cleo)")
  tab.click("Save")
  expect tab.texts(css(".household:last-child .person")) == ["Benji", "Cleo"]
}

test "someone moves out on their own" {
  tab = open_with("Ada, Ben")
  tab.click("Ben")
  tab.type("Lives in", "A new household")
  tab.click("Save")
  expect tab.texts(css(".household h3")) == ["Ada’s household", "Ben’s household"]
}

test "an edit that's refused and then left changes nothing" {
  tab = open_with("Ada, Ben")
  tab.click("Ben")
  tab.type("Name", "Ada")
  tab.type("Lives in", "A new household")
  tab.click("Save")
  expect tab.has_text(css("dialog .alert"), "already someone called Ada")
  tab.press("escape")
  expect tab.texts(css(".household:first-child .person")) == ["Ada", "Ben"]
  tab.click("Ben")
  expect tab.value("Name") == "Ben"
}

test "someone sits out, and someone else is removed" {
  tab = open_with("Ada, Ben\nCleo")
  toggle_taking_part(tab, "Ben")
  tab.click("Cleo")
  tab.click("Remove for good")
  expect tab.texts(css(".person")) == ["Ada", "Ben (sitting out)"]
  expect tab.has_text(css("#head-count"), "2 people in 1 household, with 1 sitting out.")
}

test "a household is named and takes in more people" {
  tab = open_with("Ada")
  tab.click("Edit Ada’s household")
  tab.type("Household name", "The Okafors")
  tab.type("Add people", "Ben and Chidi")
  tab.click("Save")
  expect tab.texts(css(".household h3")) == ["The Okafors"]
  expect tab.texts(css(".person")) == ["Ada", "Ben", "Chidi"]
}

test "respelling a name doesn't bring back someone who has dropped out in another tab" {
  tab = open_with("Ada")
  tab.click("Ada")
  toggle_taking_part(open_tab("/"), "Ada")
  tab.type("Name", "Adah")
  tab.click("Save")
  expect tab.texts(css(".person")) == ["Adah (sitting out)"]
}

table Field | editor: Str     | label: Str              | typed: Str {
  name      | "Ada"           | "Name"                  | "Adah"
  wishes    | "Ada"           | "Wishes"                | "A scarf"
  title     | "Edit Home"     | "Household name"        | "The Farm"
  year      | "Year and note" | "Year"                  | "2050"
  note      | "Year and note" | "A note for every slip" | "Under $20"
}

test "no editor saves a field as it was before another tab changed it" {
  field = Field.all[each(0..Field.all.size)]
  (tab, other) = (open_with("Home: Ada"), open_tab("/"))
  for each_tab in [tab, other] {
    if field is :year | :note { each_tab.click("More") }
    each_tab.click(field.editor)
  }

  other.type(field.label, field.typed)
  other.click("Save")
  saved = other.stored(:unsent, "exchange") else panic("it should be saved")
  tab.click("Save")
  expect saved.contains(field.typed) and tab.stored(:unsent, "exchange") == saved
}
