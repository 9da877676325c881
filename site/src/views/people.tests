import test_tabs { css, open_tab, role }
import ../steps { add_households, go_to, open_with }

with test_tabs

test "typed households are listed and counted" {
  tab = open_with("The Okafors: Ada, Ben\nCleo")
  expect tab.texts(css(".household h3")) == ["The Okafors", "Cleo’s household"]
  expect tab.texts(css(".household:first-child .person")) == ["Ada", "Ben"]
  expect tab.texts(css("#head-count")) == ["3 people in 2 households. Choose a name to change it."]
  expect tab.value("New households") == ""
}

test "a name that's taken is refused, and the typing is kept to be corrected" {
  tab = open_with("Ada")
  add_households(tab, "Ben, ada")
  expect tab.has_text(css("form .alert"), "already someone called Ada")
  expect tab.texts(css(".person")) == ["Ada"] and tab.value("New households") == "Ben, ada"
  add_households(tab, "Ben, Ada B.")
  expect tab.count(css("form .alert")) == 0 and tab.count(css(".person")) == 3
}

test "a list that's typed but not yet added is still there after Next" {
  tab = open_with("Ada")
  tab.type("New households", "Ben\nCleo")
  tab.click("Next: Past years")
  go_to(tab, "People")
  expect tab.value("New households") == "Ben\nCleo"
}

type Detour = another_step | reload | closed_tab | start_over

test "typed households are kept until they're added, or everything is erased" {
  var tab = open_tab("/")
  tab.type("New households", "Ben\nCleo")
  detour = Detour.all[each(0..Detour.all.size)]
  match detour {
    :another_step => go_to(tab, each("Past years", "By hand", "Draw"))
    :reload => tab.reload()
    :closed_tab => {
      tab.close()
      tab = open_tab("/")
    }
    :start_over => for button in ["More", "Start over", "Erase everything"] { tab.click(button) }
  }

  go_to(tab, "People")
  expect tab.value("New households") == if detour == :start_over { "" } else { "Ben\nCleo" }
}
