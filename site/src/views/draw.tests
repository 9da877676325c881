import test_tabs { css, open_tab }
import ../steps {
  choose_dropouts, draw_again, draw_names, go_to, open_drawn_trio, open_slip, open_with, read_slip,
  reveal_all, verdict,
}

with test_tabs

test "each slip has its own giver's recipient, and says that it has been seen" {
  tab = open_drawn_trio()
  expect verdict(tab)
    == ["The names are drawn", "Each of the 3 people gives one gift and receives one."]
  expect read_slip(tab, "Ben") == "Cleo" and read_slip(tab, "Cleo") == "Ada"
  expect tab.texts(css(".envelope"))
    == ["Ada no slip yet", "Ben has their slip", "Cleo has their slip"]
  expect tab.is_disabled("Undo")
}

test "a slip isn't opened by a quick second click, or by choosing its envelope again" {
  tab = open_drawn_trio()
  expect read_slip(tab, "Ben") == "Cleo"
  tab.click(css(".envelope b", text: "Ben"))
  expect tab.is_disabled("Open my slip") and not tab.has_text(css("dialog"), "Cleo")
}

test "an open slip is folded up when the page is put away" {
  tab = open_drawn_trio()
  open_slip(tab, "Ben")
  expect tab.count(css(".recipient")) == 1
  tab.hide()
  tab.show()
  expect tab.count(css(".recipient")) == 0
}

test "the whole draw shows only after a yes" {
  tab = open_drawn_trio()
  tab.click("Reveal all")
  tab.click("Keep it secret")
  expect tab.count(css(".ledger")) == 0
  reveal_all(tab)
  expect tab.texts(css(".ledger td")).filter(text => not text.is_empty()).join(" ")
    == "Ada Ben By hand Ben Cleo Drawn Cleo Ada Drawn"
  tab.click("Hide again")
  expect tab.count(css(".ledger")) == 0
}

test "a reload, another step, a new draw and its Undo all leave the draw hidden" {
  tab = open_with("Ada\nBen\nCleo\nDev\nEve\nFinn\nGus\nHal")
  draw_names(tab)
  reveal_all(tab)
  expect tab.count(css(".ledger")) == 1
  go_to(tab, "People")
  go_to(tab, "Draw")
  expect tab.count(css(".ledger")) == 0

  reveal_all(tab)
  tab.reload()
  go_to(tab, "Draw")
  expect tab.count(css(".ledger")) == 0

  reveal_all(tab)
  draw_again(tab)
  expect tab.count(css(".ledger")) == 0
  tab.click("Undo")
  expect tab.count(css(".ledger")) == 0
}

test "names can't be drawn for nobody, or when someone is stuck" {
  tab = if each(true, false) { open_tab("/") } else { open_with("Ada, Ben\nCleo") }
  go_to(tab, "Draw")
  expect tab.is_disabled("Draw the names")
}

test "an open slip folds up if another tab changes it, and stays so if that's undone" {
  tab = open_drawn_trio()
  open_slip(tab, "Ben")
  expect tab.texts(css(".recipient")) == ["Cleo"]

  other = open_tab("/")
  choose_dropouts(other, ["Cleo"])
  other.click("Drop out and mend")
  expect tab.count(css(".recipient")) == 0 and tab.is_visible("Open my slip")
  other.click("Undo")
  expect tab.count(css(".recipient")) == 0
}
