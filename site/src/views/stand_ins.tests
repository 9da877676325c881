// Typing one name over another, once slips are out.
import test_tabs { BrowserTab, css }
import ../steps { go_to, open_eight_printed }

with test_tabs

fn type_over(tab: BrowserTab, name: Str, typed: Str) {
  go_to(tab, "People")
  tab.click(css(".person", showing: name))
  tab.type("Name", typed)
}

test "a name that's typed over another isn't taken for a respelling without asking" {
  tab = open_eight_printed()
  type_over(tab, "Cleo", "Zed")
  tab.click("Save")
  tab.reload()
  go_to(tab, "Draw")
  expect tab.texts(css(".envelope"))[2] == "Cleo has their slip"
}
