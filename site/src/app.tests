import test_tabs { css, open_tab }
import ./steps { add_households, open_with }

with test_tabs

test "changes can be undone and redone, and outlast a reload" {
  tab = open_with("Ada")
  add_households(tab, "Ben")
  tab.click("Undo")
  expect tab.texts(css(".person")) == ["Ada"]
  tab.click("Redo")
  tab.reload()
  expect tab.texts(css(".person")) == ["Ada", "Ben"]
}

test "Undo can't erase another tab's work" {
  tab = open_with("Ada")
  add_households(open_tab("/"), "Ben")
  expect tab.texts(css(".person")) == ["Ada", "Ben"]
  expect tab.is_disabled("Undo")
}
