import test_tabs { BrowserTab, css, open_tab }
import ../steps { choose_dropouts, open_drawn_trio }

with test_tabs

// Prints as Ctrl+P does, and gives each slip's giver and then its recipient.
fn names_on_paper(tab: BrowserTab) -> List<Text> {
  tab.set_printing(true)
  names = tab.texts(css(".real-slips strong"))
  tab.set_printing(false)
  names
}

test "the drawn names are on paper, but not on the screen or the cover" {
  tab = open_drawn_trio()
  tab.click("Print slips")
  expect tab.texts(css(".flap strong")) == ["Rudolph"]
  tab.click("Print 3 slips")
  expect tab.texts(css(".flap strong")).is_empty()
  expect names_on_paper(tab) == ["Ada", "Ben", "Ben", "Cleo", "Cleo", "Ada"]
  tab.set_printing(true)
  expect tab.texts(css(".cover strong")) == ["Santa", "Rudolph"]
}

test "after a mend, only the slip that changed is printed, unless she asks for all" {
  tab = open_drawn_trio()
  tab.click("Print slips")
  tab.click("Print 3 slips")
  tab.click("Yes, they printed")
  choose_dropouts(tab, ["Cleo"])
  tab.click("Drop out and mend")
  tab.click("Print slips")
  expect tab.is_visible("Print 1 slip") and names_on_paper(tab) == ["Ben", "Ada"]
  tab.set_printing(true)
  expect tab.has_text(css(".cover"), "This cover hides 1 slip for")
  tab.set_printing(false)
  tab.click("Not yet")
  tab.click("Include those who already have their slip")
  expect names_on_paper(tab) == ["Ada", "Ben", "Ben", "Ada"]
}

test "slips that may or may not have printed are still owed, and still flagged by a mend" {
  tab = open_drawn_trio()
  tab.click("Print slips")
  tab.click("Print 3 slips")
  tab.reload()
  choose_dropouts(tab, ["Cleo"])
  tab.click("Drop out and mend")
  expect tab.texts(css(".envelope")) == ["Ada no slip yet", "Ben needs a new slip"]

  tab.click("Print slips")
  tab.click("Print 2 slips")
  tab.press("escape")
  expect tab.texts(css(".envelope")) == ["Ada no slip yet", "Ben needs a new slip"]
}

test "slips aren't counted as printed if another tab has changed the draw meanwhile" {
  tab = open_drawn_trio()
  tab.click("Print slips")
  tab.click("Print 3 slips")
  expect tab.is_visible("Yes, they printed")

  other = open_tab("/")
  choose_dropouts(other, ["Cleo"])
  other.click("Drop out and mend")
  expect not tab.is_visible("Yes, they printed") and tab.is_visible("Print 2 slips")
}

test "Undo stops once slips have gone to the printer" {
  tab = open_drawn_trio()
  expect not tab.is_disabled("Undo")
  tab.click("Print slips")
  tab.click("Print 3 slips")
  tab.press("escape")
  expect tab.is_disabled("Undo")
}

test "slips that are printed from the browser's menu are flagged by a mend too" {
  tab = open_drawn_trio()
  tab.click("Print slips")
  expect names_on_paper(tab) == ["Ada", "Ben", "Ben", "Cleo", "Cleo", "Ada"]
  tab.press("escape")
  choose_dropouts(tab, ["Cleo"])
  tab.click("Drop out and mend")
  expect tab.texts(css(".envelope")) == ["Ada no slip yet", "Ben needs a new slip"]
}

test "whenever drawn names reach paper, the page asks about them and Undo stops" {
  set_time_limit(120s)
  tab = open_drawn_trio()
  if each(false, true) {
    _ = steps.read_slip(tab, "Ben")
    choose_dropouts(tab, ["Cleo"])
    tab.click("Drop out and mend")
  }

  expect names_on_paper(tab).is_empty() and not tab.is_disabled("Undo")
  tab.click("Print slips")
  for _ in 0..2 {
    expect not names_on_paper(tab).is_empty() and tab.is_visible("Did they print?")
    tab.click("Not yet")
  }

  tab.click("Cancel")
  expect names_on_paper(tab).is_empty() and tab.is_disabled("Undo")
}
