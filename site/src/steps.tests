// What the page tests do over and over.
import test_tabs { BrowserTab, css, open_tab }

pub fn open_with(households: Str) -> BrowserTab {
  tab = open_tab("/")
  add_households(tab, households)
  tab
}

pub fn add_households(tab: BrowserTab, households: Str) {
  tab.type("New households", households)
  tab.click("Add households")
}

pub fn toggle_taking_part(tab: BrowserTab, name: Str) {
  tab.click(css(".person", showing: name))
  tab.click("Taking part this year")
  tab.click("Save")
}

// The verdict's heading, and then each of its paragraphs.
pub fn verdict(tab: BrowserTab) -> List<Text> { tab.texts(css("#verdict h2, #verdict p")) }
