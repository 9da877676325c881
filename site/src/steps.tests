// What the page tests do over and over.
import test_tabs { BrowserTab, css, open_tab, role }

pub fn open_with(households: Str) -> BrowserTab {
  tab = open_tab("/")
  add_households(tab, households)
  tab
}

pub fn add_households(tab: BrowserTab, households: Str) {
  tab.type("New households", households)
  tab.click("Add households")
}

pub fn toggle_taking_part(tab: BrowserTab, name: Str) {
  tab.click(css(".person", showing: name))
  tab.click("Taking part this year")
  tab.click("Save")
}

// The verdict's heading, and then each of its paragraphs.
pub fn verdict(tab: BrowserTab) -> List<Text> { tab.texts(css("#verdict h2, #verdict p")) }

pub fn go_to(tab: BrowserTab, step: Str) { tab.click(role(:tab, step)) }

// The tests' clock isn't the real one.
pub fn this_year(tab: BrowserTab) -> Int {
  tab.texts(css("h1 span"))[0].to_int() else panic("the heading should have the year")
}

pub fn record_past_gift(tab: BrowserTab, giver: Str, recipient: Str, years_ago: Int = 1) {
  go_to(tab, "Past years")
  tab.click("{giver} in {this_year(tab) - years_ago}")
  tab.click(role(:option, recipient))
}

pub fn pair_by_hand(tab: BrowserTab, giver: Str, recipient: Str) {
  go_to(tab, "By hand")
  tab.type("Giver", giver)
  tab.click(css(".candidate b", text: recipient))
}
