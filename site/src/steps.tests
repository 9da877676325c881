// What the page tests do over and over.
import json
import test_tabs { BrowserTab, css, open_tab, role, wait }
import ./rules/examples { drawn_in_a_ring, id_of, plan_of }
import ./rules/exchange { Exchange }

pub fn open_with(households: Str) -> BrowserTab {
  tab = open_tab("/")
  add_households(tab, households)
  tab
}

pub fn open_saved(exchange: Exchange, browser: Str = "tab") -> BrowserTab {
  tab = open_tab("/", browser: browser)
  tab.store(:unsent, "exchange", json.encode(exchange))
  tab.reload()
  tab
}

pub fn open_copy(tab: BrowserTab, contents: [u8]) {
  tab.click("More")
  tab.click("Backups")
  tab.add_file("copy.json", "application/json", contents)
  tab.type(css("input[type=file]"), "copy.json")
}

pub fn add_households(tab: BrowserTab, households: Str) {
  tab.type("New households", households)
  tab.click("Add households")
}

pub fn toggle_taking_part(tab: BrowserTab, name: Str) {
  tab.click(css(".person", showing: name))
  tab.click("Taking part this year")
  tab.click("Save")
}

// The verdict's heading, and then each of its paragraphs.
pub fn verdict(tab: BrowserTab) -> List<Text> { tab.texts(css("#verdict h2, #verdict p")) }

pub fn go_to(tab: BrowserTab, step: Str) { tab.click(role(:tab, step)) }

// The tests' clock isn't the real one.
pub fn this_year(tab: BrowserTab) -> Int {
  tab.texts(css("h1 span"))[0].to_int() else panic("the heading should have the year")
}

pub fn record_past_gift(tab: BrowserTab, giver: Str, recipient: Str, years_ago: Int = 1) {
  go_to(tab, "Past years")
  tab.click("{giver} in {this_year(tab) - years_ago}")
  tab.click(role(:option, recipient))
}

pub fn set_pairing(tab: BrowserTab, giver: Str, recipient: Str) {
  go_to(tab, "By hand")
  tab.type("Giver", giver)
  tab.click(css(".candidate b", text: recipient))
}

pub fn draw_names(tab: BrowserTab) {
  go_to(tab, "Draw")
  tab.click("Draw the names")
}

// Opens someone's slip, and leaves it open.
pub fn open_slip(tab: BrowserTab, giver: Str) {
  tab.click(css(".envelope b", text: giver))
  wait(1s)
  tab.click("Open my slip")
}

pub fn read_slip(tab: BrowserTab, giver: Str) -> Text {
  open_slip(tab, giver)
  recipient = tab.texts(css(".recipient"))[0]
  tab.click("Fold it up")
  recipient
}

pub fn reveal_all(tab: BrowserTab) {
  tab.click("Reveal all")
  tab.click("Show me everything")
}

// With Ada giving to Ben, the only draw has Ben giving to Cleo, and Cleo to Ada.
pub fn open_drawn_trio() -> BrowserTab {
  tab = open_with("Ada\nBen\nCleo")
  set_pairing(tab, "Ada", "Ben")
  draw_names(tab)
  tab
}

pub fn print_slips(tab: BrowserTab, count: Int) {
  for button in ["Print slips", "Print {count} slips", "Yes, they printed"] { tab.click(button) }
}

// Each has drawn the next, and Hal has Ada. Cleo gave to Ben in 2026.
pub fn open_eight_drawn() -> BrowserTab {
  var plan = plan_of("Ada\nBen\nCleo\nDev\nEve\nFinn\nGus\nHal")
  plan.set_past_gift(2026, id_of(plan, "Cleo"), id_of(plan, "Ben"))
  tab = open_saved(drawn_in_a_ring(plan))
  go_to(tab, "Draw")
  tab
}

pub fn open_eight_printed() -> BrowserTab {
  tab = open_eight_drawn()
  print_slips(tab, 8)
  tab
}

pub const the_five = "Ada\nBen\nCleo\nDev\nEve"

pub fn open_five_printed() -> BrowserTab {
  tab = open_with(the_five)
  draw_names(tab)
  print_slips(tab, 5)
  tab
}

pub fn open_thirty_printed() -> BrowserTab {
  tab = open_tab("/")
  tab.click("Try a sample family")
  draw_names(tab)
  print_slips(tab, 30)
  tab.reload()
  tab
}

// Fills in the dialog for dropouts, and leaves it open.
pub fn choose_dropouts(tab: BrowserTab, names: [Str]) {
  tab.click("Someone dropped out")
  choose_people(tab, "Dropping out", names)
}

pub fn choose_people(tab: BrowserTab, field: Str, names: [Str]) {
  for name in names {
    tab.type(field, name)
    tab.click(css("[role=option]", showing: name))
  }
}

pub fn keep_apart(tab: BrowserTab, name: Str, others: [Str]) {
  go_to(tab, "Rules")
  tab.type("Keep", name)
  choose_people(tab, "Apart from", others)
  tab.click("Keep them apart")
}

pub fn pairs(tab: BrowserTab) -> List<Text> {
  go_to(tab, "Rules")
  tab.texts(css(".pairs span"))
}

pub fn add_circle(tab: BrowserTab, name: Str, members: [Str]) {
  go_to(tab, "Rules")
  tab.click("New circle")
  tab.type("Circle name", name)
  choose_people(tab, "Members", members)
  tab.click("Save")
}

pub fn circles(tab: BrowserTab) -> List<Text> {
  go_to(tab, "Rules")
  (names, members) = (tab.texts(css(".circle h4")), tab.texts(css(".circle > p")))
  List.filled_by(names.size, i => "{names[i]}: {members[i]}")
}

pub fn candidates_for(tab: BrowserTab, giver: Str) -> List<Text> {
  go_to(tab, "By hand")
  tab.type("Giver", giver)
  tab.texts(css(".candidate"))
}

pub fn ways_out(tab: BrowserTab) -> List<Text> { tab.texts(css("#verdict button")) }

pub fn remove_for_good(tab: BrowserTab, name: Str) {
  go_to(tab, "People")
  tab.click(css(".person", showing: name))
  tab.click("Remove for good")
}

pub fn read_all_slips(tab: BrowserTab) -> Text {
  go_to(tab, "Draw")
  tab.texts(css(".envelope b")).map(giver => "{giver}>{read_slip(tab, giver)}").join(" ")
}

pub fn edit_person(tab: BrowserTab, name: Str) {
  go_to(tab, "People")
  tab.click(css(".person", showing: name))
}

pub fn set_wishes(tab: BrowserTab, name: Str, wishes: Str) {
  edit_person(tab, name)
  tab.type("Wishes", wishes)
  tab.click("Save")
}

// Leaves the editor open, with nothing saved.
pub fn type_over(tab: BrowserTab, name: Str, typed: Str) {
  edit_person(tab, name)
  tab.type("Name", typed)
}

// Once slips are out, this leaves the page asking who it is.
pub fn rename(tab: BrowserTab, name: Str, typed: Str) {
  type_over(tab, name, typed)
  tab.click("Save")
}

pub fn respell(tab: BrowserTab, name: Str, typed: Str) {
  rename(tab, name, typed)
  tab.click("Same person")
}

pub fn needing_new_slips(tab: BrowserTab) -> List<Text> {
  go_to(tab, "Draw")
  expect verdict(tab)[0] == "The names are drawn"
  tab.texts(css(".slip-outdated b"))
}

// How many people have an up-to-date slip.
pub fn slips_in_hand(tab: BrowserTab) -> Int {
  go_to(tab, "Draw")
  tab.count(css(".slip-handed_out"))
}

pub fn draw_again(tab: BrowserTab) {
  for button in ["Draw again", "Draw new names"] { tab.click(button) }
}

pub fn start_next_year(tab: BrowserTab) {
  for button in ["More", "Start next year", "Reveal and move on"] { tab.click(button) }
}

// Returns the file that's downloaded.
pub fn save_copy(tab: BrowserTab) -> List<u8> {
  for button in ["More", "Backups", "Save a copy", "Close"] { tab.click(button) }
  tab.downloads()[0].body
}
