import json
import test_tabs { BrowserTab, css, open_blank_tab, open_tab, wait }
import time
import ../rules/examples { drawn_in_a_ring, id_of, plan_of, set_taking_part }
import ../rules/exchange { Exchange, Stage }
import ../rules/plan { Plan, Year }
import ../steps {
  add_households, draw_names, go_to, open_copy, open_drawn_trio, open_saved, open_slip, open_with,
  read_slip, start_next_year, this_year,
}

with test_tabs

test "next year starts with this year's draw as its past, even if the family has grown since" {
  tab = open_drawn_trio()
  year = this_year(tab)
  go_to(tab, "People")
  add_households(tab, "Dev")
  start_next_year(tab)
  expect this_year(tab) == year + 1
  go_to(tab, "Past years")
  expect tab.texts(css("td:nth-child(2) .past-gift")) == ["Ben", "Cleo", "Ada", "Not known"]
  go_to(tab, "By hand")
  expect tab.count(css(".pairings")) == 0
}

test "the year and the note go on the slips, and an old draw brings a reminder" {
  tab = open_with("Ada\nBen")
  tab.click("More")
  tab.click("Year and note")
  tab.type("Year", "99")
  expect tab.is_disabled("Save")
  tab.type("Year", "1999")
  tab.type("A note for every slip", "Under $20")
  tab.click("Save")
  draw_names(tab)
  expect tab.is_visible("Move on to 2000")
  open_slip(tab, "Ada")
  expect tab.is_visible("Under $20")
  tab.click("Fold it up")
  tab.click("Print slips")
  expect tab.texts(css(".outside small")) == ["Gift exchange 1999, only for", "Under $20"]
}

test "a yes to filing one year doesn't reveal the next, which another tab has drawn meanwhile" {
  tab = open_drawn_trio()
  year = this_year(tab)
  for button in ["More", "Start next year"] { tab.click(button) }
  other = open_tab("/")
  start_next_year(other)
  draw_names(other)
  tab.click("Reveal and move on")
  expect this_year(tab) == year + 1 and tab.is_visible("The names are drawn")
}

test "saving a note doesn't turn the year back, after another tab has moved on" {
  tab = open_drawn_trio()
  year = this_year(tab)
  for button in ["More", "Year and note"] { tab.click(button) }
  other = open_tab("/")
  start_next_year(other)
  tab.type("A note for every slip", "Under $20")
  tab.click("Save")
  expect this_year(tab) == year + 1
}

// Ada → Ben, Ben → Cleo and Cleo → Ada are on record for one year.
fn trio(year: Year, on_record: Int) -> Plan {
  var plan = Plan { ..plan_of("Ada\nBen\nCleo"), year, years_back: 3 }
  ids = plan.family.participants()
  for i, giver in ids { plan.set_past_gift(on_record, giver, ids[(i + 1) % 3]) }
  plan
}

fn set_year(tab: BrowserTab, year: Int) {
  for button in ["More", "Year and note"] { tab.click(button) }
  tab.type("Year", "{year}")
  tab.click("Save")
}

// Draws, and gives the recipients of Ada, Ben and Cleo.
fn draw_trio(tab: BrowserTab) -> List<Text> {
  draw_names(tab)
  ["Ada", "Ben", "Cleo"].map(giver => read_slip(tab, giver))
}

test "a year that has gifts on record is refused, so the draw can't repeat them" {
  tab = open_saved(Exchange(trio(2027, 2026)))
  set_year(tab, 2026)
  expect this_year(tab) == 2027
  expect tab.has_text(css("dialog .alert"), "2026 already has gifts on record")
  tab.click("Cancel")
  expect draw_trio(tab) == ["Cleo", "Ada", "Ben"]
}

test "one gift keeps a year on record, however far off, until it's taken off again" {
  var plan = plan_of("Ada\nBen")
  (year, is_taken_off) = (each(1999, 2050), each(false, true))
  plan.set_past_gift(year, id_of(plan, "Ada"), id_of(plan, "Ben"))
  if is_taken_off { plan.set_past_gift(year, id_of(plan, "Ada"), none) }
  tab = open_saved(Exchange(plan))
  set_year(tab, year)
  expect this_year(tab) == if is_taken_off { year } else { 2027 }
}

test "a backup whose own year is on record opens and takes a note, and moving on brings a warning" {
  plan = trio(2026, 2026)
  tab = open_tab("/")
  open_copy(tab, json.encode(drawn_in_a_ring(plan)).bytes)
  for button in ["More", "Year and note"] { tab.click(button) }
  tab.type("A note for every slip", "Under $20")
  for button in ["Save", "More", "Start next year"] { tab.click(button) }
  expect tab.has_text(css("dialog.confirm"), "gifts already on record for 2026 will be replaced")
  for button in ["Cancel", "More", "Year and note"] { tab.click(button) }
  expect tab.value("A note for every slip") == "Under $20" and saved_plan(tab) == plan
}

fn saved_plan(tab: BrowserTab) -> Plan {
  Exchange.read(tab.stored(:unsent, "exchange") else "")?.plan else panic("it should be saved")
}

test "however a year is reached, its recorded gifts go just when a question has named it" {
  set_time_limit(120s)
  var plan = Plan { ..plan_of("Ada, Ben\nCleo, Dev"), year: each(2025..=2027), years_back: 0 }

  // No draw can have this gift, so it's gone if its year is replaced.
  plan.set_past_gift(each(2026, 2028), id_of(plan, "Ada"), id_of(plan, "Ben"))
  tab = open_saved(Exchange(plan))
  set_year(tab, each(2025..=2028))
  tab.reload()
  expect saved_plan(tab).past == plan.past
  for _ in 0..2 {
    before = saved_plan(tab)
    draw_names(tab)
    if before.year < 2027 {
      tab.click("Move on to {before.year + 1}")
    } else {
      for button in ["More", "Start next year"] { tab.click(button) }
    }

    question = tab.texts(css("dialog.confirm"))[0]
    tab.click("Reveal and move on")
    after = saved_plan(tab)
    expect after.year == before.year + 1
    for year in 2025..=2029 {
      is_lost = before.past.has(year) and after.past.get(year) != before.past.get(year)
      expect question.contains("on record for {year} will be replaced") == is_lost
    }
  }
}

test "an old year is pointed out before the draw, and one press brings it up to date" {
  plan = trio(2025, 2024)
  tab = open_saved(Exchange(plan))
  go_to(tab, "Draw")
  expect tab.is_visible("This exchange is for 2025, but it’s now 2027.")
  expect tab.is_enabled("Draw the names")
  tab.click("Set the year to 2027")
  expect this_year(tab) == 2027 and tab.count(css(".steps > .alert")) == 0
  expect saved_plan(tab).past == plan.past and draw_trio(tab) == ["Cleo", "Ada", "Ben"]
}

test "at every stage, the page points out the year just when it's behind the calendar" {
  set_time_limit(120s)
  year = each(1999, 2026, 2027, 2028)
  stage = Stage.all[each(0..Stage.all.size)]
  plan = trio(year, 1900)
  var exchange = if stage == :planning { Exchange(plan) } else { drawn_in_a_ring(plan) }
  if stage == :needs_mending { set_taking_part(edit exchange, id_of(plan, "Cleo"), false) }
  reminders = open_saved(exchange).texts(css(".steps > .alert"))
  expect reminders.size == Int(year < 2027) and reminders.all(text => text.contains("for {year}"))
}

test "the reminder's button is refused too if the calendar's year is on record" {
  plan = trio(2025, 2027)
  tab = open_saved(Exchange(plan))
  tab.click("Set the year to 2027")
  expect tab.screen().contains("2027 already has gifts on record") and saved_plan(tab) == plan
}

test "the reminder goes by the organizer's own calendar on New Year's Eve" {
  new_year = time.parse("2028-01-01T00:00:00Z") else panic("that's a moment")
  (zone, offset, is_due) = each(("America/Los_Angeles", 2h, false), ("Asia/Tokyo", -2h, true))
  tab = open_blank_tab()
  tab.set_time_zone(zone)
  wait(new_year + offset - Clock.now())
  tab.visit("/")
  set_year(tab, 2027)
  expect tab.is_visible("Set the year to 2028") == is_due
}
