import test_tabs { BrowserTab, css, open_tab }
import ../rules/examples { drawn_in_a_ring, plan_of }
import ../steps {
  go_to, open_drawn_trio, open_eight_drawn, open_eight_printed, open_saved, read_slip, rename,
  start_next_year, toggle_taking_part, type_over, verdict,
}

with test_tabs

test "a name that's typed over another isn't taken for a respelling without asking" {
  tab = open_eight_printed()
  rename(tab, "Cleo", "Zed")
  tab.reload()
  go_to(tab, "Draw")
  expect tab.texts(css(".envelope"))[2] == "Cleo has their slip"
}

test "someone else takes the old person's place in the draw, and not their past or their slip" {
  set_time_limit(120s)
  tab = open_eight_printed()
  type_over(tab, "Cleo", "Zed")
  for button in ["Save", "Someone else"] { tab.click(button) }
  expect tab.texts(css(".household:nth-child(3) .person")) == ["Cleo (sitting out)", "Zed"]
  go_to(tab, "Past years")
  expect tab.texts("Cleo in 2026") == ["Ben"] and tab.texts("Zed in 2026") == ["Not known"]
  go_to(tab, "Draw")
  expect tab.is_visible("The slips are on hold")

  tab.click("Mend the draw")
  listed = tab.texts(css(".slip-outdated b"))
  expect listed.size == 3 and listed.has("Ben")
  expect tab.texts(css(".slip-waiting")) == ["Zed no slip yet"]
  gifts = tab.texts(css(".envelope b")).map(giver => "{giver}>{read_slip(tab, giver)}")
  expect gifts.join(" ") == "Ada>Ben Ben>Zed Zed>Dev Dev>Eve Eve>Finn Finn>Gus Gus>Hal Hal>Ada"
}

test "one Undo takes a stand-in back" {
  tab = open_eight_printed()
  everyone = tab.texts(css(".envelope b"))
  type_over(tab, "Cleo", "Zed")
  for button in ["Save", "Someone else", "Undo"] { tab.click(button) }
  expect tab.texts(css(".person")) == everyone
  expect steps.slips_in_hand(tab) == 8
}

test "Cancel goes back to the editor, and the same person needs no new slips" {
  tab = open_eight_printed()
  saved = tab.stored(:unsent, "exchange")
  rename(tab, "Cleo", "Clio")
  if each(true, false) { tab.click("Cancel") } else { tab.press("escape") }
  expect tab.value("Name") == "Clio" and tab.stored(:unsent, "exchange") == saved

  for button in ["Save", "Same person"] { tab.click(button) }
  go_to(tab, "Draw")
  expect tab.texts(css(".slip-handed_out b")).join(" ") == "Ada Ben Clio Dev Eve Finn Gus Hal"
}

test "renaming asks nothing before any slip is out" {
  tab = open_eight_drawn()
  rename(tab, "Cleo", "Clio")
  expect tab.texts(css(".person"))[2] == "Clio" and verdict(tab)[0] == "The names are drawn"
}

fn open_trio_with_a_slip_out() -> BrowserTab {
  tab = open_drawn_trio()
  _ = read_slip(tab, "Ben")
  tab
}

test "nothing is asked about a name that reads the same, or someone who's to sit out" {
  tab = open_trio_with_a_slip_out()
  rename(tab, "Ada", " ADA ")
  type_over(tab, "Cleo", "Clio")
  for control in ["Taking part this year", "Save"] { tab.click(control) }
  expect tab.texts(css(".person")) == ["ADA", "Ben", "Clio (sitting out)"]
}

test "a name that's in use or blank is refused before any question" {
  tab = open_trio_with_a_slip_out()
  (typed, advice) = each(("ben", "already someone called Ben"), (" ", "Type a name"))
  rename(tab, "Cleo", typed)
  expect tab.has_text(css("dialog .alert"), advice) and not tab.is_visible("Someone else")
}

test "someone who's already sitting out can have a stand-in, from a new household" {
  tab = open_trio_with_a_slip_out()
  go_to(tab, "People")
  toggle_taking_part(tab, "Cleo")
  type_over(tab, "Cleo", "Zed")
  tab.type("Lives in", "A new household")
  for control in ["Taking part this year", "Save", "Someone else"] { tab.click(control) }
  expect tab.texts(css(".person")) == ["Ada", "Ben", "Cleo (sitting out)", "Zed"]
  expect tab.count(css(".household")) == 4
}

test "a slip that's opened in another tab brings the question, and a later change voids its answer" {
  tab = open_drawn_trio()
  type_over(tab, "Cleo", "Zed")
  other = open_tab("/")
  _ = read_slip(other, "Ben")
  tab.click("Save")
  start_next_year(other)
  tab.click(each("Same person", "Someone else"))
  go_to(other, "People")
  expect other.texts(css(".person")) == ["Ada", "Ben", "Cleo"] and tab.value("Name") == "Zed"
}

type Delivery = printed | perhaps_printed | opened_by_giver | opened_by_leaver | opened_by_another

// Gets slips out, and returns the name that's then in each pocket. Ben has Cleo, who is to leave.
fn deliver(tab: BrowserTab, delivery: Delivery) -> Map<Text, Text> {
  go_to(tab, "Draw")
  var pockets = Map<Text, Text>()
  match delivery {
    :printed | :perhaps_printed => {
      tab.click("Print slips")
      tab.set_printing(true)
      for slip in tab.texts(css(".real-slips strong")).chunks(2) { pockets[slip[0]] = slip[1] }
      tab.set_printing(false)
      if delivery == :printed { tab.click("Yes, they printed") } else { tab.press("escape") }
    }
    :opened_by_giver => pockets["Ben"] = read_slip(tab, "Ben")
    :opened_by_leaver => pockets["Cleo"] = read_slip(tab, "Cleo")
    :opened_by_another => pockets["Eve"] = read_slip(tab, "Eve")
  }

  pockets
}

test "however the slips went out, each name is in one pocket once a stand-in's have gone out too" {
  set_time_limit(300s)
  tab = open_saved(drawn_in_a_ring(plan_of("Ada\nBen\nCleo\nDev\nEve")))
  var pockets = deliver(tab, Delivery.all[each(0..Delivery.all.size)])
  type_over(tab, "Cleo", "Zed")
  tab.type("Lives in", each("Cleo’s household (Cleo)", "Ben’s household (Ben)"))
  for button in ["Save", "Someone else", "Mend the draw"] { tab.click(button) }
  go_to(tab, "Draw")
  for giver in tab.texts(css(".slip-outdated b, .slip-waiting b")) {
    pockets[giver] = read_slip(tab, giver)
  }

  everyone: List<Text> = ["Ada", "Ben", "Dev", "Eve", "Zed"]
  expect everyone.filter_map(giver => pockets.get(giver)).sorted() == everyone
}
