import test_tabs { BrowserTab, css, open_tab }
import ../rules/examples { drawn_in_a_ring, plan_of }
import ../steps {
  add_households, choose_dropouts, draw_again, draw_names, go_to, open_drawn_trio,
  open_eight_printed, open_saved, open_thirty_printed, open_with, set_pairing, print_slips,
  read_slip, slips_in_hand, the_five, toggle_taking_part, verdict,
}

with test_tabs

// The only draw goes from Ada to Ben, Cleo, Dev and back to Ada.
fn open_drawn_chain() -> BrowserTab {
  tab = open_with("Ada\nBen\nCleo\nDev")
  set_pairing(tab, "Ada", "Ben")
  set_pairing(tab, "Ben", "Cleo")
  draw_names(tab)
  tab
}

test "a dropout whose giver is the only one who could have had them needs no decoys" {
  // Ada and Ben give by hand, so only Cleo could have drawn Dev.
  tab = open_drawn_chain()
  expect read_slip(tab, "Ada") == "Ben" and read_slip(tab, "Cleo") == "Dev"
  choose_dropouts(tab, ["Dev"])
  tab.click("Drop out and mend")
  expect tab.is_visible("Mended. One person has a new recipient.")
  expect verdict(tab)[1] == "Each of the 3 people gives one gift and receives one."
  expect verdict(tab)[2] == "New slips are needed for Cleo."
  expect tab.texts(css(".envelope"))
    == ["Ada has their slip", "Ben no slip yet", "Cleo needs a new slip"]
  expect read_slip(tab, "Cleo") == "Ada" and verdict(tab).size == 2
}

test "two drop out at once, and one Undo brings both back with their pairings" {
  tab = open_drawn_chain()
  choose_dropouts(tab, ["Ben", "Dev"])
  tab.click("Drop out and mend")
  expect tab.texts(css(".envelope b")) == ["Ada", "Cleo"]
  expect tab.is_visible("Mended. 2 people have new recipients.")
  tab.click("Undo")
  expect read_slip(tab, "Ben") == "Cleo" and read_slip(tab, "Dev") == "Ada"
}

test "two who gave only to each other drop out together, and the rest keep their slips" {
  tab = open_with(the_five)
  set_pairing(tab, "Ada", "Ben")
  set_pairing(tab, "Ben", "Ada")
  draw_names(tab)
  print_slips(tab, 5)
  choose_dropouts(tab, ["Ada", "Ben"])
  tab.click("Drop out and mend")
  expect tab.is_visible("Mended. Nobody’s recipient has changed.")
  expect tab.texts(css(".envelope"))
    == ["Cleo has their slip", "Dev has their slip", "Eve has their slip"]
}

test "a dropout that's canceled is forgotten" {
  tab = open_drawn_trio()
  choose_dropouts(tab, ["Ben"])
  tab.click("Cancel")
  choose_dropouts(tab, [])
  expect tab.is_disabled("Drop out and mend") and tab.count(css(".envelope")) == 3
}

test "a gap that can't be mended names who's stuck, and the draw waits" {
  tab = open_with("Ada, Ben\nCleo, Dev")
  draw_names(tab)
  before = read_slip(tab, "Ada")
  choose_dropouts(tab, ["Dev"])
  expect tab.has_text(css("dialog .alert"), "Ada and Ben need 2 recipients")
  tab.click("Drop out anyway")
  expect verdict(tab)[0] == "No draw is possible" and tab.is_visible("The slips are on hold")

  go_to(tab, "People")
  toggle_taking_part(tab, "Dev")
  go_to(tab, "Draw")
  expect read_slip(tab, "Ada") == before
}

test "someone who joins late is mended in" {
  tab = open_drawn_trio()
  go_to(tab, "People")
  add_households(tab, "Dev")
  go_to(tab, "Draw")
  expect tab.count(css(".envelope")) == 0
  tab.click("Mend the draw")
  everyone: List<Text> = ["Ada", "Ben", "Cleo", "Dev"]
  recipients = everyone.map(giver => read_slip(tab, giver))
  expect recipients[0] == "Ben" and recipients.sorted() == everyone
}

test "when Lucy's giver by hand drops out of thirty, three are named and not one" {
  set_time_limit(120s)
  tab = open_thirty_printed()
  choose_dropouts(tab, ["Nana Rose"])
  tab.click("Drop out and mend")

  // These live with Lucy, or gave to her in the last two years.
  ruled_out: List<Text> = ["Carol", "Doug", "Emily", "Finn", "Lucy", "Ben", "Sam"]
  named = tab.texts(css(".slip-outdated b"))
  expect named.count(name => not ruled_out.has(name)) == 3
  expect named.all(name => verdict(tab)[2].contains(name))
}

test "a dropout that's undone and then entered again names the same people" {
  set_time_limit(120s)
  tab = open_thirty_printed()
  choose_dropouts(tab, ["Nana Rose"])
  tab.click("Drop out and mend")
  named = tab.texts(css(".slip-outdated b"))
  tab.click("Undo")
  tab.reload()
  choose_dropouts(tab, ["Nana Rose"])
  tab.click("Drop out and mend")
  expect named.size >= 3 and tab.texts(css(".slip-outdated b")) == named
}

const explanation = "Some new slips may have the same name as before. That keeps the pairings secret, so all of them must be handed out."

test "the extra slips are explained beside their list, until they've been printed" {
  tab = open_eight_printed()
  choose_dropouts(tab, ["Cleo"])
  tab.click("Drop out and mend")
  [a, b, c] = tab.texts(css(".slip-outdated b")) else panic("three should be listed")
  expect [a, b, c].has("Ben")
  for _ in 0..2 {
    expect verdict(tab)[2..] == ["New slips are needed for {a}, {b} and {c}.", explanation]
    tab.reload()
  }

  print_slips(tab, 3)
  expect verdict(tab).size == 2 and read_slip(tab, "Ben") == "Dev"
}

type Cause = dropout | latecomer | late_pairing | new_draw

test "whatever calls for new slips, the same words stay until the last one is handed out" {
  set_time_limit(120s)
  tab = open_saved(drawn_in_a_ring(plan_of("Ada\nBen\nCleo\nDev")))
  go_to(tab, "Draw")
  for giver in tab.texts(css(".envelope b")) { _ = read_slip(tab, giver) }
  match Cause.all[each(0..Cause.all.size)] {
    :dropout => {
      choose_dropouts(tab, ["Cleo"])
      tab.click("Drop out and mend")
    }
    :latecomer => {
      go_to(tab, "People")
      add_households(tab, "Eve")
      tab.click("Mend the draw")
    }
    :late_pairing => {
      set_pairing(tab, "Ada", each("Ben", "Cleo"))
      tab.click("Mend the draw")
    }
    :new_draw => draw_again(tab)
  }

  go_to(tab, "Draw")
  listed = tab.texts(css(".slip-outdated b"))
  for giver in listed {
    expect verdict(tab)[3..] == [explanation]
    _ = read_slip(tab, giver)
  }

  expect listed.size >= 3 and verdict(tab).size == 2
}
