import test_tabs { BrowserTab, css, open_tab }
import ../rules/examples { drawn_in_a_ring, plan_of }
import ../steps {
  candidates_for, choose_people, draw_names, go_to, keep_apart, open_drawn_trio, open_saved,
  open_slip, open_with, set_pairing, pairs, read_all_slips, remove_for_good, toggle_taking_part,
  verdict, ways_out,
}

with test_tabs

fn open_with_two_pairs() -> BrowserTab {
  tab = open_with("Ada\nBen\nCleo\nDev")
  keep_apart(tab, "Ada", ["Ben", "Cleo"])
  tab
}

test "each pair is listed once, and bars a gift both by hand and in the draw" {
  tab = open_with_two_pairs()
  keep_apart(tab, "Ben", ["Ada"])
  expect pairs(tab) == ["Ada and Ben", "Ada and Cleo"]
  expect candidates_for(tab, "Ben") == ["Ada kept apart", "Cleo works", "Dev strands Ada"]
  expect tab.texts(css(".candidate[disabled] b")) == ["Ada"]
  draw_names(tab)
  expect read_all_slips(tab) == "Ada>Dev Ben>Cleo Cleo>Ben Dev>Ada"
}

test "pairs that leave no draw aren't offered for removal, and last until someone's removed" {
  tab = open_with_two_pairs()
  keep_apart(tab, "Ada", ["Dev"])
  expect verdict(tab) == [
    "No draw is possible",
    "Ada has nobody to give to.",
    "Nobody is free to give to Ada.",
    "Try bringing in someone from another household, or making several changes to past years, circles or pairings by hand.",
  ]

  expect ways_out(tab).is_empty()

  go_to(tab, "People")
  toggle_taking_part(tab, "Ada")
  expect verdict(tab)[0] == "A draw is possible"
  expect pairs(tab) == ["Ada and Ben", "Ada and Cleo", "Ada and Dev"]
  remove_for_good(tab, "Dev")
  expect pairs(tab) == ["Ada and Ben", "Ada and Cleo"]
}

test "a pairing by hand stays when a new pair bars it, and the page says why there's no draw" {
  tab = open_with("Ada\nBen\nCleo\nDev")
  set_pairing(tab, "Ada", "Ben")
  keep_apart(tab, "Ben", ["Ada"])
  expect verdict(tab) == [
    "No draw is possible",
    "Ada has nobody to give to.",
    "Ada → Ben is set by hand, but isn’t allowed (kept apart).",
  ]

  expect ways_out(tab) == ["Unpair Ada → Ben"]
  tab.click("Unpair Ada → Ben")
  expect verdict(tab)[0] == "A draw is possible" and pairs(tab) == ["Ada and Ben"]
}

test "adding several pairs is one step for Undo, and so is removing one" {
  tab = open_with_two_pairs()
  tab.click("Stop keeping Ada and Ben apart")
  expect pairs(tab) == ["Ada and Cleo"]
  tab.click("Undo")
  expect pairs(tab) == ["Ada and Ben", "Ada and Cleo"]
  tab.click("Undo")
  expect pairs(tab).is_empty()
}

test "nobody is kept from themselves, or from someone whom another tab has removed" {
  tab = open_with("Ada\nBen\nCleo\nDev")
  go_to(tab, "Rules")
  choose_people(tab, "Apart from", ["Ada", "Ben", "Cleo"])
  expect tab.is_disabled("Keep them apart")
  tab.type("Keep", "Ada")
  remove_for_good(open_tab("/"), "Ben")
  expect tab.is_visible("Not added yet.")
  tab.click("Keep them apart")
  expect pairs(tab) == ["Ada and Cleo"] and not tab.is_visible("Not added yet.")
}

test "the Draw step, an open slip and the printout read the same with a pair as without" {
  set_time_limit(120s)
  var plan = plan_of("Ada\nBen\nCleo\nDev"), seen = List<List<Text>>()
  for browser in ["without", "with"] {
    if browser == "with" { examples.keep_apart(edit plan, "Ada", ["Cleo"]) }
    tab = open_saved(drawn_in_a_ring(plan), browser: browser)
    for step in ["Rules", "Draw"] { go_to(tab, step) }
    var sights: List<Text> = [tab.screen()]
    open_slip(tab, "Ada")
    sights.push(tab.screen())
    for button in ["Fold it up", "Print slips"] { tab.click(button) }
    tab.set_printing(true)
    seen.push(sights + tab.texts(css(".sheets")))
  }

  expect seen[0].size == 3 and seen[0] == seen[1]
}

test "when a late pair bars a pairing by hand, the screen that's passed round doesn't say so" {
  set_time_limit(120s)
  tab = open_drawn_trio()
  keep_apart(open_tab("/"), "Ben", ["Ada"])
  expect verdict(tab)
    == ["No draw is possible", "Ada has nobody to give to.", "Go to By hand to see why."]
  expect ways_out(tab).is_empty() and not tab.screen().contains("apart")
  go_to(tab, "By hand")
  expect tab.screen().contains("kept apart")
}
