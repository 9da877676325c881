// Typing one name over another, once slips are out.
import test_tabs { BrowserTab, css }
import ../rules/examples { drawn_in_a_ring, plan_of }
import ../steps { go_to, open_eight_printed, open_saved, read_slip }

with test_tabs

fn type_over(tab: BrowserTab, name: Str, typed: Str) {
  go_to(tab, "People")
  tab.click(css(".person", showing: name))
  tab.type("Name", typed)
}

test "a name that's typed over another isn't taken for a respelling without asking" {
  tab = open_eight_printed()
  type_over(tab, "Cleo", "Zed")
  tab.click("Save")
  tab.reload()
  go_to(tab, "Draw")
  expect tab.texts(css(".envelope"))[2] == "Cleo has their slip"
}

type Delivery = printed | perhaps_printed | opened_by_giver | opened_by_leaver | opened_by_another

// Gets slips out, and returns the name that's then in each pocket. Ben has Cleo, who is to leave.
fn deliver(tab: BrowserTab, delivery: Delivery) -> Map<Text, Text> {
  go_to(tab, "Draw")
  var pockets = Map<Text, Text>()
  match delivery {
    :printed | :perhaps_printed => {
      tab.click("Print slips")
      tab.set_printing(true)
      for slip in tab.texts(css(".real-slips strong")).chunks(2) { pockets[slip[0]] = slip[1] }
      tab.set_printing(false)
      if delivery == :printed { tab.click("Yes, they printed") } else { tab.press("escape") }
    }
    :opened_by_giver => pockets["Ben"] = read_slip(tab, "Ben")
    :opened_by_leaver => pockets["Cleo"] = read_slip(tab, "Cleo")
    :opened_by_another => pockets["Eve"] = read_slip(tab, "Eve")
  }

  pockets
}

test "however the slips went out, each name is in one pocket once a stand-in's have gone out too" {
  set_time_limit(300s)
  tab = open_saved(drawn_in_a_ring(plan_of("Ada\nBen\nCleo\nDev\nEve")))
  var pockets = deliver(tab, Delivery.all[each(0..Delivery.all.size)])
  type_over(tab, "Cleo", "Zed")
  tab.type("Lives in", each("Cleo’s household (Cleo)", "Ben’s household (Ben)"))
  for button in ["Save", "Someone else", "Mend the draw"] {
    if tab.is_visible(button) { tab.click(button) }
  }

  go_to(tab, "Draw")
  for giver in tab.texts(css(".slip-outdated b, .slip-waiting b")) {
    pockets[giver] = read_slip(tab, giver)
  }

  everyone: List<Text> = ["Ada", "Ben", "Dev", "Eve", "Zed"]
  expect everyone.filter_map(giver => pockets.get(giver)).sorted() == everyone
}
