// Follows the example in README.md, so change the two together.
import test_tabs { css }
import ./rules/examples { hand_out_all, id_of, names_of, plan_of }
import ./rules/exchange { Exchange }
import ./steps { choose_dropouts, draw_names, open_with, print_slips, set_pairing, verdict }

const households = "The Okafors: Ada, Ben\nCleo\nDev\nEve"

test "the README's example works as it's shown" with test_tabs {
  tab = open_with(households)
  set_pairing(tab, "Ada", "Cleo")
  expect verdict(tab)[1] == "1 set by hand, and 4 left to chance."
  draw_names(tab)
  print_slips(tab, 5)
  choose_dropouts(tab, ["Eve"])
  tab.click("Drop out and mend")
  expect verdict(tab)[2] == "New slips are needed for Ben, Cleo and Dev."
  expect tab.texts(css(".slip-handed_out b")) == ["Ada"]
  print_slips(tab, 3)
  expect steps.slips_in_hand(tab) == 4
}

test "the README's example lists the same three whichever names were drawn" (seed: u64) {
  var plan = plan_of(households)
  plan.set_pairing(id_of(plan, "Ada"), id_of(plan, "Cleo"))
  var exchange = Exchange(plan)
  exchange.draw(seed)
  hand_out_all(edit exchange)
  exchange.drop_out_and_mend([id_of(plan, "Eve")])
  expect names_of(plan, exchange.givers_whose_slip_is(:outdated)) == "Ben Cleo Dev"
}
