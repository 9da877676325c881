import ./examples { id_of, plan_of }

test "only the pairings that are in the way are offered for undoing" {
  var plan = plan_of("Ada, Ben\nCleo\nDev\nEve")
  [ada, _, cleo, dev, eve] = plan.family.participants() else panic("there are five")
  for (giver, recipient) in [(ada, eve), (cleo, dev), (dev, cleo)] {
    plan.pair_by_hand(giver, recipient)
  }

  expect remedies(plan) == [:unpair(cleo, dev), :unpair(dev, cleo)]
}

test "as few years as possible are given up" {
  var plan = plan_of("Ada\nBen\nCleo")
  plan.years_back = 5
  plan.set_past_gift(2026, id_of(plan, "Ada"), id_of(plan, "Cleo"))
  plan.set_past_gift(2024, id_of(plan, "Ben"), id_of(plan, "Cleo"))
  expect remedies(plan) == [:look_back(2)]
  expect clues(plan) == ["Nobody is free to give to Cleo."]
}

test "a pairing by hand that breaks a rule is pointed out" {
  var plan = plan_of("Ada, Ben\nCleo, Dev")
  plan.pair_by_hand(id_of(plan, "Ada"), id_of(plan, "Ben"))
  expect clues(plan) == ["Ada → Ben is set by hand, but isn’t allowed (same household)."]
}
