import ./examples { add_circle, id_of, keep_apart, plan_of }

test "only the pairings that are in the way are offered for undoing" {
  var plan = plan_of("Ada, Ben\nCleo\nDev\nEve")
  [ada, _, cleo, dev, eve] = plan.family.participants() else panic("there are five")
  for (giver, recipient) in [(ada, eve), (cleo, dev), (dev, cleo)] {
    plan.set_pairing(giver, recipient)
  }

  expect remedies(plan) == [:clear_pairing(cleo, dev), :clear_pairing(dev, cleo)]
}

test "as few years as possible are given up" {
  var plan = plan_of("Ada\nBen\nCleo")
  plan.years_back = 5
  plan.set_past_gift(2026, id_of(plan, "Ada"), id_of(plan, "Cleo"))
  plan.set_past_gift(2024, id_of(plan, "Ben"), id_of(plan, "Cleo"))
  expect remedies(plan) == [:look_back(2)]
  expect clues(plan, none) == ["Nobody is free to give to Cleo."]
}

test "a pairing by hand that breaks a rule is pointed out" {
  var plan = plan_of("Ada, Ben\nCleo, Dev")
  plan.set_pairing(id_of(plan, "Ada"), id_of(plan, "Ben"))
  expect clues(plan, none) == ["Ada → Ben is set by hand, but isn’t allowed (same household)."]
}

test "a circle is offered for deletion just when that's enough, even if it isn't the stuck one" {
  var plan = plan_of("Ada, Kit, Lou\nMax\nNia\nOli\nPia")
  add_circle(edit plan, "Children", ["Kit", "Lou", "Max", "Nia"])
  add_circle(edit plan, "Teens", ["Oli", "Pia"])
  add_circle(edit plan, "Empty", [])
  expect remedies(plan).map(remedy => remedy.label(plan.family)) == ["Delete the circle Teens"]
  keep_apart(edit plan, "Ada", ["Oli"])
  expect remedies(plan).is_empty()
}

test "a household counts only those who take part in the circle, and half isn't too many" {
  var plan = plan_of("Max\nAda, Ben, Kit, Lou, Nia\nOli")
  add_circle(edit plan, "Children", ["Kit", "Lou", "Max", "Nia", "Oli"])
  children = plan.family.circles()[0]
  plan.drop_out([id_of(plan, "Nia")])
  expect clues(plan, children).is_empty()
  plan.drop_out([id_of(plan, "Oli")])
  expect clues(plan, children) == [
    "One household (Kit and Lou) is 2 of the 3 taking part in Children, which is more than half.",
  ]
}
