import ./examples { plan_of }

test "the look ahead allows for past years and other pairings, but not the giver's own" {
  var plan = plan_of("Ada\nBen\nCleo")
  [ada, ben, cleo] = plan.family.participants() else panic("there are three")
  plan.set_pairing(ada, cleo)
  expect outlook(plan, ada, ben) == :safe
  expect outlook(plan, cleo, ada) is :dead_end(_)

  plan.set_past_gift(2026, ben, cleo)
  expect outlook(plan, ada, ben) is :dead_end(_)
}
