import ../examples { drawn_and_handed_out, id_of, three_couples }

type Guess = by_hand | last_year | moves_in

test "a rule that names a pairing puts the draw on hold, whether or not it was drawn" (seed: u64) {
  var exchange = drawn_and_handed_out("Ada\nBen\nCleo\nDev", seed)
  (ada, guessed) = (id_of(exchange.plan, "Ada"), id_of(exchange.plan, each("Ben", "Cleo", "Dev")))
  plan_before = copy exchange.plan
  match each(Guess.by_hand, Guess.last_year, Guess.moves_in) {
    :by_hand => exchange.plan.set_pairing(ada, guessed)
    :last_year => exchange.plan.set_past_gift(2026, ada, guessed)
    :moves_in => {
      household = plan_before.family.people[guessed].household
      exchange.update_person(ada, Person { name: "Ada", household })
    }
  }

  expect exchange.stage() == :needs_mending
  exchange.plan = plan_before
  expect exchange.stage() == :finished
}

test "a change that rules nothing out leaves the draw standing" {
  var exchange = drawn_and_handed_out(three_couples, 1)
  (ada, cleo) = (id_of(exchange.plan, "Ada"), id_of(exchange.plan, "Cleo"))
  exchange.plan.set_past_gift(2020, ada, cleo)
  household = exchange.plan.family.add_household("")
  exchange.update_person(ada, Person { name: "Adah", household })
  expect exchange.stage() == :finished and exchange.givers_whose_slip_is(:handed_out).size == 6
}
