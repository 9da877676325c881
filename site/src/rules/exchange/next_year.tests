import ../examples { drawn_and_handed_out, id_of, plan_of, three_couples }

test "next year's draw repeats none of this year's" (seed: u64) {
  var exchange = drawn_and_handed_out(three_couples, seed)
  before = copy exchange.gifts
  exchange.start_next_year()
  expect exchange.plan.year == 2028 and exchange.stage() == :planning
  exchange.draw(seed)
  expect exchange.givers_whose_slip_is(:waiting).size == 6
  expect before.all((giver, recipient) => exchange.gifts[giver] != recipient)
}

test "the mended draw is the one that's filed, and earlier years stay" (seed: u64) {
  var exchange = drawn_and_handed_out(three_couples, seed)
  (ada, finn) = (id_of(exchange.plan, "Ada"), id_of(exchange.plan, "Finn"))
  exchange.plan.set_past_gift(2020, ada, finn)
  exchange.drop_out_and_mend([finn])
  mended = copy exchange.gifts
  exchange.start_next_year()
  expect exchange.plan.past[2027] == mended and mended.size == 5
  expect exchange.plan.past_recipient(2020, ada) == finn
  expect not exchange.plan.family.takes_part(finn)
}

test "there's no moving on without a draw, or past the last year" {
  var exchange = Exchange(plan_of(three_couples))
  if each(false, true) {
    exchange.plan.year = 9999
    exchange.draw(1)
  }

  before = copy exchange
  exchange.start_next_year()
  expect exchange == before
}
