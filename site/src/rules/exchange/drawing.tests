import ../examples { drawn_and_handed_out, plan_of }

test "drawing again outdates every slip, even if the names come out the same" {
  var exchange = drawn_and_handed_out("Ada\nBen", 1)
  exchange.draw(2)
  expect exchange.givers_whose_slip_is(:outdated).size == 2
}

test "in a large family with circles, each of the children's nine draws comes up about as often" {
  set_time_limit(120s)
  var exchange = Exchange(plan_of(List.filled_by(32, i => "Cousin {i}").join("\n")))
  people = exchange.plan.family.participants()
  for i in 0..7 {
    exchange.plan.family.add_circle("Circle {i}", people[4 * i..4 * i + 4])
  }

  var tally = Map<List<PersonId>, Int>()
  for seed in 0..1800 {
    exchange.draw(u64(seed))
    tally.increment(people[..4].map(child => exchange.gifts[child]))
  }

  expect tally.size == 9
  expect tally.all((_, times) => 160 <= times <= 240)
}
