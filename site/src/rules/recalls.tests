import ./examples { id_of, plan_of }
import ./family { Person }

fn hand_out_all(edit exchange: Exchange) {
  for giver in exchange.plan.family.participants() { exchange.hand_out(giver) }
}

fn switch_and_mend(edit exchange: Exchange, id: PersonId, is_taking_part: Bool) {
  exchange.plan.update_person(id, Person { ..exchange.plan.family.people[id], is_taking_part })
  exchange.mend()
}

test "whoever's wishes change while a dropout is away, they get their old name back on a new slip" {
  var exchange = Exchange(plan_of("Ada\nBen\nCleo\nDev\nEve\nFinn"))
  exchange.draw(u64(each(0..6)))
  (drawn, finn) = (copy exchange.gifts, id_of(exchange.plan, "Finn"))
  hand_out_all(edit exchange)
  switch_and_mend(edit exchange, finn, false)
  hand_out_all(edit exchange)
  var unwished = copy exchange
  exchange.set_wishes(drawn.keys()[each(0..6)], "A scarf")
  switch_and_mend(edit exchange, finn, true)
  switch_and_mend(edit unwished, finn, true)
  expect exchange.gifts == unwished.gifts and exchange.gifts[finn] == drawn[finn]
  expect exchange.slip_state(finn) == :outdated and unwished.slip_state(finn) == :handed_out
}
