// Why the slips that are chosen for a recall are enough to hide the real giver.
part of exchange

spec fn is_enough_cover(exchange: Exchange, person: PersonId, chosen: Set<PersonId>) -> Bool {
  (every giver in chosen { good_suspects(exchange, person).has(giver) })
    and (every giver in good_suspects(exchange, person) {
      if exchange.gifts.get(giver) == person { chosen.has(giver) }
    })
    and has_cover(exchange, holding_suspects(exchange, person), chosen)
    and (chosen.is_empty() or has_cover(exchange, good_suspects(exchange, person), chosen))
}

proof fn the_rest_are_listed_already(
  exchange: Exchange,
  holders: [PersonId],
  chosen: Set<PersonId>,
) {
  spec good = holders.filter(giver => exchange.holds_right_slip(giver))

  require every giver in holders { exchange.slips.has(giver) }

  claim holders.count(giver => gets_new_slip(exchange, chosen, giver))
    == good.count(giver => gets_new_slip(exchange, chosen, giver)) + holders.size - good.size

  if holders.size > 0 {
    the_rest_are_listed_already(exchange, holders[..holders.size - 1], chosen)
  }
}

proof fn cover_hides_giver(
  before: Exchange,
  after: Exchange,
  person: PersonId,
  chosen: Set<PersonId>,
) {
  require is_enough_cover(before, person, chosen)
  require every giver: PersonId {
    if gets_new_slip(before, chosen, giver) { after.slip_state(giver) == :outdated }
  }

  require every giver: PersonId {
    if is_newly_listed(before, after, giver) {
      before.gifts.get(giver) == person or chosen.has(giver)
    }
  }

  claim hides_giver(before, after, person)

  cover_is_listed(before, after, holding_suspects(before, person), chosen)

  // The same goes for those among them whose slips were good.
  cover_is_listed(before, after, good_suspects(before, person), chosen)
  prove every giver in chosen { holding_suspects(before, person).has(giver) }
  prove every giver in holding_suspects(before, person) {
    if is_newly_listed(before, after, giver) {
      good_suspects(before, person).has(giver) and chosen.has(giver)
    }
  }
}

proof fn cover_is_listed(
  before: Exchange,
  after: Exchange,
  crowd: [PersonId],
  chosen: Set<PersonId>,
) {
  require every giver: PersonId {
    if gets_new_slip(before, chosen, giver) { after.slip_state(giver) == :outdated }
  }

  claim if has_cover(before, crowd, chosen) { hides_among(after, crowd) }
}
