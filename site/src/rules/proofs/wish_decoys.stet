// Why the slips that are chosen for a recall are enough to hide the real giver.
part of exchange

spec fn recalls_enough(exchange: Exchange, person: PersonId, chosen: Set<PersonId>) -> Bool {
  (every giver in chosen { unlisted_wish_suspects(exchange, person).has(giver) })
    and (every giver in unlisted_wish_suspects(exchange, person) {
      if exchange.gifts.get(giver) == person { chosen.has(giver) }
    })
    and lists_enough(exchange, wish_suspects(exchange, person), chosen)
    and (chosen.is_empty()
      or lists_enough(exchange, unlisted_wish_suspects(exchange, person), chosen))
}

proof fn the_rest_are_listed_already(
  exchange: Exchange,
  suspects: [PersonId],
  chosen: Set<PersonId>,
) {
  spec unlisted = suspects.filter(giver => exchange.holds_right_slip(giver))

  require every giver in suspects { exchange.slips.has(giver) }

  claim suspects.count(giver => will_be_listed(exchange, chosen, giver))
    == unlisted.count(giver => will_be_listed(exchange, chosen, giver))
      + suspects.size
      - unlisted.size

  if suspects.size > 0 {
    the_rest_are_listed_already(exchange, suspects[..suspects.size - 1], chosen)
  }
}

proof fn recalls_hide_giver(
  before: Exchange,
  after: Exchange,
  person: PersonId,
  chosen: Set<PersonId>,
) {
  require recalls_enough(before, person, chosen)
  require every giver: PersonId {
    if will_be_listed(before, chosen, giver) { after.slip_state(giver) == :outdated }
  }

  require every giver: PersonId {
    if is_newly_listed(before, after, giver) {
      before.gifts.get(giver) == person or chosen.has(giver)
    }
  }

  claim hides_giver(before, after, person)

  enough_are_listed(before, after, wish_suspects(before, person), chosen)

  // The same goes for those among them whose slips were good.
  enough_are_listed(before, after, unlisted_wish_suspects(before, person), chosen)
  prove every giver in chosen { wish_suspects(before, person).has(giver) }
  prove every giver in wish_suspects(before, person) {
    if is_newly_listed(before, after, giver) {
      unlisted_wish_suspects(before, person).has(giver) and chosen.has(giver)
    }
  }
}

proof fn enough_are_listed(
  before: Exchange,
  after: Exchange,
  suspects: [PersonId],
  chosen: Set<PersonId>,
) {
  require every giver: PersonId {
    if will_be_listed(before, chosen, giver) { after.slip_state(giver) == :outdated }
  }

  claim if lists_enough(before, suspects, chosen) { hides_among(after, suspects) }
}
