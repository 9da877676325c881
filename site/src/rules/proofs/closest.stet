// Why a draw that everyone can afford has the fewest changes.
part of closest

// Every draw pays each price once and spends each budget once, so the further it goes over the
// budgets, the more changes it has.
proof fn affordable_draw_is_closest(
  options: Options,
  kept: Gifts,
  market: Market,
  gifts: Gifts,
  other: Gifts,
) {
  require is_closed(options) and is_complete(options, gifts) and is_complete(options, other)
  require has_no_bargains(options, kept, market)
  require every giver, recipient in gifts { over_budget(kept, market, giver, recipient) <= 0 }
  claim changes(kept, gifts) <= changes(kept, other)

  books_balance(options, kept, market, gifts)
  books_balance(options, kept, market, other)

  // Nobody is over their budget in `gifts`, or under it in `other`.
  sum_le(
    options.keys(),
    giver => over_budget(kept, market, giver, recipient_in(gifts, giver)),
    giver => over_budget(kept, market, giver, recipient_in(other, giver)),
  )
}

spec fn recipient_in(gifts: Gifts, giver: PersonId) -> PersonId { gifts.get(giver) else giver }

proof fn books_balance(options: Options, kept: Gifts, market: Market, gifts: Gifts) {
  require is_closed(options) and is_complete(options, gifts)

  spec people = options.keys()
  claim people.sum(giver => over_budget(kept, market, giver, recipient_in(gifts, giver)))
    == changes(kept, gifts)
      + people.sum(person => amount(market.prices, person))
      - people.sum(person => amount(market.budgets, person))

  pigeonhole(people, giver => giver, gifts.keys())
  pigeonhole(gifts.keys(), giver => giver, people)
  sum_in_any_order(
    people,
    giver => giver,
    gifts.keys(),
    giver => Int(kept.has(giver) and gifts.get(giver) != kept.get(giver)),
  )
  sum_in_any_order(
    people,
    giver => recipient_in(gifts, giver),
    people,
    person => amount(market.prices, person),
  )
  sum_of_parts(
    people,
    giver => over_budget(kept, market, giver, recipient_in(gifts, giver)),
    giver => Int(kept.has(giver) and gifts.get(giver) != kept.get(giver)),
    giver => amount(market.prices, recipient_in(gifts, giver)),
    person => amount(market.budgets, person),
  )
}

proof fn sum_in_any_order(
  people: [PersonId],
  partner: fn(PersonId) -> PersonId,
  partners: [PersonId],
  worth: fn(PersonId) -> Int,
) {
  require people.size == partners.size and people.all_distinct(partner)
  require every person in people { partners.has(partner(person)) }
  claim people.sum(person => worth(partner(person))) == partners.sum(worth)

  if people.size > 0 and partners.find(partner(people[0])) is some(at) {
    sum_in_any_order(people[1..], partner, partners.without(at), worth)
  }
}

proof fn sum_of_parts(
  people: [PersonId],
  whole: fn(PersonId) -> Int,
  change: fn(PersonId) -> Int,
  price: fn(PersonId) -> Int,
  budget: fn(PersonId) -> Int,
) {
  require every person in people {
    whole(person) == change(person) + price(person) - budget(person)
  }

  claim people.sum(whole) == people.sum(change) + people.sum(price) - people.sum(budget)

  if people.size > 0 { sum_of_parts(people[1..], whole, change, price, budget) }
}
