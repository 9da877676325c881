// Why a mend leaves alone the circles in which nothing has happened.
part of exchange

// Everyone in the circle holds the right name, and may still draw all that they could before.
spec fn is_quiet(exchange: Exchange, circle: CircleId?) -> Bool {
  every giver: PersonId {
    if takes_part_in(exchange.plan, circle, giver) {
      exchange.holds_right_slip(giver)
        and exchange.drawn_from.has(giver)
        and not has_lost_an_option(exchange, giver)
    }
  }
}

spec fn takes_part_in(plan: Plan, circle: CircleId?, person: PersonId) -> Bool {
  plan.family.takes_part(person) and plan.family.circle_of(person) == circle
}

// Otherwise, putting that circle's old gifts back would make a draw with fewer changes.
proof fn quiet_circle_keeps_its_gifts(
  before: Exchange,
  options: Options,
  expected: Gifts,
  gifts: Gifts,
  person: PersonId,
) {
  spec circle = before.plan.family.circle_of(person)

  require are_options_of(before.plan, options) and is_complete(options, gifts)
  require is_closest(options, expected, gifts)
  require every giver: PersonId { expected.get(giver) == before.expected_by(giver) }
  require before.plan.family.takes_part(person) and is_quiet(before, circle)

  claim gifts.get(person) == before.gifts.get(person)

  prove every giver: PersonId {
    if takes_part_in(before.plan, circle, giver) {
      before.gifts.get(giver) is some(recipient)
        and expected.get(giver) == recipient
        and allows(options, giver, recipient)
    }
  }

  spec restored = with_gifts_from(gifts, before.gifts, before.plan.family.membership, circle)
  prove is_complete(options, restored)
  if gifts.get(person) != before.gifts.get(person) {
    prove changes(expected, restored) < changes(expected, gifts)
  }
}

// Only the proof above calls this.
fn with_gifts_from(
  take gifts: Gifts,
  source: Gifts,
  circles: Membership,
  circle: CircleId?,
) -> Gifts {
  claim result.keys() == (old gifts).keys()
  claim every giver, recipient in old gifts {
    result.get(giver)
      == if circles.get(giver) == circle { source.get(giver) else recipient } else { recipient }
  }

  for giver, edit recipient in gifts {
    if circles.get(giver) == circle { recipient = source.get(giver) else recipient }
  }

  gifts
}

proof fn quiet_circle_has_no_decoys(before: Exchange, gifts: Gifts, person: PersonId) {
  spec circle = before.plan.family.circle_of(person)

  require is_finished_draw(before.plan, gifts)
  require before.plan.family.takes_part(person) and is_quiet(before, circle)
  require every giver: PersonId {
    if takes_part_in(before.plan, circle, giver) { gifts.get(giver) == before.gifts.get(giver) }
  }

  claim not may_be_decoy(before, gifts, person)
}

proof fn other_circles_stay_quiet(
  before: Exchange,
  after: Exchange,
  dropouts: [PersonId],
  circle: CircleId?,
) {
  require before.is_handed_out() and has_dropped_out(before.plan, after.plan, dropouts)
  require identical(after, Exchange { ..before, plan: after.plan })
  require every id in dropouts { before.plan.family.circle_of(id) != circle }
  claim is_quiet(after, circle)

  prove every giver: PersonId {
    every recipient: PersonId {
      if takes_part_in(after.plan, circle, giver) and may_draw(before.plan, giver, recipient) {
        may_draw(after.plan, giver, recipient)
      }
    }
  }
}
