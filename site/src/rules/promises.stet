// The rules of the exchange, in the brief's own terms. Nothing here runs. The claims in the other
// files hold the code to these definitions.
import ./draws { Gifts, Options, PersonId, Shortage, allows, is_complete, is_one_to_one }
import ./plan { Plan }

// Both take part in the same circle, they neither live together nor are kept apart, and the gift
// isn't one from a recent year.
pub spec fn may_give(plan: Plan, giver: PersonId, recipient: PersonId) -> Bool {
  from = plan.family.people.get(giver) else return false
  to = plan.family.people.get(recipient) else return false
  from.is_taking_part
    and to.is_taking_part
    and giver != recipient
    and from.household != to.household
    and not plan.family.apart.has((giver, recipient))
    and not plan.family.apart.has((recipient, giver))
    and plan.family.membership.get(giver) == plan.family.membership.get(recipient)
    and every year, gifts in plan.past {
      if 1 <= plan.year - year <= plan.years_back { gifts.get(giver) != recipient }
    }
}

// Besides that, neither of them has been paired with someone else by hand.
pub spec fn may_draw(plan: Plan, giver: PersonId, recipient: PersonId) -> Bool {
  may_give(plan, giver, recipient)
    and every other, theirs in plan.by_hand { (other == giver) == (theirs == recipient) }
}

// Everyone who takes part gives, every gift is allowed, and no two gifts go to the same person.
pub spec fn is_finished_draw(plan: Plan, gifts: Gifts) -> Bool {
  (every id, person in plan.family.people {
    if person.is_taking_part { gifts.has(id) }
  })
    and (every giver, recipient in gifts { may_draw(plan, giver, recipient) })
    and is_one_to_one(gifts)
}

pub spec fn can_finish(plan: Plan) -> Bool {
  any gifts: Gifts { is_finished_draw(plan, gifts) }
}

// The giver is now paired with the recipient, whom nobody else is. All the rest of the plan stays.
pub spec fn adds_pairing(before: Plan, after: Plan, giver: PersonId, recipient: PersonId) -> Bool {
  identical(after, Plan { ..before, by_hand: after.by_hand })
    and after.by_hand.get(giver) == recipient
    and (every other, theirs in before.by_hand {
      if other != giver and theirs != recipient { after.by_hand.get(other) == theirs }
    })
    and every other, theirs in after.by_hand {
      other == giver or (theirs != recipient and before.by_hand.get(other) == theirs)
    }
}

// A draw that has this gift, and keeps every rule and every other giver's pairing by hand.
pub spec fn is_draw_with(plan: Plan, gifts: Gifts, giver: PersonId, recipient: PersonId) -> Bool {
  (every id, person in plan.family.people {
    if person.is_taking_part { gifts.has(id) }
  })
    and is_one_to_one(gifts)
    and every from, to in gifts {
      may_give(plan, from, to)
        and (from == giver) == (to == recipient)
        and every other, theirs in plan.by_hand {
          other == giver or (other == from) == (theirs == to)
        }
    }
}

// The givers are different people who take part, and they outnumber all that they could draw.
pub spec fn is_stuck(plan: Plan, group: Shortage) -> Bool {
  group.recipients.size < group.givers.size
    and group.givers.all_distinct(giver => giver)
    and every giver in group.givers {
      plan.family.takes_part(giver) and every recipient: PersonId {
        if may_draw(plan, giver, recipient) { group.recipients.has(recipient) }
      }
    }
}

// What a finished draw means for any one relative. They give one gift and receive exactly one, and
// neither is their own. Someone who's sitting out does neither.
pub proof fn nobody_is_left_out(plan: Plan, gifts: Gifts, person: PersonId) {
  require is_finished_draw(plan, gifts)
  claim gifts.has(person) == plan.family.takes_part(person)
  claim gifts.get(person) != person
  claim (any _, recipient in gifts { recipient == person }) == plan.family.takes_part(person)
  claim every a, to_a in gifts {
    every b, to_b in gifts {
      if to_a == person and to_b == person { a == b }
    }
  }

  pigeonhole(gifts.keys(), giver => gifts.get(giver) else giver, gifts.keys())
}

// No finished draw has a gift between two circles, or either way between two who are kept apart.
pub proof fn pairs_and_circles_are_kept(plan: Plan, gifts: Gifts) {
  require is_finished_draw(plan, gifts)
  claim every pair in plan.family.apart {
    gifts.get(pair.0) != pair.1 and gifts.get(pair.1) != pair.0
  }

  claim every giver, recipient in gifts {
    plan.family.circle_of(giver) == plan.family.circle_of(recipient)
  }
}

// A pairing that was set by hand is in every finished draw.
pub proof fn hand_pairings_are_kept(plan: Plan, gifts: Gifts) {
  require is_finished_draw(plan, gifts)
  claim every giver, recipient in plan.by_hand {
    if plan.family.takes_part(giver) { gifts.get(giver) == recipient }
  }
}

pub spec fn are_options_of(plan: Plan, options: Options) -> Bool {
  (every giver: PersonId { options.has(giver) == plan.family.takes_part(giver) })
    and every giver: PersonId {
      every recipient: PersonId {
        allows(options, giver, recipient) == may_draw(plan, giver, recipient)
      }
    }
}

// The search sees only a plan's options, and loses nothing by that.
pub proof fn options_say_it_all(plan: Plan, options: Options, gifts: Gifts) {
  require are_options_of(plan, options)
  claim is_complete(options, gifts) == is_finished_draw(plan, gifts)
}
