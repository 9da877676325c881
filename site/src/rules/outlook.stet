// Looks ahead at a pairing that the organizer might set by hand.
import ./draws { Gifts, PersonId, Shortage }
import ./plan { Objection, Plan }
import ./promises { adds_pairing, can_finish, is_draw_with, is_finished_draw, is_stuck }

pub type Outlook = safe | not_allowed(Objection) | spoken_for(by: PersonId) | dead_end(Shortage)

pub fn outlook(plan: Plan, giver: PersonId, recipient: PersonId) -> Outlook {
  claim match result {
    :safe => can_finish(with_pairing(plan, giver, recipient))
    :dead_end(group) => is_stuck(with_pairing(plan, giver, recipient), group)
      and not can_finish(with_pairing(plan, giver, recipient))
    :spoken_for(other) => other != giver and plan.by_hand.get(other) == recipient
    :not_allowed(objection) => plan.objection(giver, recipient) == objection
  }

  // The same in terms of the plan as it stands, so that nothing rests on `with_pairing`.
  claim if result is :safe | :dead_end(_) {
    (result is :safe) == any gifts: Gifts { is_draw_with(plan, gifts, giver, recipient) }
  }

  // A choice that's offered breaks no rule, and doesn't undo another giver's pairing.
  claim if result is :safe | :dead_end(_) {
    plan.objection(giver, recipient) is none
      and every other, theirs in plan.by_hand { other == giver or theirs != recipient }
  }

  if plan.objection(giver, recipient) is some(objection) { return :not_allowed(objection) }
  for other, theirs in plan.by_hand {
    if theirs == recipient and other != giver { return :spoken_for(other) }
  }

  supposed = with_pairing(plan, giver, recipient)
  prove every gifts: Gifts {
    is_finished_draw(supposed, gifts) == is_draw_with(plan, gifts, giver, recipient)
  }

  if supposed.shortage() is some(group) { :dead_end(group) } else { :safe }
}

fn with_pairing(take plan: Plan, giver: PersonId, recipient: PersonId) -> Plan {
  claim adds_pairing(old plan, result, giver, recipient)

  plan.set_pairing(giver, recipient)
  plan
}
