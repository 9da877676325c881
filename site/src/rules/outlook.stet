// Looks ahead at a pairing that the organizer might set by hand.
import ./draws { PersonId, Shortage }
import ./plan { Objection, Plan }
import ./promises { can_finish, is_stuck }

pub type Outlook = safe | not_allowed(Objection) | spoken_for(by: PersonId) | dead_end(Shortage)

pub fn outlook(plan: Plan, giver: PersonId, recipient: PersonId) -> Outlook {
  claim match result {
    :safe => can_finish(paired(plan, giver, recipient))
    :dead_end(group) => is_stuck(paired(plan, giver, recipient), group)
      and not can_finish(paired(plan, giver, recipient))
    :spoken_for(other) => other != giver and plan.by_hand.get(other) == recipient
    :not_allowed(objection) => plan.objection(giver, recipient) == objection
  }

  if plan.objection(giver, recipient) is some(objection) { return :not_allowed(objection) }
  for other, theirs in plan.by_hand {
    if theirs == recipient and other != giver { return :spoken_for(other) }
  }

  if paired(plan, giver, recipient).shortage() is some(group) { :dead_end(group) } else { :safe }
}

fn paired(take plan: Plan, giver: PersonId, recipient: PersonId) -> Plan {
  claim result.by_hand.get(giver) == recipient

  plan.pair_by_hand(giver, recipient)
  plan
}
