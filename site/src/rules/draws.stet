// What a complete draw is, and what shows that there can't be one. Nothing here knows about
// households or years, only about who may give to whom.

pub type PersonId = Int

// Each giver's recipient.
pub type Gifts = Map<PersonId, PersonId>

// Everyone who takes part, each with the people that they may give to.
pub type Options = Map<PersonId, List<PersonId>>

// Where a circle's id is optional, none stands for Everyone else.
pub type CircleId = Int

// The circle of each person who isn't in Everyone else.
pub type Membership = Map<PersonId, CircleId>

// Some givers, and the smaller number of people that they may give to between them.
pub data Shortage { givers: List<PersonId>, recipients: List<PersonId> }

pub fn allows(options: Options, giver: PersonId, recipient: PersonId) -> Bool {
  options.get(giver) is some(allowed) and allowed.has(recipient)
}

// Everyone who may receive is also a giver.
pub spec fn is_closed(options: Options) -> Bool {
  every giver: PersonId {
    every recipient: PersonId {
      if allows(options, giver, recipient) { options.has(recipient) }
    }
  }
}

// No gift that's allowed goes from one of these circles to another.
pub spec fn stays_within(options: Options, circles: Membership) -> Bool {
  every giver: PersonId {
    every recipient: PersonId {
      if allows(options, giver, recipient) { circles.get(giver) == circles.get(recipient) }
    }
  }
}

pub spec fn is_in_one_circle(group: Shortage, circles: Membership) -> Bool {
  every giver in group.givers {
    (every other in group.givers { circles.get(other) == circles.get(giver) })
      and every other in group.recipients { circles.get(other) == circles.get(giver) }
  }
}

pub spec fn is_one_to_one(partners: Map<PersonId, PersonId>) -> Bool {
  every a, partner_of_a in partners {
    every b, partner_of_b in partners { a == b or partner_of_a != partner_of_b }
  }
}

pub spec fn is_complete(options: Options, gifts: Gifts) -> Bool {
  (every giver, _ in options { gifts.has(giver) })
    and (every giver, recipient in gifts { allows(options, giver, recipient) })
    and is_one_to_one(gifts)
}

pub spec fn is_shortage(options: Options, shortage: Shortage) -> Bool {
  shortage.recipients.size < shortage.givers.size
    and shortage.givers.all_distinct(giver => giver)
    and every giver in shortage.givers {
      options.has(giver)
        and every recipient in options[giver] { shortage.recipients.has(recipient) }
    }
}

pub fn check_complete(options: Options, gifts: Gifts) -> Bool {
  claim result == is_complete(options, gifts)

  options.all((giver, _) => gifts.has(giver))
    and gifts.all((giver, recipient) => allows(options, giver, recipient))
    and gifts.all(
      (giver, recipient) => gifts.all((other, theirs) => other == giver or theirs != recipient)
    )
}

// The givers would each need a different recipient, and there aren't enough to go round.
pub proof fn shortage_rules_out(options: Options, shortage: Shortage, gifts: Gifts) {
  require is_shortage(options, shortage)
  claim not is_complete(options, gifts)

  if is_complete(options, gifts) {
    pigeonhole(shortage.givers, giver => gifts.get(giver) else giver, shortage.recipients)
  }
}
