// Finds a complete draw, or else a group that shows why there's none. This is Kuhn's algorithm:
// givers are placed one at a time, and each may push earlier ones on to other recipients.
import ./draws {
  Gifts, Membership, Options, PersonId, Shortage, allows, is_complete, is_in_one_circle,
  is_one_to_one, is_shortage, stays_within,
}

pub type Outcome = complete(Gifts) | impossible(Shortage)

// The giver of each recipient who has one so far.
type Givers = Map<PersonId, PersonId>

pub spec fn is_right(options: Options, outcome: Outcome) -> Bool {
  match outcome {
    :complete(gifts) => is_complete(options, gifts)
    :impossible(shortage) => is_shortage(options, shortage)
  }
}

pub fn search(options: Options) -> Outcome {
  claim is_right(options, result)

  // The search only follows gifts that are allowed, so it needn't be told of the circles.
  claim every circles: Membership {
    if stays_within(options, circles) and result is :impossible(group) {
      is_in_one_circle(group, circles)
    }
  }

  // One person with nobody to give to is the plainest thing to report, so look for that first.
  for giver, allowed in options {
    if allowed.is_empty() {
      return :impossible(Shortage { givers: [giver], recipients: [] })
    }
  }

  var givers = Givers()
  for giver, _ in options {
    invariant is_sound(options, givers)
    invariant every person, _ in options { is_placed(givers, person) == not _rest.has(person) }

    var tried = Set<PersonId>()
    if not place(options, giver, edit givers, edit tried) {
      return :impossible(shortage_around(options, giver, givers, tried))
    }
  }

  :complete(by_giver(givers))
}

spec fn is_placed(givers: Givers, person: PersonId) -> Bool {
  any _, giver in givers { giver == person }
}

spec fn are_same(a: Givers, b: Givers) -> Bool {
  every recipient: PersonId { a.get(recipient) == b.get(recipient) }
}

spec fn is_sound(options: Options, givers: Givers) -> Bool {
  is_one_to_one(givers) and every recipient, giver in givers { allows(options, giver, recipient) }
}

spec fn has_tried_all(options: Options, giver: PersonId, tried: Set<PersonId>) -> Bool {
  options.has(giver) and every recipient in options[giver] { tried.has(recipient) }
}

// Each recipient who has been tried since `before` is taken, by a giver with nobody left to try.
spec fn are_dead_ends(
  options: Options,
  givers: Givers,
  before: Set<PersonId>,
  tried: Set<PersonId>,
) -> Bool {
  every recipient in tried {
    before.has(recipient)
      or (givers.has(recipient) and has_tried_all(options, givers[recipient], tried))
  }
}

spec fn tries_no_outsider(
  options: Options,
  giver: PersonId,
  before: Set<PersonId>,
  tried: Set<PersonId>,
) -> Bool {
  every circles: Membership {
    every recipient in tried {
      if stays_within(options, circles) and not before.has(recipient) {
        circles.get(recipient) == circles.get(giver)
      }
    }
  }
}

// Finds a recipient for one more giver, among those that haven't been tried.
fn place(
  options: Options,
  giver: PersonId,
  edit givers: Givers,
  edit tried: Set<PersonId>,
) -> Bool {
  proved require options.has(giver) and is_sound(options, givers) and not is_placed(givers, giver)
  claim is_sound(options, givers)
  claim every recipient in old tried { tried.has(recipient) }
  claim if result {
    every person: PersonId {
      is_placed(givers, person) == (person == giver or is_placed(old givers, person))
    }
  }

  claim if not result {
    are_same(givers, old givers) and has_tried_all(options, giver, tried)
  }

  claim if not result { are_dead_ends(options, givers, old tried, tried) }
  claim tries_no_outsider(options, giver, old tried, tried)

  allowed = options[giver]
  if allowed.first_where(recipient => not givers.has(recipient)) is some(free) {
    givers[free] = giver
    return true
  }

  for recipient in allowed {
    invariant are_same(givers, old givers) and are_dead_ends(options, givers, old tried, tried)
    invariant tries_no_outsider(options, giver, old tried, tried)

    spec tried_before = tried
    if not tried.add(recipient) { continue }
    displaced = displace(edit givers, recipient, giver)
    if place(options, displaced, edit givers, edit tried) { return true }
    givers[recipient] = displaced
    prove are_same(givers, old givers)

    // Trying more people doesn't open up an earlier dead end.
    prove every other in tried_before {
      (old tried).has(other) or (givers.has(other) and has_tried_all(options, givers[other], tried))
    }
  }

  false
}

// Gives the recipient a new giver, and returns the one that they had.
fn displace(edit givers: Givers, recipient: PersonId, giver: PersonId) -> PersonId {
  proved require givers.has(recipient) and is_one_to_one(givers) and not is_placed(givers, giver)
  claim every person: PersonId {
    is_placed(givers, person)
      == (person == giver or (person != result and is_placed(old givers, person)))
  }

  displaced = givers[recipient]
  givers[recipient] = giver
  displaced
}

// Everyone who was tried is taken, by a giver who has nowhere else to go. With the one who couldn't
// be placed, that's one giver too many.
fn shortage_around(
  options: Options,
  unplaced: PersonId,
  givers: Givers,
  tried: Set<PersonId>,
) -> Shortage {
  proved require is_one_to_one(givers) and not is_placed(givers, unplaced)
  proved require has_tried_all(options, unplaced, tried)
  proved require every recipient in tried {
    givers.has(recipient) and has_tried_all(options, givers[recipient], tried)
  }

  claim is_shortage(options, result)
  claim every recipient in result.recipients { tried.has(recipient) }
  claim every giver in result.givers {
    giver == unplaced or any recipient in tried { givers.get(recipient) == giver }
  }

  recipients = tried.keys()
  Shortage { givers: recipients.map(recipient => givers[recipient]) + [unplaced], recipients }
}

fn by_giver(givers: Givers) -> Gifts {
  proved require is_one_to_one(givers)
  claim every recipient, giver in givers { result.get(giver) == recipient }
  claim every giver, recipient in result { givers.get(recipient) == giver }

  var gifts = Gifts()
  for recipient, giver in givers { gifts[giver] = recipient }
  gifts
}
