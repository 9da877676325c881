// If the organizer can tell that someone has a new giver, and one person needs a new slip, then
// she knows that pairing. So a few others who might be the giver get a new slip too, with the same
// name as before.
part of exchange

const crowd_size = 3

// Givers whose slips were good before a mend, and among whom nobody should stand out after it.
type Crowd = List<PersonId>

// The giver that was set by hand for this person has left, and no other has been set.
spec fn has_lost_known_giver(before: Exchange, person: PersonId) -> Bool {
  family = before.plan.family
  family.takes_part(person)
    and before.gifts.has(person)
    and (every _, recipient in before.plan.by_hand { recipient != person })
    and any giver in before.once_paired {
      before.gifts.get(giver) == person and not family.takes_part(giver)
    }
}

// Of those who had a good slip and may give to this person, three need a new one, or else all do.
spec fn hides_giver_of(before: Exchange, after: Exchange, person: PersonId) -> Bool {
  crowd = suspects(before, person)
  crowd.count(giver => after.slip_state(giver) == :outdated) >= min(3, crowd.size)
}

spec fn suspects(before: Exchange, person: PersonId) -> [PersonId] {
  before.plan.family.people.keys()
    .filter(giver => before.holds_right_name(giver) and may_draw(before.plan, giver, person))
}

// This person's giver isn't set by hand, and had them neither in the old draw nor on a slip.
spec fn has_new_giver(before: Exchange, gifts: Gifts, person: PersonId) -> Bool {
  any giver, recipient in gifts {
    recipient == person
      and not before.plan.by_hand.has(giver)
      and before.gifts.get(giver) != person
      and before.name_held(giver) != person
  }
}

spec fn has_left(before: Exchange, person: PersonId) -> Bool {
  before.gifts.has(person) and not before.plan.family.takes_part(person)
}

// Those who stay, had a good slip, and could have drawn this person last time.
spec fn former_suspects(before: Exchange, person: PersonId) -> [PersonId] {
  before.plan.family.people.keys().filter(giver => {
    before.holds_right_name(giver)
      and before.plan.family.takes_part(giver)
      and allows(before.drawn_from, giver, person)
  })
}

// Three of these need a new slip, or else all do.
spec fn hides_among(after: Exchange, crowd: [PersonId]) -> Bool {
  crowd.count(giver => after.slip_state(giver) == :outdated) >= min(3, crowd.size)
}

spec fn is_mend_of(before: Exchange, after: Exchange) -> Bool {
  identical(after.plan, before.plan)
    and is_finished_draw(before.plan, after.gifts)
    and are_options_of(before.plan, after.drawn_from)
}

fn Exchange.withdraw_decoys(edit self, before: Exchange, seed: u64) {
  proved require is_mend_of(before, self)
  claim identical(self, Exchange { ..old self, slips: @slips })
  claim every giver: PersonId {
    @slips.get(giver) == (old @slips).get(giver)
      or (before.holds_right_name(giver) and @slips.get(giver) == :withdrawn)
  }

  claim every person: PersonId {
    if has_lost_known_giver(before, person) { hides_giver_of(before, self, person) }
  }

  chosen = decoys(before, self, seed)
  for giver in chosen { @slips[giver] = :withdrawn }
  prove every giver: PersonId {
    (@slip_state(giver) == :outdated) == gets_new_slip(old self, chosen, giver)
  }
}

fn decoys(before: Exchange, after: Exchange, seed: u64) -> Set<PersonId> {
  proved require is_mend_of(before, after)
  claim every giver in result { before.holds_right_name(giver) }
  claim every person: PersonId {
    if has_lost_known_giver(before, person) { has_cover(after, suspects(before, person), result) }
  }

  var chosen = Set<PersonId>(), rng = random.stream(seed, 1)
  needed = crowds(before, after)
  for done, crowd in needed {
    spec fewer = chosen
    add_cover(after, crowd, edit chosen, edit rng)
    prove every earlier in needed[..done] { has_cover(after, earlier, chosen) } by {
      more_decoys_keep_cover(after, earlier, fewer, chosen)
    }
  }

  chosen
}

fn crowds(before: Exchange, after: Exchange) -> List<Crowd> {
  proved require is_mend_of(before, after)
  claim every crowd in result {
    every giver in crowd { before.holds_right_name(giver) }
  }

  claim every person: PersonId {
    if has_lost_known_giver(before, person) {
      any crowd in result { crowd == suspects(before, person) }
    }
  }

  var found = List<Crowd>()
  for person, _ in after.gifts {
    invariant every crowd in found {
      every holder in crowd { before.holds_right_name(holder) }
    }

    invariant every done: PersonId {
      if has_lost_known_giver(before, done) and not _rest.has(done) {
        any crowd in found { crowd == suspects(before, done) }
      }
    }

    giver = giver_of(after.gifts, person)
    if is_exposed(before, after, person) {
      // Those who are most like the real giver go first, since they're the hardest to rule out.
      crowd = possible_givers(before, after.drawn_from, person)
      proof filter_same(
        before.plan.family.people.keys(),
        other => before.has_good_slip(other) and allows(after.drawn_from, other, person),
        other => before.holds_right_name(other) and may_draw(before.plan, other, person),
      )
      prove crowd == suspects(before, person)
      has_lost = may_have_had_dropout(before, after, giver)
      found.push(crowd.filter(other => may_have_had_dropout(before, after, other) == has_lost))
      found.push(crowd)
    }

    // A new pairing by hand costs its slips even if it's the one that was drawn.
    was_unknown = before.drawn_from.get(giver) is some(choices) and choices.size > 1
    if after.plan.by_hand.has(giver) and was_unknown {
      if before.has_good_slip(giver) { found.push([giver]) }
      found.push(possible_givers(before, before.drawn_from, person).filter(other => other != giver))
    }
  }

  found
}

// Whether the organizer can tell that this person has been given a new giver by chance. They've
// just joined, or their old giver was set by hand, or a new rule bars that gift.
fn is_exposed(before: Exchange, after: Exchange, person: PersonId) -> Bool {
  proved require is_mend_of(before, after)
  claim if has_lost_known_giver(before, person) { result }

  if after.plan.by_hand.any((_, recipient) => recipient == person) { return false }
  if not before.gifts.has(person) { return not before.expected_gifts().values().has(person) }
  before.gifts.any((giver, recipient) => {
    is_barred = after.gifts.has(giver) and after.plan.objection(giver, person) is not none
    recipient == person
      and after.gifts.get(giver) != person
      and (before.once_paired.has(giver) or is_barred)
  })
}

fn giver_of(gifts: Gifts, person: PersonId) -> PersonId {
  gifts.keys().first_where(giver => gifts[giver] == person) else panic("everyone has a giver")
}

fn possible_givers(before: Exchange, options: Options, person: PersonId) -> Crowd {
  before.plan.family.people.keys()
    .filter(giver => before.has_good_slip(giver) and allows(options, giver, person))
}

fn Exchange.has_good_slip(self, giver: PersonId) -> Bool {
  claim result == @holds_right_name(giver)

  @slips.has(giver) and @slip_state(giver) != :outdated
}

fn may_have_had_dropout(before: Exchange, after: Exchange, giver: PersonId) -> Bool {
  before.drawn_from.get(giver) is some(choices) and choices.any(id => not after.gifts.has(id))
}

fn gets_new_slip(after: Exchange, chosen: Set<PersonId>, giver: PersonId) -> Bool {
  chosen.has(giver) or after.slip_state(giver) == :outdated
}

fn has_cover(after: Exchange, crowd: [PersonId], chosen: Set<PersonId>) -> Bool {
  crowd.count(giver => gets_new_slip(after, chosen, giver)) >= min(crowd_size, crowd.size)
}

fn add_cover(after: Exchange, crowd: [PersonId], edit chosen: Set<PersonId>, edit rng: random.Rng) {
  claim has_cover(after, crowd, chosen)
  claim every giver in old chosen { chosen.has(giver) }
  claim every giver in chosen { (old chosen).has(giver) or crowd.has(giver) }

  while not has_cover(after, crowd, chosen) {
    spare = crowd.filter(giver => not gets_new_slip(after, chosen, giver))
    chosen.add(spare[rng.below(spare.size)])
  }
}

proof fn more_decoys_keep_cover(
  after: Exchange,
  crowd: [PersonId],
  few: Set<PersonId>,
  more: Set<PersonId>,
) {
  require every giver in few { more.has(giver) }
  claim crowd.count(giver => gets_new_slip(after, few, giver))
    <= crowd.count(giver => gets_new_slip(after, more, giver))
}
