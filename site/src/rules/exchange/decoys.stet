// If one person needed a new slip, the organizer would know that they had the dropout, and now have
// the dropout's recipient or the latecomer. So a few others who might be that giver get a new slip
// too, with the same name as before.
part of exchange

const crowd_size = 3

// Givers whose slips were good before a mend, and among whom nobody should stand out after it.
type Crowd = List<PersonId>

// Those who had a good slip, and may give to this person now.
spec fn suspects(before: Exchange, person: PersonId) -> [PersonId] {
  before.plan.family.people.keys()
    .filter(giver => before.holds_right_slip(giver) and may_draw(before.plan, giver, person))
}

// This person's giver isn't set by hand, and had them neither in the old draw nor on a slip.
spec fn has_new_giver(before: Exchange, gifts: Gifts, person: PersonId) -> Bool {
  any giver, recipient in gifts {
    recipient == person
      and not before.plan.by_hand.has(giver)
      and before.gifts.get(giver) != person
      and before.name_held(giver) != person
  }
}

// That goes for a stand-in or a latecomer, whom no pairing, old gift or slip names.
pub proof fn newcomer_has_new_giver(before: Exchange, gifts: Gifts, person: PersonId) {
  require is_finished_draw(before.plan, gifts) and before.plan.family.takes_part(person)
  require every giver: PersonId {
    before.plan.by_hand.get(giver) != person
      and before.gifts.get(giver) != person
      and before.name_held(giver) != person
  }

  claim has_new_giver(before, gifts, person)

  promises.nobody_is_left_out(before.plan, gifts, person)
}

spec fn has_left(before: Exchange, person: PersonId) -> Bool {
  before.gifts.has(person) and not before.plan.family.takes_part(person)
}

// Those who stay, had a good slip, and could have drawn this person last time.
spec fn former_suspects(before: Exchange, person: PersonId) -> [PersonId] {
  before.plan.family.people.keys().filter(giver => {
    before.holds_right_slip(giver)
      and before.plan.family.takes_part(giver)
      and allows(before.drawn_from, giver, person)
  })
}

// Three of these need a new slip, or else all do.
spec fn hides_among(after: Exchange, crowd: [PersonId]) -> Bool {
  crowd.count(giver => after.slip_state(giver) == :outdated) >= min(3, crowd.size)
}

// Nobody is a decoy unless they may give to someone with a new giver, or can no longer give to
// someone that they might have drawn.
spec fn may_be_decoy(before: Exchange, gifts: Gifts, giver: PersonId) -> Bool {
  has_lost_an_option(before, giver) or any person: PersonId {
    has_new_giver(before, gifts, person) and may_draw(before.plan, giver, person)
  }
}

spec fn has_lost_an_option(before: Exchange, giver: PersonId) -> Bool {
  any person: PersonId {
    allows(before.drawn_from, giver, person) and not may_draw(before.plan, giver, person)
  }
}

spec fn is_mend_of(before: Exchange, after: Exchange) -> Bool {
  identical(after.plan, before.plan)
    and is_finished_draw(before.plan, after.gifts)
    and are_options_of(before.plan, after.drawn_from)
}

// A slip that has come right again is still replaced, or its holder would stand out from the
// decoys.
fn Exchange.keep_listed(edit self, before: Exchange) {
  proved require identical(@slips, before.slips)
  claim identical(self, Exchange { ..old self, slips: @slips })
  claim every giver: PersonId { keeps_track_of_slip(before, self, giver) }
  claim every giver, _ in before.gifts {
    if before.slip_state(giver) == :outdated { @slip_state(giver) == :outdated }
  }

  claim every giver: PersonId {
    if before.holds_right_slip(giver) { @slips.get(giver) == before.slips.get(giver) }
  }

  righted = before.gifts.keys()
    .filter(giver => before.slip_state(giver) == :outdated and @has_good_slip(giver))
  for done, giver in righted {
    invariant identical(self, Exchange { ..old self, slips: @slips })
    invariant every id: PersonId {
      if righted[..done].has(id) {
        @slips.get(id) == :withdrawn
      } else {
        @slips.get(id) == before.slips.get(id)
      }
    }

    @slips[giver] = :withdrawn
  }
}

fn Exchange.remember_list(edit self, before: Exchange) {
  claim identical(self, Exchange { ..old self, earlier_lists: @earlier_lists })

  listed = @gifts.keys().filter(giver => before.has_good_slip(giver) and not @has_good_slip(giver))
  if not listed.is_empty() { @earlier_lists.push(listed.sorted()) }
}

fn Exchange.withdraw_decoys(edit self, before: Exchange, seed: u64) {
  proved require is_mend_of(before, self)
  claim identical(self, Exchange { ..old self, slips: @slips })
  claim every giver: PersonId {
    @slips.get(giver) == (old @slips).get(giver)
      or (before.holds_right_slip(giver) and @slips.get(giver) == :withdrawn)
  }

  claim every person: PersonId {
    if has_new_giver(before, @gifts, person) { hides_among(self, suspects(before, person)) }
  }

  claim every person: PersonId {
    if has_left(before, person) { hides_among(self, former_suspects(before, person)) }
  }

  claim every giver: PersonId {
    @slips.get(giver) == (old @slips).get(giver) or may_be_decoy(before, @gifts, giver)
  }

  chosen = decoys(before, self, seed)
  for giver in chosen { @slips[giver] = :withdrawn }
  prove every giver: PersonId {
    (@slip_state(giver) == :outdated) == gets_new_slip(old self, chosen, giver)
  }
}

fn decoys(before: Exchange, after: Exchange, seed: u64) -> Set<PersonId> {
  proved require is_mend_of(before, after)
  claim every giver in result { before.holds_right_slip(giver) }
  claim every giver in result { may_be_decoy(before, after.gifts, giver) }
  claim every person: PersonId {
    if has_new_giver(before, after.gifts, person) {
      has_cover(after, suspects(before, person), result)
    }
  }

  claim every person: PersonId {
    if has_left(before, person) { has_cover(after, former_suspects(before, person), result) }
  }

  var chosen = Set<PersonId>(), rng = random.stream(seed, 1)
  needed = crowds(before, after)
  for done, crowd in needed {
    spec fewer = chosen
    add_cover(after, crowd, edit chosen, edit rng)
    prove every earlier in needed[..done] { has_cover(after, earlier, chosen) } by {
      more_decoys_keep_cover(after, earlier, fewer, chosen)
    }
  }

  chosen
}

fn crowds(before: Exchange, after: Exchange) -> List<Crowd> {
  proved require is_mend_of(before, after)
  claim every crowd in result {
    every giver in crowd { before.holds_right_slip(giver) }
  }

  claim every person: PersonId {
    if has_new_giver(before, after.gifts, person) {
      any crowd in result { crowd == suspects(before, person) }
    }
  }

  claim every person: PersonId {
    if has_left(before, person) {
      any crowd in result { crowd == former_suspects(before, person) }
    }
  }

  claim every crowd in result {
    every giver in crowd { may_be_decoy(before, after.gifts, giver) }
  }

  expected = before.expected_gifts()
  new_gifts = after.gifts.filter((giver, recipient) => {
    not before.plan.by_hand.has(giver)
      and before.gifts.get(giver) != recipient
      and expected.get(giver) != recipient
  })

  prove every _, recipient in new_gifts { has_new_giver(before, after.gifts, recipient) }

  leavers = before.gifts.keys().filter(person => not before.plan.family.takes_part(person))
  alike = new_gifts.map((giver, recipient) => lookalikes(before, after, giver, recipient))
  new_givers = new_gifts.map((_, recipient) => possible_givers(before, after, recipient))
  old_givers = leavers.map(person => possible_old_givers(before, person))

  prove every crowd in alike {
    every giver in crowd { may_be_decoy(before, after.gifts, giver) }
  }

  prove every crowd in new_givers {
    every giver in crowd { may_be_decoy(before, after.gifts, giver) }
  }

  prove every crowd in old_givers {
    every giver in crowd { has_lost_an_option(before, giver) }
  }

  // Those who are most like a real giver go first, since they're the hardest to rule out.
  old_company(before, after, new_gifts)
    + alike
    + new_givers
    + old_givers
    + late_pairing_crowds(before)
}

// A giver who has been listed before is listed with the same people, as when a dropout comes back.
// Otherwise they'd be the one name on both lists.
fn old_company(before: Exchange, after: Exchange, new_gifts: Gifts) -> List<Crowd> {
  proved require is_mend_of(before, after)
  claim every crowd in result {
    every giver in crowd { before.holds_right_slip(giver) }
  }

  claim every crowd in result {
    every giver in crowd {
      any _, recipient in new_gifts { may_draw(before.plan, giver, recipient) }
    }
  }

  var found = List<Crowd>()
  for giver, recipient in new_gifts {
    for list in before.earlier_lists {
      if list.has(giver) {
        found.push(possible_givers(before, after, recipient).filter(other => list.has(other)))
      }
    }
  }

  found
}

// Those who could have had this giver's old recipient and been given the new one, for all that the
// organizer knows.
fn lookalikes(before: Exchange, after: Exchange, giver: PersonId, recipient: PersonId) -> Crowd {
  proved require is_mend_of(before, after)
  claim every other in result { before.holds_right_slip(other) }
  claim every other in result { may_draw(before.plan, other, recipient) }

  has_lost = may_have_had_dropout(before, after, giver)
  crowd = possible_givers(before, after, recipient)
    .filter(other => may_have_had_dropout(before, after, other) == has_lost)
  former = before.gifts.get(giver) else return crowd
  crowd.filter(other => allows(before.drawn_from, other, former))
}

// A new pairing by hand costs its slips even if it's the one that was drawn.
fn late_pairing_crowds(before: Exchange) -> List<Crowd> {
  claim every crowd in result {
    every giver in crowd { before.holds_right_slip(giver) }
  }

  claim every crowd in result {
    every giver in crowd { has_lost_an_option(before, giver) }
  }

  var found = List<Crowd>()
  for giver, recipient in before.plan.by_hand {
    was_unknown =
      before.drawn_from.get(giver) is some(choices) and choices.any(id => id != choices[0])
    if not was_unknown { continue }
    if before.has_good_slip(giver) { found.push([giver]) }
    found.push(possible_old_givers(before, recipient).filter(other => other != giver))
  }

  found
}

fn possible_givers(before: Exchange, after: Exchange, person: PersonId) -> Crowd {
  proved require is_mend_of(before, after)
  claim result == suspects(before, person)

  before.plan.family.people.keys()
    .filter(giver => before.has_good_slip(giver) and allows(after.drawn_from, giver, person))
}

fn possible_old_givers(before: Exchange, person: PersonId) -> Crowd {
  claim result == former_suspects(before, person)

  family = before.plan.family
  family.people.keys().filter(
    giver => before.has_good_slip(giver)
      and family.takes_part(giver)
      and allows(before.drawn_from, giver, person)
  )
}

fn Exchange.has_good_slip(self, giver: PersonId) -> Bool {
  claim result == @holds_right_slip(giver)

  @slips.has(giver) and @slip_state(giver) != :outdated
}

fn may_have_had_dropout(before: Exchange, after: Exchange, giver: PersonId) -> Bool {
  before.drawn_from.get(giver) is some(choices) and choices.any(id => not after.gifts.has(id))
}

fn gets_new_slip(after: Exchange, chosen: Set<PersonId>, giver: PersonId) -> Bool {
  chosen.has(giver) or after.slip_state(giver) == :outdated
}

fn has_cover(after: Exchange, crowd: [PersonId], chosen: Set<PersonId>) -> Bool {
  crowd.count(giver => gets_new_slip(after, chosen, giver)) >= min(crowd_size, crowd.size)
}

fn add_cover(after: Exchange, crowd: [PersonId], edit chosen: Set<PersonId>, edit rng: random.Rng) {
  claim has_cover(after, crowd, chosen)
  claim every giver in old chosen { chosen.has(giver) }
  claim every giver in chosen { (old chosen).has(giver) or crowd.has(giver) }

  while not has_cover(after, crowd, chosen) {
    spare = crowd.filter(giver => not gets_new_slip(after, chosen, giver))
    chosen.add(spare[rng.below(spare.size)])
  }
}

proof fn more_decoys_keep_cover(
  after: Exchange,
  crowd: [PersonId],
  few: Set<PersonId>,
  more: Set<PersonId>,
) {
  require every giver in few { more.has(giver) }
  claim crowd.count(giver => gets_new_slip(after, few, giver))
    <= crowd.count(giver => gets_new_slip(after, more, giver))
}
