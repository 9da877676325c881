// The decoys for a mend, whose slips are withdrawn. They hide who had a dropout, and who now has
// the dropout's recipient or a latecomer. decoys.stet explains the words.
part of exchange

// Those who had a good slip, and may give to this person now.
spec fn new_giver_suspects(before: Exchange, person: PersonId) -> [PersonId] {
  before.plan.family.people.keys()
    .filter(giver => before.holds_right_slip(giver) and may_draw(before.plan, giver, person))
}

// This person's giver isn't set by hand, and had them neither in the old draw nor on a slip.
spec fn has_new_giver(before: Exchange, gifts: Gifts, person: PersonId) -> Bool {
  any giver, recipient in gifts {
    recipient == person
      and not before.plan.by_hand.has(giver)
      and before.gifts.get(giver) != person
      and before.name_held(giver) != person
  }
}

// That goes for a stand-in or a latecomer, whom no pairing, old gift or slip names.
pub proof fn newcomer_has_new_giver(before: Exchange, gifts: Gifts, person: PersonId) {
  require is_finished_draw(before.plan, gifts) and before.plan.family.takes_part(person)
  require every giver: PersonId {
    before.plan.by_hand.get(giver) != person
      and before.gifts.get(giver) != person
      and before.name_held(giver) != person
  }

  claim has_new_giver(before, gifts, person)

  promises.nobody_is_left_out(before.plan, gifts, person)
}

spec fn has_left(before: Exchange, person: PersonId) -> Bool {
  before.gifts.has(person) and not before.plan.family.takes_part(person)
}

// Those who stay, had a good slip, and could have drawn this person last time.
spec fn old_giver_suspects(before: Exchange, person: PersonId) -> [PersonId] {
  before.plan.family.people.keys().filter(giver => {
    before.holds_right_slip(giver)
      and before.plan.family.takes_part(giver)
      and allows(before.drawn_from, giver, person)
  })
}

// Nobody is a decoy unless they may give to someone with a new giver, or can no longer give to
// someone that they might have drawn.
spec fn may_be_decoy(before: Exchange, gifts: Gifts, giver: PersonId) -> Bool {
  has_lost_an_option(before, giver) or any person: PersonId {
    has_new_giver(before, gifts, person) and may_draw(before.plan, giver, person)
  }
}

spec fn has_lost_an_option(before: Exchange, giver: PersonId) -> Bool {
  any person: PersonId {
    allows(before.drawn_from, giver, person) and not may_draw(before.plan, giver, person)
  }
}

spec fn is_mend_of(before: Exchange, after: Exchange) -> Bool {
  identical(after.plan, before.plan)
    and is_finished_draw(before.plan, after.gifts)
    and are_options_of(before.plan, after.drawn_from)
}

// A slip that has come right again is still replaced, or its holder would stand out from the
// decoys.
fn Exchange.keep_listed(edit self, before: Exchange) {
  proved require identical(@slips, before.slips)
  claim identical(self, Exchange { ..old self, slips: @slips })
  claim every giver: PersonId { keeps_track_of_slip(before, self, giver) }
  claim every giver, _ in before.gifts {
    if before.slip_state(giver) == :outdated { @slip_state(giver) == :outdated }
  }

  claim every giver: PersonId {
    if before.holds_right_slip(giver) { @slips.get(giver) == before.slips.get(giver) }
  }

  righted = before.gifts.keys()
    .filter(giver => before.slip_state(giver) == :outdated and @has_good_slip(giver))
  for done, giver in righted {
    invariant identical(self, Exchange { ..old self, slips: @slips })
    invariant every id: PersonId {
      if righted[..done].has(id) {
        @slips.get(id) == :withdrawn
      } else {
        @slips.get(id) == before.slips.get(id)
      }
    }

    @slips[giver] = :withdrawn
  }
}

fn Exchange.withdraw_decoys(edit self, before: Exchange, seed: u64) {
  proved require is_mend_of(before, self)
  claim identical(self, Exchange { ..old self, slips: @slips })
  claim every giver: PersonId {
    @slips.get(giver) == (old @slips).get(giver)
      or (before.holds_right_slip(giver) and @slips.get(giver) == :withdrawn)
  }

  claim every person: PersonId {
    if has_new_giver(before, @gifts, person) {
      hides_among(self, new_giver_suspects(before, person))
    }
  }

  claim every person: PersonId {
    if has_left(before, person) { hides_among(self, old_giver_suspects(before, person)) }
  }

  claim every giver: PersonId {
    @slips.get(giver) == (old @slips).get(giver) or may_be_decoy(before, @gifts, giver)
  }

  chosen = choose_decoys(before, self, seed)
  for giver in chosen { @slips[giver] = :withdrawn }
  prove every giver: PersonId {
    (@slip_state(giver) == :outdated) == will_be_listed(old self, chosen, giver)
  }
}

fn choose_decoys(before: Exchange, after: Exchange, seed: u64) -> Set<PersonId> {
  proved require is_mend_of(before, after)
  claim every giver in result { before.holds_right_slip(giver) }
  claim every giver in result { may_be_decoy(before, after.gifts, giver) }
  claim every person: PersonId {
    if has_new_giver(before, after.gifts, person) {
      lists_enough(after, new_giver_suspects(before, person), result)
    }
  }

  claim every person: PersonId {
    if has_left(before, person) {
      lists_enough(after, old_giver_suspects(before, person), result)
    }
  }

  var chosen = Set<PersonId>(), rng = random.stream(seed, 1)
  groups = suspects_for_mend(before, after)
  for done, group in groups {
    spec fewer = chosen
    add_decoys(after, group, edit chosen, edit rng)
    prove every earlier in groups[..done] { lists_enough(after, earlier, chosen) } by {
      more_decoys_are_enough(after, earlier, fewer, chosen)
    }
  }

  chosen
}

// Each group that has to have three listed, in the order that its decoys are chosen.
fn suspects_for_mend(before: Exchange, after: Exchange) -> List<Suspects> {
  proved require is_mend_of(before, after)
  claim every group in result {
    every giver in group { before.holds_right_slip(giver) }
  }

  claim every person: PersonId {
    if has_new_giver(before, after.gifts, person) {
      any group in result { group == new_giver_suspects(before, person) }
    }
  }

  claim every person: PersonId {
    if has_left(before, person) {
      any group in result { group == old_giver_suspects(before, person) }
    }
  }

  claim every group in result {
    every giver in group { may_be_decoy(before, after.gifts, giver) }
  }

  expected = before.expected_gifts()
  new_gifts = after.gifts.filter((giver, recipient) => {
    not before.plan.by_hand.has(giver)
      and before.gifts.get(giver) != recipient
      and expected.get(giver) != recipient
  })

  prove every _, recipient in new_gifts { has_new_giver(before, after.gifts, recipient) }

  leavers = before.gifts.keys().filter(person => not before.plan.family.takes_part(person))
  likeliest =
    new_gifts.map((giver, recipient) => likeliest_suspects(before, after, giver, recipient))
  new_givers = new_gifts.map((_, recipient) => find_new_giver_suspects(before, after, recipient))
  old_givers = leavers.map(person => find_old_giver_suspects(before, person))

  prove every group in likeliest {
    every giver in group { may_be_decoy(before, after.gifts, giver) }
  }

  prove every group in new_givers {
    every giver in group { may_be_decoy(before, after.gifts, giver) }
  }

  prove every group in old_givers {
    every giver in group { has_lost_an_option(before, giver) }
  }

  // Those who are most like a real giver go first, since they're the hardest to rule out.
  suspects_listed_before(before, after, new_gifts)
    + likeliest
    + new_givers
    + old_givers
    + late_pairing_suspects(before)
}

// A giver who has been listed before is listed with the same people, as when a dropout comes back.
// Otherwise they'd be the one name on both lists.
fn suspects_listed_before(before: Exchange, after: Exchange, new_gifts: Gifts) -> List<Suspects> {
  proved require is_mend_of(before, after)
  claim every group in result {
    every giver in group { before.holds_right_slip(giver) }
  }

  claim every group in result {
    every giver in group {
      any _, recipient in new_gifts { may_draw(before.plan, giver, recipient) }
    }
  }

  var found = List<Suspects>()
  for giver, recipient in new_gifts {
    for list in before.earlier_lists {
      if list.has(giver) {
        found.push(
          find_new_giver_suspects(before, after, recipient).filter(other => list.has(other))
        )
      }
    }
  }

  found
}

// Those who could have had this giver's old recipient and been given the new one, for all that the
// organizer knows.
fn likeliest_suspects(
  before: Exchange,
  after: Exchange,
  giver: PersonId,
  recipient: PersonId,
) -> Suspects {
  proved require is_mend_of(before, after)
  claim every other in result { before.holds_right_slip(other) }
  claim every other in result { may_draw(before.plan, other, recipient) }

  has_lost = may_have_had_dropout(before, after, giver)
  suspects = find_new_giver_suspects(before, after, recipient)
    .filter(other => may_have_had_dropout(before, after, other) == has_lost)
  former = before.gifts.get(giver) else return suspects
  suspects.filter(other => allows(before.drawn_from, other, former))
}

// A new pairing by hand costs its slips even if it's the one that was drawn.
fn late_pairing_suspects(before: Exchange) -> List<Suspects> {
  claim every group in result {
    every giver in group { before.holds_right_slip(giver) }
  }

  claim every group in result {
    every giver in group { has_lost_an_option(before, giver) }
  }

  var found = List<Suspects>()
  for giver, recipient in before.plan.by_hand {
    was_unknown =
      before.drawn_from.get(giver) is some(choices) and choices.any(id => id != choices[0])
    if not was_unknown { continue }
    if before.has_good_slip(giver) { found.push([giver]) }
    found.push(find_old_giver_suspects(before, recipient).filter(other => other != giver))
  }

  found
}

fn find_new_giver_suspects(before: Exchange, after: Exchange, person: PersonId) -> Suspects {
  proved require is_mend_of(before, after)
  claim result == new_giver_suspects(before, person)

  before.plan.family.people.keys()
    .filter(giver => before.has_good_slip(giver) and allows(after.drawn_from, giver, person))
}

fn find_old_giver_suspects(before: Exchange, person: PersonId) -> Suspects {
  claim result == old_giver_suspects(before, person)

  family = before.plan.family
  family.people.keys().filter(
    giver => before.has_good_slip(giver)
      and family.takes_part(giver)
      and allows(before.drawn_from, giver, person)
  )
}

fn may_have_had_dropout(before: Exchange, after: Exchange, giver: PersonId) -> Bool {
  before.drawn_from.get(giver) is some(choices) and choices.any(id => not after.gifts.has(id))
}
