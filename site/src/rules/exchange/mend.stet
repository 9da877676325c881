// Making the draw fit a plan that has changed, while giving as few people as possible a new name.
part of exchange

// Returns how many people have had their recipient changed.
pub fn Exchange.mend(edit self) -> ignorable Int {
  claim has_settled(old self, self) and keeps_slips_current(old self, self)
  claim identical(@plan, old @plan)

  // No draw that keeps the rules would have disturbed fewer.
  claim result == if can_finish(@plan) { (old self).disturbed_by(@gifts) } else { 0 }
  claim every other: Gifts {
    if is_finished_draw(@plan, other) { result <= (old self).disturbed_by(other) }
  }

  // No slip is forgotten, so whoever holds a name that's now wrong is asked to take a new one.
  claim every giver: PersonId { keeps_track_of_slip(old self, self, giver) }

  // Whatever the change was, the new slips don't single out anyone's new giver, or the one who had
  // somebody that has left.
  claim every person: PersonId {
    if can_finish(@plan) and has_new_giver(old self, @gifts, person) {
      hides_among(self, new_giver_suspects(old self, person))
    }
  }

  claim every person: PersonId {
    if can_finish(@plan) and has_left(old self, person) {
      hides_among(self, old_giver_suspects(old self, person))
    }
  }

  // Nobody leaves the list of new slips, since only a real giver could, and never a decoy.
  claim every giver, _ in old @gifts {
    if old @slip_state(giver) == :outdated { @slip_state(giver) == :outdated }
  }

  // A circle in which nothing has happened keeps its names and its slips.
  claim every giver: PersonId {
    if @plan.family.takes_part(giver) and is_quiet(old self, @plan.family.circle_of(giver)) {
      @gifts.get(giver) == (old @gifts).get(giver) and @slips.get(giver) == (old @slips).get(giver)
    }
  }

  options = @plan.options()
  expected = @expected_gifts()
  seed = repeatable_seed(@gifts, options)
  before = copy self
  if not @adopt(options, @least_upheaval(options, expected, seed)) { return 0 }
  prove every giver: PersonId {
    if @plan.family.takes_part(giver) and is_quiet(before, @plan.family.circle_of(giver)) {
      @gifts.get(giver) == before.gifts.get(giver)
    }
  } by {
    quiet_circle_keeps_its_gifts(before, options, expected, @gifts, giver)
  }

  prove every giver: PersonId {
    if @plan.family.takes_part(giver) and is_quiet(before, @plan.family.circle_of(giver)) {
      not may_be_decoy(before, @gifts, giver)
    }
  } by {
    quiet_circle_has_no_decoys(before, @gifts, giver)
  }

  @keep_listed(before)
  @withdraw_decoys(before, seed)
  @remember_list_for_mend(before)
  count_changes(expected, @gifts)
}

// Takes these people out and mends the draw. Returns how many others were disturbed.
pub fn Exchange.drop_out_and_mend(edit self, dropouts: [PersonId]) -> ignorable Int {
  claim identical(@wishes, old @wishes) and keeps_slips_current(old self, self)
  claim names_keep_their_meaning(old @plan.family, @plan.family)

  // Once everyone has their slip, a dropout changes no name and costs no slip in another circle.
  spec relatives = old @plan.family
  claim every giver: PersonId {
    if (old self).is_handed_out()
        and relatives.takes_part(giver)
        and dropouts.all(id => relatives.circle_of(id) != relatives.circle_of(giver)) {
      @gifts.get(giver) == (old @gifts).get(giver) and @slip_state(giver) == :handed_out
    }
  }

  @plan.drop_out(dropouts)
  prove every circle: CircleId? {
    if (old self).is_handed_out() and dropouts.all(id => relatives.circle_of(id) != circle) {
      is_quiet(self, circle)
    }
  } by {
    other_circles_stay_quiet(old self, self, dropouts, circle)
  }

  @mend()
}

spec fn Exchange.is_handed_out(self) -> Bool {
  @stands() and every giver: PersonId {
    if @plan.family.takes_part(giver) { @slip_state(giver) == :handed_out }
  }
}

// People go by the slip that they hold, even if an earlier mend has changed their recipient since.
spec fn Exchange.expected_by(self, giver: PersonId) -> PersonId? {
  if @name_held(giver) is some(name) { name } else { @gifts.get(giver) }
}

spec fn Exchange.disturbed_by(self, gifts: Gifts) -> Int {
  gifts.keys().count(giver => @expected_by(giver) is some(name) and gifts.get(giver) != name)
}

fn Exchange.expected_gifts(self) -> Gifts {
  claim every giver: PersonId { result.get(giver) == @expected_by(giver) }
  claim every gifts: Gifts { changes(result, gifts) == @disturbed_by(gifts) }

  var expected = copy @gifts
  for giver, slip in @slips {
    if slip is :naming(name) | :perhaps_naming(name) | :recalled(name) { expected[giver] = name }
  }

  expected
}

// Changes the fewest of the names that people expect. If it can, it also lets an earlier mend stand
// whose slips haven't gone out yet, and so doesn't draw in others for nothing.
fn Exchange.least_upheaval(self, options: Options, expected: Gifts, seed: u64) -> Outcome {
  proved require is_closed(options)
  claim is_right(options, result)
  claim if result is :complete(gifts) { is_closest(options, expected, gifts) }

  best = chance.mended_draw(options, expected, seed)
  :complete(fewest) = best else return best
  if chance.mended_draw(options, @gifts, seed) is :complete(near)
      and count_changes(expected, near) <= count_changes(expected, fewest) {
    return :complete(near)
  }

  best
}

fn count_changes(expected: Gifts, gifts: Gifts) -> Int {
  claim result == changes(expected, gifts)

  gifts.count((giver, recipient) => expected.get(giver) is some(name) and name != recipient)
}

spec fn keeps_track_of_slip(before: Exchange, after: Exchange, giver: PersonId) -> Bool {
  after.slips.get(giver) == before.slips.get(giver)
    or (before.slips.has(giver)
      and before.gifts.has(giver)
      and after.slips.get(giver) == :withdrawn)
}
