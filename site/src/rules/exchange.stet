// One year's exchange: its plan, its secret draw, and the slips that have gone out.
import json { Json }
import random
import xxh
import ./chance
import ./closest { changes, is_closest }
import ./draws {
  CircleId, Gifts, Membership, Options, PersonId, allows, check_complete, is_closed, is_complete,
  shortage_rules_out,
}
import ./family {
  HouseholdId, Person, changes_only, differs_only_in_reserved_names, keeps_pairs_and_circles,
  names_keep_their_meaning,
}
import ./plan { Plan, Year, has_dropped_out, has_stand_in }
import ./promises {
  are_options_of, can_finish, is_finished_draw, may_draw, may_give, options_say_it_all,
}
import ./sealed { Sealed }
import ./search { Outcome, is_right }
import ./wishes { WishBook, Wishes }

part decoys
part recalls
part proofs/other_circles
part proofs/recalls

// A draw needs mending once the plan has changed so that it might not fit. To say whether it really
// does would tell the organizer whether she had just named a drawn pairing.
pub type Stage = planning | finished | needs_mending

pub type SlipState = waiting | handed_out | outdated

// The slip that someone was last given. It's `perhaps_naming` if it went to the printer, and nobody
// has said whether it came out. One that's `recalled` has to be replaced because wishes have
// changed, but a mend still goes by the name on it.
type HeldSlip = naming(PersonId) | perhaps_naming(PersonId) | recalled(PersonId) | withdrawn

// A giver, and then their recipient.
type Gift = (PersonId, PersonId)

pub type Exchange {
  pub plan: Plan,
  pub note: Text = "",
  gifts: Gifts = Map(),
  slips: Map<PersonId, HeldSlip> = Map(),
  // What the plan allowed at the last draw or mend, which is no secret.
  drawn_from: Options = Map(),
  // Those whom each mend of this draw, or change of wishes, has asked to take a new slip. That
  // includes any who may have been asked before an Undo, or would have been if they'd had a slip.
  earlier_lists: List<List<PersonId>> = [],
  // For each gift whose wishes have changed, those who were picked for new slips, from the first
  // time on. Undo keeps this, since it can't make the organizer forget a list.
  picked_for: Map<Gift, List<PersonId>> = Map(),
  // These are kept out of the plan, so they have no say in the draw.
  wishes: WishBook = Map(),
}
  // allow(slow-guard): a family is small, and `stage` makes the same test after every change.
  claim @drawn_from.is_empty() or is_complete(@drawn_from, @gifts)

pub Exchange is Json {
  is_saved = true
  removed = ["once_paired"]
}

pub fn Exchange.new(take plan: Plan) -> Exchange { Exchange { plan } }

// Reads a saved exchange. The first version of the page didn't save `drawn_from`.
pub fn Exchange.read(text: Str) -> Exchange? {
  var exchange = try json.try_decode<Exchange>(text)
  if exchange.drawn_from.is_empty() {
    options = exchange.plan.options()
    if check_complete(options, exchange.gifts) { exchange.drawn_from = options }
  }

  exchange
}

pub fn Exchange.stage(self) -> Stage {
  claim (result == :planning) == @gifts.is_empty()
  claim (result == :finished) == (not @gifts.is_empty() and @stands())

  if @gifts.is_empty() { return :planning }

  // The first version left this draw on hold, with no record of what might have been drawn.
  if @drawn_from.is_empty() { return :needs_mending }
  options = @plan.options()
  all_remain = @drawn_from.all((giver, allowed) => allowed.all(id => allows(options, giver, id)))
  if all_remain and check_complete(options, @gifts) { :finished } else { :needs_mending }
}

// The draw keeps every rule, and so would any other gift that might have been drawn.
spec fn Exchange.stands(self) -> Bool {
  is_finished_draw(@plan, @gifts) and is_as_open(@plan, @drawn_from)
}

// Nobody has joined, and no gift has been ruled out.
spec fn is_as_open(plan: Plan, earlier: Options) -> Bool {
  (every id, person in plan.family.people {
    if person.is_taking_part { earlier.has(id) }
  })
    and every giver, allowed in earlier {
      every recipient in allowed { may_draw(plan, giver, recipient) }
    }
}

// However the plan has been changed, the stage is the same whichever names were drawn.
pub proof fn stage_gives_nothing_away(one: Exchange, other: Exchange) {
  require identical(one.plan, other.plan)
  require identical(one.drawn_from, other.drawn_from)
  require one.gifts.is_empty() == other.gifts.is_empty()
  claim one.stage() == other.stage()

  if not one.gifts.is_empty() {
    stands_by_the_plan_alone(one)
    stands_by_the_plan_alone(other)
  }
}

proof fn stands_by_the_plan_alone(exchange: Exchange) {
  require not exchange.gifts.is_empty()
  claim exchange.stands()
    == (not exchange.drawn_from.is_empty() and is_as_open(exchange.plan, exchange.drawn_from))
}

// The page gets the drawn names only from here, so it can't show or print a draw that's broken.
pub fn Exchange.finished_draw(self) -> Sealed? {
  claim (result is not none) == (@stage() == :finished)
  claim if result is some(draw) {
    draw.holds(@gifts, @wishes) and is_finished_draw(@plan, @gifts)
  }

  if @stage() == :finished { Sealed(@gifts, @wishes) } else { none }
}

pub fn Exchange.draw(edit self, seed: u64) {
  claim has_settled(old self, Exchange { ..self, plan: old @plan })
    and keeps_slips_current(old self, self)
  claim identical(@plan, Plan { ..old @plan, family: @plan.family })
  claim if can_finish(old @plan) {
    @stands()
      and differs_only_in_reserved_names(old @plan.family, @plan.family)
      and @plan.family.reserved_names.is_empty()
  } else {
    identical(self, old self)
  }

  claim if can_finish(old @plan) {
    every giver: PersonId {
      @slip_state(giver) == if (old @slips).has(giver) { :outdated } else { :waiting }
    }
  }

  options = @plan.options()
  outcome = chance.random_draw(options, seed, circles: @plan.family.membership)
  if not @adopt(options, outcome) { return }

  // Even a slip that happens to be right again is replaced, or the old draw would give it away.
  for _, edit slip in @slips { slip = :withdrawn }
  @earlier_lists.clear()
  @picked_for.clear()
  @plan.family.release_names()
}

pub fn Exchange.wishes_of(self, person: PersonId) -> Text { @wishes.get(person) else "" }

// Whichever slips are printed or opened, each has its own recipient's wishes, and nobody else's.
pub proof fn slip_has_own_wishes(exchange: Exchange, batch: [PersonId], giver: PersonId) {
  require exchange.plan.family.takes_part(giver)
  claim if exchange.finished_draw() is some(draw) {
    draw.open_one(giver) is some(secret)
      and exchange.gifts.get(giver) == secret.recipient
      and secret.wishes == exchange.wishes_of(secret.recipient)
      and draw.slips_for(batch).open_one(giver)
        == if batch.has(giver) { some(secret) } else { none }
  }
}

pub fn Exchange.set_wishes(edit self, person: PersonId, wishes: Wishes) {
  spec before = old self
  spec is_change = wishes != before.wishes_of(person)
  claim every id: PersonId {
    if id == person { @wishes_of(id) == wishes } else { @wishes_of(id) == before.wishes_of(id) }
  }

  claim is_change or identical(self, before)

  // The draw stands or is on hold as it was, and the next mend goes by the same names.
  claim identical(self, Exchange {
    ..before,
    wishes: @wishes,
    slips: @slips,
    earlier_lists: @earlier_lists,
    picked_for: @picked_for,
  })

  claim @stage() == before.stage()
  claim every giver: PersonId { @expected_by(giver) == before.expected_by(giver) }

  // No slip passes for a good one with old wishes on it.
  claim keeps_slips_current(before, self)
  claim every giver, recipient in @gifts {
    if is_change and recipient == person {
      @slip_state(giver) == if before.slips.has(giver) { :outdated } else { :waiting }
    }
  }

  claim if is_change { hides_giver(before, self, person) }

  if wishes == @wishes_of(person) { return }
  if wishes.is_empty() { @wishes.swap_remove(person) } else { @wishes[person] = wishes }
  @recall_slips(person)
}

pub fn Exchange.update_person(edit self, id: PersonId, updated: Person) {
  claim identical(self, Exchange { ..old self, plan: @plan })
  claim changes_only(old @plan.family, @plan.family, id)
  claim keeps_pairs_and_circles(old @plan.family, @plan.family)
  claim if @has_slips_out() { names_keep_their_meaning(old @plan.family, @plan.family) }
  claim @has_slips_out() or identical(@plan.family.reserved_names, old @plan.family.reserved_names)

  if @has_slips_out() and @plan.family.is_new_name(id, updated.name) {
    @plan.family.reserve_name(id)
  }

  @plan.update_person(id, updated)
}

pub fn Exchange.remove_person(edit self, id: PersonId) {
  claim identical(self, Exchange { ..old self, plan: @plan, wishes: @wishes })
  claim not @plan.family.people.has(id) and not @wishes.has(id)
  claim every other: PersonId { other == id or @wishes_of(other) == old @wishes_of(other) }
  claim if @has_slips_out() { names_keep_their_meaning(old @plan.family, @plan.family) }

  if @has_slips_out() { @plan.family.reserve_name(id) }
  @plan.remove_person(id)
  @wishes.swap_remove(id)
}

// The stand-in is a new person, so nothing that was drawn, printed or recorded is taken for theirs.
// Returns their id.
pub fn Exchange.bring_in_stand_in(
  edit self,
  leaver: PersonId,
  name: Str,
  household: HouseholdId,
) -> ignorable PersonId {
  require @plan.family.people.has(leaver)
  claim identical(self, Exchange { ..old self, plan: @plan, earlier_lists: @earlier_lists })
  claim if fails { identical(self, old self) }
  claim if succeeds { has_stand_in(old @plan, @plan, leaver, household) }
  claim names_keep_their_meaning(old @plan.family, @plan.family)
  claim if succeeds {
    @plan.family.people.has(result) and not (old @plan.family.people).has(result)
  }

  // A draw that was made without the stand-in never passes for one that has a gift for them.
  claim if succeeds and old @stage() == :finished { @stage() == :needs_mending }

  // She may have mended this as a dropout first, and undone that. So its list counts as seen, or
  // the stand-in's giver would be the one name on both.
  var as_dropout = copy self
  as_dropout.drop_out_and_mend([leaver])

  stand_in = @plan.family.add_person(name, household, circle: @plan.family.circle_of(leaver))
  @plan.drop_out([leaver])
  @earlier_lists = as_dropout.earlier_lists

  // The stand-in takes part, and a draw that stood has no gift from them.
  prove @plan.family.takes_part(stand_in)
  prove if old @stage() == :finished { not @gifts.has(stand_in) }
  stand_in
}

// Takes these people out and mends the draw. Returns how many others were disturbed.
pub fn Exchange.drop_out_and_mend(edit self, dropouts: [PersonId]) -> ignorable Int {
  claim identical(@wishes, old @wishes) and keeps_slips_current(old self, self)
  claim names_keep_their_meaning(old @plan.family, @plan.family)

  // Once everyone has their slip, a dropout changes no name and costs no slip in another circle.
  spec relatives = old @plan.family
  claim every giver: PersonId {
    if (old self).is_handed_out()
        and relatives.takes_part(giver)
        and dropouts.all(id => relatives.circle_of(id) != relatives.circle_of(giver)) {
      @gifts.get(giver) == (old @gifts).get(giver) and @slip_state(giver) == :handed_out
    }
  }

  @plan.drop_out(dropouts)
  prove every circle: CircleId? {
    if (old self).is_handed_out() and dropouts.all(id => relatives.circle_of(id) != circle) {
      is_quiet(self, circle)
    }
  } by {
    other_circles_stay_quiet(old self, self, dropouts, circle)
  }

  @mend()
}

spec fn Exchange.is_handed_out(self) -> Bool {
  @stands() and every giver: PersonId {
    if @plan.family.takes_part(giver) { @slip_state(giver) == :handed_out }
  }
}

// Returns how many people have had their recipient changed.
pub fn Exchange.mend(edit self) -> ignorable Int {
  claim has_settled(old self, self) and keeps_slips_current(old self, self)

  // No draw that keeps the rules would have disturbed fewer.
  claim result == if can_finish(@plan) { (old self).disturbed_by(@gifts) } else { 0 }
  claim every other: Gifts {
    if is_finished_draw(@plan, other) { result <= (old self).disturbed_by(other) }
  }

  // No slip is forgotten, so whoever holds a name that's now wrong is asked to take a new one.
  claim every giver: PersonId { keeps_track_of_slip(old self, self, giver) }

  // Whatever the change was, the new slips don't single out anyone's new giver, or the one who had
  // somebody that has left.
  claim every person: PersonId {
    if can_finish(@plan) and has_new_giver(old self, @gifts, person) {
      hides_among(self, suspects(old self, person))
    }
  }

  claim every person: PersonId {
    if can_finish(@plan) and has_left(old self, person) {
      hides_among(self, former_suspects(old self, person))
    }
  }

  // Nobody leaves the list of new slips, since only a real giver could, and never a decoy.
  claim every giver, _ in old @gifts {
    if old @slip_state(giver) == :outdated { @slip_state(giver) == :outdated }
  }

  // A circle in which nothing has happened keeps its names and its slips.
  claim every giver: PersonId {
    if @plan.family.takes_part(giver) and is_quiet(old self, @plan.family.circle_of(giver)) {
      @gifts.get(giver) == (old @gifts).get(giver) and @slips.get(giver) == (old @slips).get(giver)
    }
  }

  options = @plan.options()
  expected = @expected_gifts()
  seed = mend_seed(@gifts, options)
  before = copy self
  if not @adopt(options, @least_upheaval(options, expected, seed)) { return 0 }
  prove every giver: PersonId {
    if @plan.family.takes_part(giver) and is_quiet(before, @plan.family.circle_of(giver)) {
      @gifts.get(giver) == before.gifts.get(giver)
    }
  } by {
    quiet_circle_keeps_its_gifts(before, options, expected, @gifts, giver)
  }

  prove every giver: PersonId {
    if @plan.family.takes_part(giver) and is_quiet(before, @plan.family.circle_of(giver)) {
      not may_be_decoy(before, @gifts, giver)
    }
  } by {
    quiet_circle_has_no_decoys(before, @gifts, giver)
  }

  @keep_listed(before)
  @withdraw_decoys(before, seed)
  @remember_list(before)
  count_changes(expected, @gifts)
}

// Changes the fewest of the names that people expect. If it can, it also lets an earlier mend stand
// whose slips haven't gone out yet, and so doesn't draw in others for nothing.
fn Exchange.least_upheaval(self, options: Options, expected: Gifts, seed: u64) -> Outcome {
  proved require is_closed(options)
  claim is_right(options, result)
  claim if result is :complete(gifts) { is_closest(options, expected, gifts) }

  best = chance.mended_draw(options, expected, seed)
  :complete(fewest) = best else return best
  if chance.mended_draw(options, @gifts, seed) is :complete(near)
      and count_changes(expected, near) <= count_changes(expected, fewest) {
    return :complete(near)
  }

  best
}

fn count_changes(expected: Gifts, gifts: Gifts) -> Int {
  claim result == changes(expected, gifts)

  gifts.count((giver, recipient) => expected.get(giver) is some(name) and name != recipient)
}

// A mend that's undone and made again has to come out the same, or the real giver would be the name
// on both lists. So its chance comes from the secret draw, and from the change that it's for.
fn mend_seed(gifts: Gifts, options: Options) -> u64 {
  var hash = xxh.Xxh64()
  for giver, recipient in gifts { hash.add("{giver}>{recipient} ") }
  for giver, allowed in options {
    for recipient in allowed { hash.add("{giver}?{recipient} ") }
  }

  hash.digest()
}

spec fn keeps_track_of_slip(before: Exchange, after: Exchange, giver: PersonId) -> Bool {
  after.slips.get(giver) == before.slips.get(giver)
    or (before.slips.has(giver)
      and before.gifts.has(giver)
      and after.slips.get(giver) == :withdrawn)
}

// A slip that counts now, or would if its holder came back, is one that counted before, and its
// recipient's wishes are as they were. So only opening or printing a slip ever makes it count.
spec fn keeps_slips_current(before: Exchange, after: Exchange) -> Bool {
  every giver: PersonId {
    if after.slips.get(giver) is some(:naming(name) | :perhaps_naming(name)) {
      after.slips.get(giver) == before.slips.get(giver)
        and after.wishes_of(name) == before.wishes_of(name)
    }
  }
}

// If the plan allows any draw, there's now a finished one. Otherwise nothing has changed.
spec fn has_settled(before: Exchange, after: Exchange) -> Bool {
  identical(after.plan, before.plan)
    and after.note == before.note
    and identical(after.wishes, before.wishes)
    and if can_finish(before.plan) {
      after.stands() and are_options_of(after.plan, after.drawn_from)
    } else {
      identical(after, before)
    }
}

fn Exchange.adopt(edit self, options: Options, outcome: Outcome) -> Bool {
  proved require are_options_of(@plan, options) and is_right(options, outcome)
  claim has_settled(old self, self)
  claim if result { is_finished_draw(@plan, @gifts) }
  claim result == can_finish(@plan)

  match outcome {
    :complete(gifts) => {
      @gifts = gifts
      @drawn_from = options
      true
    }
    :impossible(group) => {
      prove every gifts: Gifts { not is_finished_draw(@plan, gifts) } by {
        shortage_rules_out(options, group, gifts)
      }

      false
    }
  }
}

// People go by the slip that they hold, even if an earlier mend has changed their recipient since.
spec fn Exchange.expected_by(self, giver: PersonId) -> PersonId? {
  if @name_held(giver) is some(name) { name } else { @gifts.get(giver) }
}

spec fn Exchange.disturbed_by(self, gifts: Gifts) -> Int {
  gifts.keys().count(giver => @expected_by(giver) is some(name) and gifts.get(giver) != name)
}

fn Exchange.expected_gifts(self) -> Gifts {
  claim every giver: PersonId { result.get(giver) == @expected_by(giver) }
  claim every gifts: Gifts { changes(result, gifts) == @disturbed_by(gifts) }

  var expected = copy @gifts
  for giver, slip in @slips {
    if slip is :naming(name) | :perhaps_naming(name) | :recalled(name) { expected[giver] = name }
  }

  expected
}

// The name on the slip that the giver has or may have, unless that slip has been withdrawn.
spec fn Exchange.name_held(self, giver: PersonId) -> PersonId? {
  match @slips.get(giver) {
    some(:naming(name) | :perhaps_naming(name) | :recalled(name)) => name
    some(:withdrawn) | none => none
  }
}

spec fn Exchange.holds_right_slip(self, giver: PersonId) -> Bool {
  @slips.get(giver) is some(:naming(name) | :perhaps_naming(name)) and @gifts.get(giver) == name
}

pub fn Exchange.slip_state(self, giver: PersonId) -> SlipState {
  claim (result == :outdated) == (@slips.has(giver) and not @holds_right_slip(giver))
  claim (result == :handed_out)
    == (@gifts.get(giver) is some(recipient) and @slips.get(giver) == :naming(recipient))

  match @slips.get(giver) {
    none => :waiting
    some(:naming(recipient)) if @gifts.get(giver) == recipient => :handed_out
    some(:perhaps_naming(recipient)) if @gifts.get(giver) == recipient => :waiting
    some(_) => :outdated
  }
}

// A slip counts even if it's out of date, its holder has left, or it may not have printed.
pub fn Exchange.has_slips_out(self) -> Bool { not @slips.is_empty() }

pub fn Exchange.givers_whose_slip_is(self, state: SlipState) -> List<PersonId> {
  claim every giver: PersonId {
    result.has(giver) == (@plan.family.takes_part(giver) and @slip_state(giver) == state)
  }

  @plan.family.in_order(@plan.family.participants().filter(giver => @slip_state(giver) == state))
}

spec fn changes_only_slip(before: Exchange, after: Exchange, giver: PersonId) -> Bool {
  identical(after, Exchange { ..before, slips: after.slips }) and every other: PersonId {
    other == giver or after.slips.get(other) == before.slips.get(other)
  }
}

pub fn Exchange.hand_out(edit self, giver: PersonId) {
  claim changes_only_slip(old self, self, giver)
  claim if @gifts.has(giver) { @slip_state(giver) == :handed_out }

  if @gifts.get(giver) is some(recipient) { @slips[giver] = :naming(recipient) }
}

// The giver goes on needing a slip, and a later mend allows for their having this one.
pub fn Exchange.send_to_printer(edit self, giver: PersonId) {
  claim changes_only_slip(old self, self, giver)
  claim @slip_state(giver) == old @slip_state(giver)

  // Whether or not it comes out, no other name is counted on any more.
  claim if @gifts.has(giver) { @holds_right_slip(giver) or @slips.get(giver) == :withdrawn }

  recipient = @gifts.get(giver) else return
  match @slip_state(giver) {
    :waiting => @slips[giver] = :perhaps_naming(recipient)
    :outdated => @slips[giver] = :withdrawn
    :handed_out => {}
  }
}

// The year whose recorded gifts Start next year would replace. It doesn't compare them with the
// draw, which is still secret.
pub fn Exchange.year_to_be_replaced(self) -> Int? {
  if @plan.is_on_record(@plan.year) { @plan.year } else { none }
}

// Files the draw under its year, so that the next one won't repeat it. It needn't fit the plan,
// since the family may have changed after the gifts were given.
pub fn Exchange.start_next_year(edit self) {
  spec before = old self
  spec moves_on = not before.gifts.is_empty() and before.plan.year < 9999
  claim if moves_on { is_year_after(before, self) } else { identical(self, before) }

  // No recorded gift is lost, except in the year that the page warns of.
  claim every year: Int {
    every giver: PersonId {
      if before.plan.past_recipient(year, giver) is some(recipient) {
        @plan.past_recipient(year, giver) == recipient or before.year_to_be_replaced() == year
      }
    }
  }

  // Nobody can be given this year's recipient again for as long as the page looks back that far.
  claim every later: Plan {
    if moves_on
        and identical(later.past, @plan.past)
        and identical(later.family, @plan.family)
        and 1 <= later.year - before.plan.year <= later.years_back {
      every giver, recipient in before.gifts { not may_give(later, giver, recipient) }
    }
  }

  if @gifts.is_empty() { return }
  next_year = Year.of(@plan.year + 1) else return
  people = @plan.family.people
  @plan.past[@plan.year] =
    @gifts.filter((giver, recipient) => people.has(giver) and people.has(recipient))
  self = Exchange(Plan { ..@plan, year: next_year, by_hand: Gifts() })
  @plan.family.release_names()
}

spec fn is_year_after(before: Exchange, after: Exchange) -> Bool {
  people = before.plan.family.people
  filed = after.plan.past.get(before.plan.year) else return false
  after.plan.year == before.plan.year + 1
    and after.plan.years_back == before.plan.years_back
    and differs_only_in_reserved_names(before.plan.family, after.plan.family)
    and after.plan.family.reserved_names.is_empty()
    and after.plan.by_hand.is_empty()
    and after.gifts.is_empty()
    and after.slips.is_empty()
    and after.wishes.is_empty()
    and (every giver, recipient in before.gifts {
      filed.has(giver) == (people.has(giver) and people.has(recipient))
    })
    and (every giver, recipient in filed { before.gifts.get(giver) == recipient })
    and every year: Int {
      year == before.plan.year or identical(after.plan.past.get(year), before.plan.past.get(year))
    }
}
