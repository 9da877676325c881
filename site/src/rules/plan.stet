// All that the organizer decides before a draw, and what that leaves open to each giver.
import json { Json }
import ./draws { Gifts, Options, PersonId, Shortage, allows, is_in_one_circle, shortage_rules_out }
import ./family {
  Family, HouseholdId, Person, changes_only, forgets_pairs_of, gains_one, keeps_pairs_and_circles,
}
import ./promises {
  adds_pairing, are_options_of, can_finish, is_finished_draw, is_stuck, may_draw, may_give,
  options_say_it_all,
}
import ./search { search }

pub const max_years_back = 5

pub type Year = Int where 1900 <= it <= 9999, "Enter a year with four digits."
pub type YearsBack = Int where 0 <= it <= max_years_back

// Why one person can't give to another, even by hand.
pub type Objection =
  | same_person
  | same_household
  | kept_apart
  | different_circle
  | repeat(year: Int)

pub type YearOnRecord { year: Year }

pub fn YearOnRecord.advice(self) -> Text {
  "{@year} already has gifts on record, and an exchange for that year would replace them."
}

pub data Plan {
  year: Year,
  family: Family = Family(),
  years_back: YearsBack = 2,
  past: Map<Int, Gifts> = Map(),
  by_hand: Gifts = Map(),
}

Plan is Json

// The years whose gifts can't be repeated, starting with the latest.
pub fn Plan.recent_years(self) -> List<Int> {
  List.filled_by(@years_back, back => @year - 1 - back)
}

pub fn Plan.past_recipient(self, year: Int, giver: PersonId) -> PersonId? {
  gifts = try @past.get(year)
  gifts.get(giver)
}

// A year whose gifts have all been taken off again doesn't count.
pub fn Plan.is_on_record(self, year: Int) -> Bool {
  claim result == any giver: PersonId { @past_recipient(year, giver) is not none }

  @past.get(year) is some(gifts) and not gifts.is_empty()
}

// The present year may be on record already, as in an old backup, and can stay as it is.
pub fn Plan.set_year(edit self, year: Year) {
  claim fails == (year != old @year and old @is_on_record(year))
  claim identical(self, Plan { ..old self, year: if fails { old @year } else { year } })

  if year != @year and @is_on_record(year) { fail YearOnRecord { year } }
  @year = year
}

pub fn Plan.objection(self, giver: PersonId, recipient: PersonId) -> Objection? {
  claim if @family.takes_part(giver) and @family.takes_part(recipient) {
    (result is none) == may_give(self, giver, recipient)
  }

  if giver == recipient { return :same_person }
  if @family.live_together(giver, recipient) { return :same_household }
  if @family.are_apart(giver, recipient) { return :kept_apart }
  if @family.circle_of(giver) != @family.circle_of(recipient) { return :different_circle }
  for year in reverse @year - @years_back..@year {
    if @past_recipient(year, giver) == recipient { return :repeat(year) }
  }

  none
}

pub fn Plan.options(self) -> Options {
  claim are_options_of(self, result)

  everyone = @family.participants()
  Map.of(everyone, giver => (giver, @open_to(giver, everyone)))
}

fn Plan.open_to(self, giver: PersonId, everyone: [PersonId]) -> List<PersonId> {
  proved require @family.takes_part(giver)
  proved require every id: PersonId { everyone.has(id) == @family.takes_part(id) }
  claim every recipient: PersonId { result.has(recipient) == may_draw(self, giver, recipient) }

  everyone.filter(
    recipient => @objection(giver, recipient) is none and @agrees_with_hand(giver, recipient)
  )
}

fn Plan.agrees_with_hand(self, giver: PersonId, recipient: PersonId) -> Bool {
  @by_hand.all((other, theirs) => (other == giver) == (theirs == recipient))
}

// A group that makes a draw impossible, or none if a draw can be finished.
pub fn Plan.shortage(self) -> Shortage? {
  claim if result is some(group) { is_stuck(self, group) }
  claim if result is some(group) { is_in_one_circle(group, @family.membership) }
  claim (result is none) == can_finish(self)

  options = @options()
  match search(options) {
    :complete(gifts) => {
      proof options_say_it_all(self, options, gifts)
      none
    }
    :impossible(group) => {
      prove every gifts: Gifts { not is_finished_draw(self, gifts) } by {
        options_say_it_all(self, options, gifts)
        shortage_rules_out(options, group, gifts)
      }

      group
    }
  }
}

pub fn Plan.set_past_gift(edit self, year: Int, giver: PersonId, recipient: PersonId?) {
  claim identical(self, Plan { ..old self, past: @past })
  claim @past_recipient(year, giver) == recipient
  claim every other_year: Int {
    every other: PersonId {
      (other_year == year and other == giver)
        or @past_recipient(other_year, other) == old @past_recipient(other_year, other)
    }
  }

  if recipient == @past_recipient(year, giver) { return }
  edit gifts = @past.get_or_insert(year, Gifts())
  if recipient is some(id) { gifts[giver] = id } else { gifts.swap_remove(giver) }
}

// This takes the place of any pairing by hand that has the same giver or the same recipient.
pub fn Plan.set_pairing(edit self, giver: PersonId, recipient: PersonId) {
  claim adds_pairing(old self, self, giver, recipient)

  @by_hand.retain((_, theirs) => theirs != recipient)
  @by_hand[giver] = recipient
}

pub fn Plan.clear_pairing(edit self, giver: PersonId) {
  claim identical(self, Plan { ..old self, by_hand: @by_hand })
  claim not @by_hand.has(giver)
  claim every other: PersonId {
    other == giver or @by_hand.get(other) == (old @by_hand).get(other)
  }

  @by_hand.retain((other, _) => other != giver)
}

pub fn Plan.update_person(edit self, id: PersonId, updated: Person) {
  claim identical(self, Plan { ..old self, family: @family, by_hand: @by_hand })
  claim changes_only(old @family, @family, id) and keeps_pairs_and_circles(old @family, @family)
  claim if succeeds and not updated.is_taking_part {
    not @family.takes_part(id) and forgets(old @by_hand, @by_hand, [id])
  } else {
    identical(@by_hand, old @by_hand)
  }

  @family.update_person(id, updated)
  if not updated.is_taking_part { forget(edit @by_hand, id) }
}

// These people sit out and lose their pairings by hand. They stay in the family, with their past.
pub fn Plan.drop_out(edit self, ids: [PersonId]) {
  claim has_dropped_out(old self, self, ids)

  for done, id in ids {
    invariant has_dropped_out(old self, self, ids[..done])

    @family.sit_out(id)
    forget(edit @by_hand, id)
  }
}

pub spec fn has_dropped_out(before: Plan, after: Plan, ids: [PersonId]) -> Bool {
  identical(after, Plan { ..before, family: after.family, by_hand: after.by_hand })
    and forgets(before.by_hand, after.by_hand, ids)
    and keeps_pairs_and_circles(before.family, after.family)
    and every id: PersonId {
      after.family.people.get(id) == before.family.people.get(id).map(person => Person {
        ..person,
        is_taking_part: person.is_taking_part and not ids.has(id),
      })
    }
}

// One person has joined the leaver's circle, and the leaver has dropped out. Every name and past
// gift is as it was.
pub spec fn has_stand_in(
  before: Plan,
  after: Plan,
  leaver: PersonId,
  household: HouseholdId,
) -> Bool {
  identical(after, Plan { ..before, family: after.family, by_hand: after.by_hand })
    and gains_one(before.family, after.family, household, before.family.circle_of(leaver))
    and forgets(before.by_hand, after.by_hand, [leaver])
    and every id, person in before.family.people {
      after.family.people.get(id)
        == Person { ..person, is_taking_part: person.is_taking_part and id != leaver }
    }
}

// Only this person's gifts are forgotten, so everyone else's still can't be repeated.
pub fn Plan.remove_person(edit self, id: PersonId) {
  claim @year == old @year and @years_back == old @years_back
  claim changes_only(old @family, @family, id) and not @family.people.has(id)
  claim forgets_pairs_of(old @family, @family, id)
  claim forgets(old @by_hand, @by_hand, [id])
  claim every year: Int { @past.has(year) == (old @past).has(year) }
  claim every year, gifts in old @past {
    @past.get(year) is some(left) and forgets(gifts, left, [id])
  }

  @family.remove_person(id)
  forget(edit @by_hand, id)
  for _, edit gifts in @past { forget(edit gifts, id) }
}

// What's left is just the gifts that none of these people gives or receives.
spec fn forgets(before: Gifts, after: Gifts, ids: [PersonId]) -> Bool {
  (every giver, recipient in before {
    ids.has(giver) or ids.has(recipient) or after.get(giver) == recipient
  })
    and every giver, recipient in after {
      before.get(giver) == recipient and not ids.has(giver) and not ids.has(recipient)
    }
}

fn forget(edit gifts: Gifts, id: PersonId) {
  claim forgets(old gifts, gifts, [id])

  gifts.retain((giver, recipient) => giver != id and recipient != id)
}
