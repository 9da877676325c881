// Filing this year's draw, and moving on.
part of exchange

// The year whose recorded gifts Start next year would replace. It doesn't compare them with the
// draw, which is still secret.
pub fn Exchange.year_to_be_replaced(self) -> Int? {
  if @plan.is_on_record(@plan.year) { @plan.year } else { none }
}

// Files the draw under its year, so that the next one won't repeat it. It needn't fit the plan,
// since the family may have changed after the gifts were given.
pub fn Exchange.start_next_year(edit self) {
  spec before = old self
  spec moves_on = not before.gifts.is_empty() and before.plan.year < 9999
  claim if moves_on { is_year_after(before, self) } else { identical(self, before) }

  // No recorded gift is lost, except in the year that the page warns of.
  claim every year: Int {
    every giver: PersonId {
      if before.plan.past_recipient(year, giver) is some(recipient) {
        @plan.past_recipient(year, giver) == recipient or before.year_to_be_replaced() == year
      }
    }
  }

  // Nobody can be given this year's recipient again for as long as the page looks back that far.
  claim every later: Plan {
    if moves_on
        and identical(later.past, @plan.past)
        and identical(later.family, @plan.family)
        and 1 <= later.year - before.plan.year <= later.years_back {
      every giver, recipient in before.gifts { not may_give(later, giver, recipient) }
    }
  }

  if @gifts.is_empty() { return }
  next_year = Year.of(@plan.year + 1) else return
  people = @plan.family.people
  @plan.past[@plan.year] =
    @gifts.filter((giver, recipient) => people.has(giver) and people.has(recipient))
  self = Exchange(Plan { ..@plan, year: next_year, by_hand: Gifts() })
  @plan.family.release_names()
}

spec fn is_year_after(before: Exchange, after: Exchange) -> Bool {
  people = before.plan.family.people
  filed = after.plan.past.get(before.plan.year) else return false
  after.plan.year == before.plan.year + 1
    and after.plan.years_back == before.plan.years_back
    and differs_only_in_reserved_names(before.plan.family, after.plan.family)
    and after.plan.family.reserved_names.is_empty()
    and after.plan.by_hand.is_empty()
    and after.gifts.is_empty()
    and after.slips.is_empty()
    and after.wishes.is_empty()
    and (every giver, recipient in before.gifts {
      filed.has(giver) == (people.has(giver) and people.has(recipient))
    })
    and (every giver, recipient in filed { before.gifts.get(giver) == recipient })
    and every year: Int {
      year == before.plan.year or identical(after.plan.past.get(year), before.plan.past.get(year))
    }
}
