// The edits to a person that depend on the draw or the slips, and not just on the plan.
part of exchange

pub fn Exchange.update_person(edit self, id: PersonId, updated: Person) {
  claim identical(self, Exchange { ..old self, plan: @plan })
  claim changes_only(old @plan.family, @plan.family, id)
  claim keeps_pairs_and_circles(old @plan.family, @plan.family)
  claim if @has_slips_out() { names_keep_their_meaning(old @plan.family, @plan.family) }
  claim @has_slips_out() or identical(@plan.family.reserved_names, old @plan.family.reserved_names)

  if @has_slips_out() and @plan.family.is_new_name(id, updated.name) {
    @plan.family.reserve_name(id)
  }

  @plan.update_person(id, updated)
}

pub fn Exchange.remove_person(edit self, id: PersonId) {
  claim identical(self, Exchange { ..old self, plan: @plan, wishes: @wishes })
  claim not @plan.family.people.has(id) and not @wishes.has(id)
  claim every other: PersonId { other == id or @wishes_of(other) == old @wishes_of(other) }
  claim if @has_slips_out() { names_keep_their_meaning(old @plan.family, @plan.family) }

  if @has_slips_out() { @plan.family.reserve_name(id) }
  @plan.remove_person(id)
  @wishes.swap_remove(id)
}

// The stand-in is a new person, so nothing that was drawn, printed or recorded is taken for theirs.
// Returns their id.
pub fn Exchange.bring_in_stand_in(
  edit self,
  leaver: PersonId,
  name: Str,
  household: HouseholdId,
) -> ignorable PersonId {
  require @plan.family.people.has(leaver)
  claim identical(self, Exchange { ..old self, plan: @plan, earlier_lists: @earlier_lists })
  claim if fails { identical(self, old self) }
  claim if succeeds { has_stand_in(old @plan, @plan, leaver, household) }
  claim names_keep_their_meaning(old @plan.family, @plan.family)
  claim if succeeds {
    @plan.family.people.has(result) and not (old @plan.family.people).has(result)
  }

  // A draw that was made without the stand-in never passes for one that has a gift for them.
  claim if succeeds and old @stage() == :finished { @stage() == :needs_mending }

  // She may have mended this as a dropout first, and undone that. The slips are left as they are,
  // so that this is the very list that she would have seen.
  lists = lists_after_dropout(copy self, leaver)

  stand_in = @plan.family.add_person(name, household, circle: @plan.family.circle_of(leaver))
  @plan.drop_out([leaver])
  @earlier_lists = lists

  // The stand-in takes part, and a draw that stood has no gift from them.
  prove @plan.family.takes_part(stand_in)
  prove if old @stage() == :finished { not @gifts.has(stand_in) }
  stand_in
}
