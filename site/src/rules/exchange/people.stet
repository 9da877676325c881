// The edits to a person that depend on the draw or the slips, and not just on the plan.
part of exchange

// What's been filled in for one person. With no household, they get a new one.
pub data PersonEdit { name: Text, household: HouseholdId?, is_taking_part: Bool, wishes: Wishes }

// Who the name in such an edit stands for.
pub type NewName = same_person | someone_else

// A stand-in can't be told from a respelling, so once slips are out the organizer has to say which
// this is. It fails if the person couldn't be given that name.
pub fn Exchange.may_be_stand_in(self, id: PersonId, name: Str, is_taking_part: Bool) -> Bool {
  @plan.family.is_new_name(id, name) and is_taking_part and @has_slips_out()
}

pub fn Exchange.changes_wishes(self, id: PersonId, edited: PersonEdit) -> Bool {
  edited.wishes != @wishes_of(id)
}

// If the name is refused, a new household may have been added already, so edit a copy.
pub fn Exchange.edit_person(edit self, id: PersonId, edited: PersonEdit, who: NewName) {
  household = edited.household else @plan.family.add_household("")
  match who {
    :same_person => {
      updated = Person { name: edited.name, household, is_taking_part: edited.is_taking_part }
      @update_person(id, updated)
      @set_wishes(id, edited.wishes)
    }
    :someone_else => {
      stand_in = @bring_in_stand_in(id, edited.name, household)

      // Wishes that were left alone are the old person's.
      if @changes_wishes(id, edited) { @set_wishes(stand_in, edited.wishes) }
    }
  }
}

pub fn Exchange.update_person(edit self, id: PersonId, updated: Person) {
  claim identical(self, Exchange { ..old self, plan: @plan })
  claim changes_only(old @plan.family, @plan.family, id)
  claim keeps_pairs_and_circles(old @plan.family, @plan.family)
  claim if @has_slips_out() { names_keep_their_meaning(old @plan.family, @plan.family) }
  claim @has_slips_out() or identical(@plan.family.reserved_names, old @plan.family.reserved_names)

  if @has_slips_out() and @plan.family.is_new_name(id, updated.name) {
    @plan.family.reserve_name(id)
  }

  @plan.update_person(id, updated)
}

pub fn Exchange.remove_person(edit self, id: PersonId) {
  claim identical(self, Exchange { ..old self, plan: @plan, wishes: @wishes })
  claim not @plan.family.people.has(id) and not @wishes.has(id)
  claim every other: PersonId { other == id or @wishes_of(other) == old @wishes_of(other) }
  claim if @has_slips_out() { names_keep_their_meaning(old @plan.family, @plan.family) }

  if @has_slips_out() { @plan.family.reserve_name(id) }
  @plan.remove_person(id)
  @wishes.swap_remove(id)
}

// The stand-in is a new person, so nothing that was drawn, printed or recorded is taken for theirs.
// Returns their id.
pub fn Exchange.bring_in_stand_in(
  edit self,
  leaver: PersonId,
  name: Str,
  household: HouseholdId,
) -> ignorable PersonId {
  require @plan.family.people.has(leaver)
  claim identical(self, Exchange { ..old self, plan: @plan, earlier_lists: @earlier_lists })
  claim if fails { identical(self, old self) }
  claim if succeeds { has_stand_in(old @plan, @plan, leaver, household) }
  claim names_keep_their_meaning(old @plan.family, @plan.family)
  claim if succeeds {
    @plan.family.people.has(result) and not (old @plan.family.people).has(result)
  }

  // A draw that was made without the stand-in never passes for one that has a gift for them.
  claim if succeeds and old @stage() == :finished { @stage() == :needs_mending }

  // She may have mended this as a dropout first, and undone that. The slips are left as they are,
  // so that this is the very list that she would have seen.
  lists = lists_after_dropout(copy self, leaver)

  stand_in = @plan.family.add_person(name, household, circle: @plan.family.circle_of(leaver))
  @plan.drop_out([leaver])
  @earlier_lists = lists

  // The stand-in takes part, and a draw that stood has no gift from them.
  prove @plan.family.takes_part(stand_in)
  prove if old @stage() == :finished { not @gifts.has(stand_in) }
  stand_in
}
