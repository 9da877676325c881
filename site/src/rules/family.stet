// The relatives, and the households that they live in.
import json { Json }
import text_search
import unicode
import ./draws { CircleId, Membership, PersonId }

part apart
part circles
part finding
part names

pub type HouseholdId = Int

// Someone who sits a year out stays in the family, so that their past gifts aren't forgotten.
pub data Person { name: Text, household: HouseholdId, is_taking_part: Bool = true }

pub data Household { key id: HouseholdId, title: Text, members: List<PersonId> }

pub type Family {
  pub readonly people: Map<PersonId, Person> = Map(),
  pub readonly household_names: Map<HouseholdId, Text> = Map(),
  pub readonly apart: Set<Pair> = Set(),
  pub readonly circle_names: Map<CircleId, Text> = Map(),
  pub readonly membership: Membership = Map(),
  // Names that may be on a slip, each with the person that it stands for, who may have left.
  pub readonly reserved_names: Map<Text, PersonId> = Map(),
  next_id: Int = 1,
}
  // An id is never used twice, so a newcomer can't inherit someone else's gifts.
  claim every id, _ in @people { id < @next_id }
  claim every id, _ in @circle_names { id < @next_id }
  claim every id, circle in @membership { @people.has(id) and @circle_names.has(circle) }
  // Each pair is listed once, and is of two people who are still in the family.
  claim every pair in @apart {
    pair.0 < pair.1 and @people.has(pair.0) and @people.has(pair.1)
  }

pub Family is Json

pub fn Family.new() -> Family { Family {} }

pub fn Family.name(self, id: PersonId) -> Text { @people.get(id)?.name else "someone who has left" }

pub fn Family.takes_part(self, id: PersonId) -> Bool {
  @people.get(id) is some(person) and person.is_taking_part
}

pub fn Family.live_together(self, a: PersonId, b: PersonId) -> Bool {
  @people.get(a)?.household == @people.get(b)?.household
}

pub fn Family.participants(self) -> List<PersonId> {
  claim every id: PersonId { result.has(id) == @takes_part(id) }

  @people.keys().filter(id => @takes_part(id))
}

// The households that have anyone in them, in the order that they were added.
pub fn Family.households(self) -> List<Household> {
  claim every id, _ in @people {
    any household in result { household.members.has(id) }
  }

  var members = Map<HouseholdId, List<PersonId>>()
  for id, person in @people {
    invariant every other, relative in @people {
      _rest.has(other) or (members.get(relative.household) is some(ids) and ids.has(other))
    }

    members.get_or_insert(person.household, []).push(id)
  }

  var households = members.map((id, ids) => Household {
    id,
    title: @household_names.get(id) else "{@name(ids[0])}’s household",
    members: ids,
  })

  prove every id, _ in @people {
    any household in households { household.members.has(id) }
  }

  spec unsorted = households
  households.sort_by(household => household.id)
  proof permutation_has_same_items(unsorted, households)
  households
}

// These people in the order that the page lists them, which is household by household.
pub fn Family.in_order(self, ids: [PersonId]) -> List<PersonId> {
  claim every id in result { ids.has(id) }
  claim every id in ids {
    if @people.has(id) { result.has(id) }
  }

  @households().flat_map(household => household.members.filter(id => ids.has(id)))
}

pub fn Family.add_household(edit self, name: Str) -> HouseholdId {
  claim keeps_pairs_and_circles(old self, self)

  id = @next_id
  @next_id += 1
  @rename_household(id, name)
  id
}

pub fn Family.rename_household(edit self, id: HouseholdId, name: Str) {
  tidied = tidy(name)
  if tidied.is_empty() { @household_names.swap_remove(id) } else { @household_names[id] = tidied }
}

pub fn Family.add_person(
  edit self,
  name: Str,
  household: HouseholdId,
  circle: CircleId? = none,
) -> ignorable PersonId {
  require @is_circle(circle)
  claim every id, person in old @people { @people.get(id) == person }
  claim if fails { identical(self, old self) } else { gains_one(old self, self, household, circle) }
  claim names_keep_their_meaning(old self, self)

  @people[@next_id] = Person { name: @checked_name(name, @next_id), household }
  if circle is some(id) { @membership[@next_id] = id }
  @next_id += 1
  @next_id - 1
}

pub fn Family.update_person(edit self, id: PersonId, updated: Person) {
  claim changes_only(old self, self, id) and keeps_pairs_and_circles(old self, self)
  claim if succeeds and (old @people).has(id) {
    @people.get(id)?.household == updated.household and @takes_part(id) == updated.is_taking_part
  }

  name = @checked_name(updated.name, id)
  if @people.has(id) { @people[id] = Person { ..updated, name } }
}

pub fn Family.sit_out(edit self, id: PersonId) {
  claim changes_only(old self, self, id) and keeps_pairs_and_circles(old self, self)
  claim @people.get(id)
    == (old @people).get(id).map(person => Person { ..person, is_taking_part: false })

  if edit @people.get(id) is some(person) { person.is_taking_part = false }
}

pub fn Family.remove_person(edit self, id: PersonId) {
  claim changes_only(old self, self, id) and not @people.has(id)
  claim forgets_pairs_of(old self, self, id)

  @apart.retain(pair => pair.0 != id and pair.1 != id)
  @membership.swap_remove(id)
  @people.retain((other, _) => other != id)
}

pub spec fn changes_only(before: Family, after: Family, id: PersonId) -> Bool {
  every other: PersonId {
    other == id or after.people.get(other) == before.people.get(other)
  }
}

pub spec fn keeps_pairs_and_circles(before: Family, after: Family) -> Bool {
  identical(after.apart, before.apart)
    and identical(after.circle_names, before.circle_names)
    and identical(after.membership, before.membership)
}

// Only this person's pairs have gone, and everyone else is in the same circle.
pub spec fn forgets_pairs_of(before: Family, after: Family, id: PersonId) -> Bool {
  identical(after.circle_names, before.circle_names)
    and (every other: PersonId {
      other == id or after.circle_of(other) == before.circle_of(other)
    })
    and every pair: Pair {
      after.apart.has(pair) == (before.apart.has(pair) and pair.0 != id and pair.1 != id)
    }
}

// Just one person is new. They take part from this household, in this circle, and are in no pair.
pub spec fn gains_one(
  before: Family,
  after: Family,
  household: HouseholdId,
  circle: CircleId?,
) -> Bool {
  newcomer = before.next_id
  after.takes_part(newcomer)
    and after.people.get(newcomer)?.household == household
    and identical(after.apart, before.apart)
    and identical(after.circle_names, before.circle_names)
    and (every id: PersonId {
      not after.are_apart(newcomer, id)
        and after.circle_of(id) == if id == newcomer { circle } else { before.circle_of(id) }
    })
    and every id: PersonId {
      (after.people.has(id) and not before.people.has(id)) == (id == newcomer)
    }
}
