import ../rules/draws { PersonId }
import ../rules/family { Family }

// style.css has this many classes, from color-0 on.
const color_count = 10

// The number of the color that this person's household has.
pub fn color_in(family: Family, person: PersonId) -> Int {
  (family.households().find_where(household => household.members.has(person)) else 0) % color_count
}
