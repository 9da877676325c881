// Groups that draw among themselves, such as the children.
part of family

const everyone_else = "Everyone else"

pub fn Family.circle_of(self, person: PersonId) -> CircleId? { @membership.get(person) }

pub fn Family.has_circles(self) -> Bool { not @circle_names.is_empty() }

pub fn Family.is_circle(self, circle: CircleId?) -> Bool {
  if circle is some(id) { @circle_names.has(id) } else { true }
}

// Those that have been made, in that order, and then Everyone else.
pub fn Family.circles(self) -> List<CircleId?> { @circle_names.map((id, _) => some(id)) + [none] }

pub fn Family.circle_name(self, circle: CircleId?) -> Text {
  if circle is some(id) { @circle_names[id] } else { everyone_else }
}

// This includes those who are sitting out.
pub fn Family.members_of(self, circle: CircleId?) -> List<PersonId> {
  @in_order(@people.keys().filter(id => @circle_of(id) == circle))
}

pub fn Family.participants_in(self, circle: CircleId?) -> List<PersonId> {
  @participants().filter(id => @circle_of(id) == circle)
}

pub fn Family.add_circle(edit self, name: Str, members: [PersonId]) {
  require members.all(id => @people.has(id))
  claim if fails {
    identical(self, old self)
  } else {
    changes_only_circle(old self, self, old @next_id, members)
  }

  circle = @next_id
  @circle_names[circle] = @checked_circle_name(name, circle)
  @next_id += 1
  @set_members(circle, members)
}

pub fn Family.update_circle(edit self, circle: CircleId, name: Str, members: [PersonId]) {
  require @circle_names.has(circle) and members.all(id => @people.has(id))
  claim if fails {
    identical(self, old self)
  } else {
    changes_only_circle(old self, self, circle, members)
  }

  @circle_names[circle] = @checked_circle_name(name, circle)
  @set_members(circle, members)
}

pub fn Family.delete_circle(edit self, circle: CircleId) {
  claim changes_only_circle(old self, self, circle, []) and not @circle_names.has(circle)

  @membership.retain((_, theirs) => theirs != circle)
  @circle_names.retain((id, _) => id != circle)
}

// These are now the circle's members. Anyone who has left it is in Everyone else, and nobody else
// has moved.
spec fn changes_only_circle(
  before: Family,
  after: Family,
  circle: CircleId,
  members: [PersonId],
) -> Bool {
  identical(after.people, before.people)
    and identical(after.apart, before.apart)
    and (every other: CircleId {
      other == circle or after.circle_names.get(other) == before.circle_names.get(other)
    })
    and every id: PersonId {
      if members.has(id) {
        after.circle_of(id) == circle
      } else if before.circle_of(id) == circle {
        after.circle_of(id) is none
      } else {
        after.circle_of(id) == before.circle_of(id)
      }
    }
}

fn Family.set_members(edit self, circle: CircleId, members: [PersonId]) {
  proved require @circle_names.has(circle) and members.all(id => @people.has(id))
  claim changes_only_circle(old self, self, circle, members)

  @membership.retain((_, theirs) => theirs != circle)
  for id in members { @membership[id] = circle }
}

fn Family.checked_circle_name(self, typed: Str, owner: CircleId) -> Text {
  letters = unspaced(typed)
  if letters.is_empty() { fail NameProblem.blank }
  for circle in @circles() {
    name = @circle_name(circle)
    if circle != owner and unspaced(name) == letters { fail NameProblem.taken_by_circle(name) }
  }

  tidy(typed)
}

fn unspaced(name: Str) -> Text { as_read(name).replace(" ", "") }
