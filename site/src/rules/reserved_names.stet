// A name that someone has given up may still be on a slip, so it's kept from everyone else.
part of family

// The person has this name, or it's reserved for them.
pub spec fn Family.holds_name(self, id: PersonId, name: Str) -> Bool {
  (@people.get(id) is some(person) and as_read(person.name) == as_read(name))
    or any reserved, owner in @reserved_names { owner == id and as_read(reserved) == as_read(name) }
}

pub spec fn Family.is_held_by_another(self, name: Str, id: PersonId) -> Bool {
  (any other, person in @people { other != id and as_read(person.name) == as_read(name) })
    or any reserved, owner in @reserved_names { owner != id and as_read(reserved) == as_read(name) }
}

// A slip with this name on it can only mean this person.
pub spec fn Family.name_means(self, name: Str, id: PersonId) -> Bool {
  @holds_name(id, name) and not @is_held_by_another(name, id)
}

pub spec fn names_keep_their_meaning(before: Family, after: Family) -> Bool {
  every name: Text {
    every id: PersonId {
      if before.name_means(name, id) { after.name_means(name, id) }
    }
  }
}

pub spec fn differs_only_in_reserved_names(before: Family, after: Family) -> Bool {
  identical(after, Family { ..before, reserved_names: after.reserved_names })
}

// Keeps the name that this person has now for them, whatever they're called later.
pub fn Family.reserve_name(edit self, id: PersonId) {
  claim differs_only_in_reserved_names(old self, self)

  if @people.get(id) is some(person) { @reserved_names[person.name] = id }
}

// Those who have been renamed get their present name reserved too, once it may be on a slip.
pub fn Family.reserve_new_names(edit self) {
  claim differs_only_in_reserved_names(old self, self) and names_keep_their_meaning(old self, self)

  for id in @reserved_names.values() { @reserve_name(id) }
}

pub fn Family.release_names(edit self) {
  claim differs_only_in_reserved_names(old self, self) and @reserved_names.is_empty()

  @reserved_names.clear()
}
