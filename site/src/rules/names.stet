// Who may be called what. No two people share a name. One that's given up once slips are out may
// still be on a slip, so it's reserved for its old owner, and kept from everyone else.
part of family

pub type NameProblem =
  | blank
  | taken(name: Text)
  | reserved(name: Text)
  | taken_by_circle(name: Text)

pub fn NameProblem.advice(self) -> Text {
  match self {
    :blank => "Type a name first."
    :taken(name) => "There’s already someone called {name}. Add an initial or a nickname, so that their slips can’t be mixed up."
    :reserved(name) => "A slip may still have the name {name} on it, so nobody else can be called that until the next draw. Add an initial or a nickname."
    :taken_by_circle(name) => "There’s already a circle called {name}."
  }
}

pub fn tidy(typed: Str) -> Text { unicode.words(unicode.trim(typed)).join(" ") }

// Pasted text can have characters that don't show, and those don't tell two names apart.
fn as_read(name: Str) -> Text {
  unicode.name_key(tidy(unicode.split_where(name, unicode.is_default_ignorable).join("")))
}

// The person has this name, or it's reserved for them.
pub spec fn Family.holds_name(self, id: PersonId, name: Str) -> Bool {
  (@people.get(id) is some(person) and as_read(person.name) == as_read(name))
    or any reserved, owner in @reserved_names { owner == id and as_read(reserved) == as_read(name) }
}

pub spec fn Family.is_held_by_another(self, name: Str, id: PersonId) -> Bool {
  (any other, person in @people { other != id and as_read(person.name) == as_read(name) })
    or any reserved, owner in @reserved_names { owner != id and as_read(reserved) == as_read(name) }
}

// A slip with this name on it can only mean this person.
pub spec fn Family.name_means(self, name: Str, id: PersonId) -> Bool {
  @holds_name(id, name) and not @is_held_by_another(name, id)
}

pub spec fn names_keep_their_meaning(before: Family, after: Family) -> Bool {
  every name: Text {
    every id: PersonId {
      if before.name_means(name, id) { after.name_means(name, id) }
    }
  }
}

pub spec fn differs_only_in_reserved_names(before: Family, after: Family) -> Bool {
  identical(after, Family { ..before, reserved_names: after.reserved_names })
}

// A slip has only a name on it, so no two people may share one. Returns the name as it's kept.
fn Family.checked_name(self, typed: Str, owner: PersonId) -> Text {
  claim fails == (tidy(typed).is_empty() or @is_held_by_another(tidy(typed), owner))
  claim if succeeds { result == tidy(typed) }

  name = tidy(typed)
  if name.is_empty() { fail NameProblem.blank }
  name_key = as_read(name)
  for id, person in @people {
    if id != owner and as_read(person.name) == name_key { fail NameProblem.taken(person.name) }
  }

  for reserved, id in @reserved_names {
    if id != owner and as_read(reserved) == name_key { fail NameProblem.reserved(reserved) }
  }

  name
}

// Whether this reads as another name than the person's own. It fails if they couldn't be given it.
pub fn Family.is_new_name(self, id: PersonId, typed: Str) -> Bool {
  as_read(@checked_name(typed, id)) != as_read(@name(id))
}

// Keeps the name that this person has now for them, whatever they're called later.
pub fn Family.reserve_name(edit self, id: PersonId) {
  claim differs_only_in_reserved_names(old self, self)

  if @people.get(id) is some(person) { @reserved_names[person.name] = id }
}

// Those who have been renamed get their present name reserved too, once it may be on a slip. That
// name is refused for others already. The point is to change what's saved, so that another tab
// can't undo the rename (see `state.change_slips`).
pub fn Family.reserve_new_names(edit self) {
  claim differs_only_in_reserved_names(old self, self) and names_keep_their_meaning(old self, self)

  for id in @reserved_names.values() { @reserve_name(id) }
}

pub fn Family.release_names(edit self) {
  claim differs_only_in_reserved_names(old self, self) and @reserved_names.is_empty()

  @reserved_names.clear()
}
