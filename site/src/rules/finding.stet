// Finding people by what's been typed of their name.
part of family

// Enter chooses the first of these.
pub fn Family.find(self, offered: [PersonId], typed: Str) -> List<PersonId> {
  claim every id: PersonId {
    result.has(id)
      == (offered.has(id) and (@is_called(id, typed) or text_search.contains(@name(id), typed)))
  }

  claim if offered.any(id => @is_called(id, typed)) {
    result.first() is some(first) and @is_called(first, typed)
  }

  whole = offered.filter(id => @is_called(id, typed))
  others =
    offered.filter(id => not @is_called(id, typed) and text_search.contains(@name(id), typed))

  // In Greek and Turkish, a whole name in capitals can differ from itself by an accent or a dot.
  whole + others.sorted_by(id => text_search.fold(@name(id)) != text_search.fold(typed))
}

fn Family.is_called(self, id: PersonId, typed: Str) -> Bool { as_read(@name(id)) == as_read(typed) }
