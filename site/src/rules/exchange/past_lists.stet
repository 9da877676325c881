// If two lists of new slips had only the real giver in common, they would give that giver away. So
// the exchange remembers who was listed, and lists the same people together again. It has two
// records of that, and Undo, which can't make the organizer forget a list, treats them differently.
//
// `earlier_lists` has the lists of this draw's mends and changes of wishes, in order. Undo takes it
// back. A mend's decoys depend on it, so only then is a mend that's undone and made again sure to
// list the same people. Where an undone dropout's list matters, it's worked out afresh.
//
// `listed_for_gift` has those who were listed for the wishes on each gift, and Undo keeps it. Such
// a list can't be worked out afresh, since any later mend changes the seed that chose it. No mend
// reads this record, so keeping it changes none.
part of exchange

fn Exchange.remember_list_for_mend(edit self, before: Exchange) {
  claim identical(self, Exchange { ..old self, earlier_lists: @earlier_lists })

  listed = @gifts.keys().filter(giver => before.has_good_slip(giver) and not @has_good_slip(giver))
  if not listed.is_empty() { @earlier_lists.push(listed.sorted()) }
}

fn Exchange.remember_list_for_gift(edit self, gift: Gift, givers: [PersonId]) {
  claim identical(self, Exchange { ..old self, listed_for_gift: @listed_for_gift })

  edit listed = @listed_for_gift.get_or_insert(gift, [])
  for giver in givers {
    if not listed.has(giver) { listed.push(giver) }
  }
}

fn Exchange.listed_for_wishes_of(self, person: PersonId) -> List<PersonId> {
  gift = @gift_to(person) else return []
  @listed_for_gift.get(gift) else []
}

fn Exchange.gift_to(self, person: PersonId) -> Gift? {
  (try @gifts.keys().first_where(giver => @gifts.get(giver) == person), person)
}

// What `earlier_lists` would be if this person dropped out. The organizer may have tried just that
// and undone it, or may yet, so the list for it counts as seen.
fn lists_after_dropout(take pretend: Exchange, person: PersonId) -> List<List<PersonId>> {
  pretend.drop_out_and_mend([person])
  pretend.earlier_lists
}
