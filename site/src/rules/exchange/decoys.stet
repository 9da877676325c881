// How a list of new slips is kept from giving a giver away. If only the slip that had changed were
// replaced, the organizer would learn who had a dropout, or who has the person with new wishes.
//
// - Someone is *listed* if they need a new slip. That's all that the organizer sees.
// - A *suspect* is someone with a slip who might be that giver, for all that she knows.
// - A *decoy* is a suspect who's listed only to hide the real giver. Their name doesn't change.
//
// There's one rule: three of the suspects are listed, or all of them if there are fewer. Who is a
// suspect depends on what there is to hide.
//
//   new_giver_suspects      Who gives to this person, after a mend?        mend_decoys.stet
//   old_giver_suspects      Who had this person, whom a mend took out?     mend_decoys.stet
//   wish_suspects           Who has this person, whose wishes changed?     wish_decoys.stet
//   unlisted_wish_suspects  The same, of those who weren't listed before.  wish_decoys.stet
//
// Those four are specs. The code finds the suspects for itself, and is proved to agree with them.
// A mend keeps the rule for three more groups, which is only tested: the suspects who have been
// listed with the giver before, those who are most like the giver, and those for a late pairing.
// past_lists.stet keeps two lists from giving a giver away between them.
part of exchange

const list_size = 3

type Suspects = List<PersonId>

// Three of these are listed, or else all are.
spec fn hides_among(after: Exchange, suspects: [PersonId]) -> Bool {
  suspects.count(giver => after.slip_state(giver) == :outdated) >= min(3, suspects.size)
}

// `chosen` has those who are about to be listed.
fn will_be_listed(after: Exchange, chosen: Set<PersonId>, giver: PersonId) -> Bool {
  chosen.has(giver) or after.slip_state(giver) == :outdated
}

fn lists_enough(after: Exchange, suspects: [PersonId], chosen: Set<PersonId>) -> Bool {
  suspects.count(giver => will_be_listed(after, chosen, giver)) >= min(list_size, suspects.size)
}

// Chooses suspects at random, until enough of them will be listed.
fn add_decoys(
  after: Exchange,
  suspects: [PersonId],
  edit chosen: Set<PersonId>,
  edit rng: random.Rng,
) {
  claim lists_enough(after, suspects, chosen)
  claim every giver in old chosen { chosen.has(giver) }
  claim every giver in chosen { (old chosen).has(giver) or suspects.has(giver) }

  while not lists_enough(after, suspects, chosen) {
    spare = suspects.filter(giver => not will_be_listed(after, chosen, giver))
    chosen.add(spare[rng.below(spare.size)])
  }
}

proof fn more_decoys_are_enough(
  after: Exchange,
  suspects: [PersonId],
  few: Set<PersonId>,
  more: Set<PersonId>,
) {
  require every giver in few { more.has(giver) }
  claim suspects.count(giver => will_be_listed(after, few, giver))
    <= suspects.count(giver => will_be_listed(after, more, giver))
}

// A mend or a change of wishes that's undone and made again has to come out the same, or the real
// giver would be the name on both lists. So its chance comes from the secret draw, and from the
// options that it goes by.
fn repeatable_seed(gifts: Gifts, options: Options) -> u64 {
  var hash = xxh.Xxh64()
  for giver, recipient in gifts { hash.add("{giver}>{recipient} ") }
  for giver, allowed in options {
    for recipient in allowed { hash.add("{giver}?{recipient} ") }
  }

  hash.digest()
}
