// When someone's wishes change, the slip that has them on it is called back. So are two decoys, or
// the list of new slips would say who has drawn that person.
part of exchange

fn Exchange.recall_slips(edit self, person: PersonId) {
  if not @has_slips_out() { return }
  var rng = random.stream(mend_seed(@gifts, @drawn_from), person)
  company = @giver_and_company(person, edit rng)
  chosen = @choose_recalls(person, company, edit rng)
  if not chosen.is_empty() and not @earlier_lists.has(company) { @earlier_lists.push(company) }

  for giver, edit slip in @slips {
    (:naming(name) | :perhaps_naming(name)) = slip else continue

    // A slip that isn't part of the draw comes right again if its holder comes back. It's recalled
    // whoever it names, or their needing a new one would say whom they have.
    if name == person or chosen.has(giver) or @gifts.get(giver) != name { slip = :recalled(name) }
  }
}

// Nothing here tells the real giver from their company, so the list can't either.
fn Exchange.choose_recalls(
  self,
  person: PersonId,
  company: [PersonId],
  edit rng: random.Rng,
) -> Set<PersonId> {
  holders = @may_have_drawn(person).filter(giver => @slips.has(giver))
  good = holders.filter(giver => @has_good_slip(giver))
  var chosen = Set.of(good.filter(giver => company.has(giver)))

  // A second change before the reprint costs nothing more.
  if chosen.is_empty() and has_cover(self, holders, chosen) { return chosen }
  add_cover(self, good, edit chosen, edit rng)
  chosen
}

// This person's giver, and two others who might be. Those who have been listed with the giver go
// first, from the earliest list on, or the giver would be the one name on both lists. Who has a
// slip plays no part, since that changes from one time to the next.
fn Exchange.giver_and_company(self, person: PersonId, edit rng: random.Rng) -> List<PersonId> {
  var givers = @may_have_drawn(person)
  real = givers.first_where(giver => @gifts.get(giver) == person) else return []

  // She may see the list for this person's dropping out too, with an Undo in between.
  var as_dropout = copy self
  for giver in @gifts.keys() { as_dropout.hand_out(giver) }
  as_dropout.mend_without([person])

  lists = as_dropout.earlier_lists.filter(list => list.has(real))
  rng.shuffle(edit givers)
  givers.sort_by(giver => (giver != real, lists.map(list => not list.has(giver))))
  givers[..min(crowd_size, givers.size)].sorted()
}

// This goes by the last draw or mend, even if the plan has changed since. The first version of the
// page kept no record of that.
fn Exchange.may_have_drawn(self, person: PersonId) -> List<PersonId> {
  @gifts.keys().filter(giver => if @drawn_from.is_empty() {
    giver != person
  } else {
    allows(@drawn_from, giver, person)
  })
}
