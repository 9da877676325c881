// When someone's wishes change, the slip that has them on it is called back.
part of exchange

fn Exchange.recall_slips(edit self, person: PersonId) {
  for giver, edit slip in @slips {
    (:naming(name) | :perhaps_naming(name)) = slip else continue

    // A slip that isn't part of the draw comes right again if its holder comes back. It's recalled
    // whoever it names, or their needing a new one would say whom they have.
    if name == person or @gifts.get(giver) != name { slip = :recalled(name) }
  }
}
