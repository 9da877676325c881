// Each person's wishes, which are on their giver's slip.
part of exchange

pub fn Exchange.wishes_of(self, person: PersonId) -> Text { @wishes.get(person) else "" }

// Whichever slips are printed or opened, each has its own recipient's wishes, and nobody else's.
pub proof fn slip_has_own_wishes(exchange: Exchange, batch: [PersonId], giver: PersonId) {
  require exchange.plan.family.takes_part(giver)
  claim if exchange.finished_draw() is some(draw) {
    draw.open_one(giver) is some(secret)
      and exchange.gifts.get(giver) == secret.recipient
      and secret.wishes == exchange.wishes_of(secret.recipient)
      and draw.slips_for(batch).open_one(giver)
        == if batch.has(giver) { some(secret) } else { none }
  }
}

pub fn Exchange.set_wishes(edit self, person: PersonId, wishes: Wishes) {
  spec before = old self
  spec is_change = wishes != before.wishes_of(person)
  claim every id: PersonId {
    if id == person { @wishes_of(id) == wishes } else { @wishes_of(id) == before.wishes_of(id) }
  }

  claim is_change or identical(self, before)

  // The draw stands or is on hold as it was, and the next mend goes by the same names.
  claim identical(self, Exchange {
    ..before,
    wishes: @wishes,
    slips: @slips,
    earlier_lists: @earlier_lists,
    listed_for_gift: @listed_for_gift,
  })

  claim @stage() == before.stage()
  claim every giver: PersonId { @expected_by(giver) == before.expected_by(giver) }

  // No slip passes for a good one with old wishes on it.
  claim keeps_slips_current(before, self)
  claim every giver, recipient in @gifts {
    if is_change and recipient == person {
      @slip_state(giver) == if before.slips.has(giver) { :outdated } else { :waiting }
    }
  }

  claim if is_change { hides_giver(before, self, person) }

  if wishes == @wishes_of(person) { return }
  if wishes.is_empty() { @wishes.swap_remove(person) } else { @wishes[person] = wishes }
  @recall_slips(person)
}
