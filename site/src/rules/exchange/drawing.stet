// Drawing the names afresh, and the last step that a draw shares with a mend.
part of exchange

pub fn Exchange.draw(edit self, seed: u64) {
  claim has_settled(old self, self) and keeps_slips_current(old self, self)

  // The plan changes only in that a new draw frees the reserved names.
  claim identical(@plan, Plan { ..old @plan, family: @plan.family })
  claim if can_finish(old @plan) {
    @stands()
      and differs_only_in_reserved_names(old @plan.family, @plan.family)
      and @plan.family.reserved_names.is_empty()
  } else {
    identical(self, old self)
  }

  claim if can_finish(old @plan) {
    every giver: PersonId {
      @slip_state(giver) == if (old @slips).has(giver) { :outdated } else { :waiting }
    }
  }

  options = @plan.options()
  outcome = chance.random_draw(options, seed, circles: @plan.family.membership)
  if not @adopt(options, outcome) { return }

  // Even a slip that happens to be right again is replaced, or the old draw would give it away.
  for _, edit slip in @slips { slip = :withdrawn }
  @earlier_lists.clear()
  @listed_for_gift.clear()
  @plan.family.release_names()
}

// If the plan allows any draw, there's now a finished one. Otherwise nothing has changed.
spec fn has_settled(before: Exchange, after: Exchange) -> Bool {
  after.note == before.note
    and identical(after.wishes, before.wishes)
    and if can_finish(before.plan) {
      after.stands() and are_options_of(after.plan, after.drawn_from)
    } else {
      identical(after, before)
    }
}

// Makes the outcome the draw, if it's complete, and returns whether it was.
fn Exchange.adopt(edit self, options: Options, outcome: Outcome) -> Bool {
  proved require are_options_of(@plan, options) and is_right(options, outcome)
  claim has_settled(old self, self) and identical(@plan, old @plan)
  claim if result { is_finished_draw(@plan, @gifts) }
  claim result == can_finish(@plan)

  match outcome {
    :complete(gifts) => {
      @gifts = gifts
      @drawn_from = options
      true
    }
    :impossible(group) => {
      prove every gifts: Gifts { not is_finished_draw(@plan, gifts) } by {
        shortage_rules_out(options, group, gifts)
      }

      false
    }
  }
}
