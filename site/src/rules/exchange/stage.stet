// Whether the names are still to be drawn, are ready to hand out, or are on hold until a mend.
part of exchange

// A draw needs mending once the plan has changed so that it might not fit. To say whether it really
// does would tell the organizer whether she had just named a drawn pairing.
pub type Stage = planning | finished | needs_mending

pub fn Exchange.stage(self) -> Stage {
  claim (result == :planning) == @gifts.is_empty()
  claim (result == :finished) == (not @gifts.is_empty() and @stands())

  if @gifts.is_empty() { return :planning }
  options = @plan.options()
  nobody_is_new = options.all((giver, _) => @drawn_from.has(giver))
  all_remain = @drawn_from.all((giver, allowed) => allowed.all(id => allows(options, giver, id)))
  if nobody_is_new and all_remain and check_complete(options, @gifts) {
    :finished
  } else {
    :needs_mending
  }
}

// The draw keeps every rule, and so would any other gift that might have been drawn.
spec fn Exchange.stands(self) -> Bool {
  is_finished_draw(@plan, @gifts) and is_as_open(@plan, @drawn_from)
}

// Nobody has joined, and no gift has been ruled out.
spec fn is_as_open(plan: Plan, earlier: Options) -> Bool {
  (every id, person in plan.family.people {
    if person.is_taking_part { earlier.has(id) }
  })
    and every giver, allowed in earlier {
      every recipient in allowed { may_draw(plan, giver, recipient) }
    }
}

// However the plan has been changed, the stage is the same whichever names were drawn.
pub proof fn stage_gives_nothing_away(one: Exchange, other: Exchange) {
  require identical(one.plan, other.plan)
  require identical(one.drawn_from, other.drawn_from)
  require one.gifts.is_empty() == other.gifts.is_empty()
  claim one.stage() == other.stage()

  if not one.gifts.is_empty() {
    stands_by_the_plan_alone(one)
    stands_by_the_plan_alone(other)
  }
}

proof fn stands_by_the_plan_alone(exchange: Exchange) {
  require not exchange.gifts.is_empty()
  claim exchange.stands()
    == (not exchange.drawn_from.is_empty() and is_as_open(exchange.plan, exchange.drawn_from))
}

// The page gets the drawn names only from here, so it can't show or print a draw that's broken.
pub fn Exchange.finished_draw(self) -> Sealed? {
  claim (result is not none) == (@stage() == :finished)
  claim if result is some(draw) {
    draw.holds(@gifts, @wishes) and is_finished_draw(@plan, @gifts)
  }

  if @stage() == :finished { Sealed(@gifts, @wishes) } else { none }
}
