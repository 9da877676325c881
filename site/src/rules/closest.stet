// Finds the draw that changes the fewest people's recipients. This is the Hungarian method: each
// giver has a budget and each recipient a price, and both rise until there's an affordable draw.
import ./draws { Gifts, Options, PersonId, Shortage, allows, is_closed, is_complete, is_shortage }
import ./search { Outcome, is_right, search }

part proofs/closest

// How many givers have a recipient in `kept`, and another in `gifts`.
pub spec fn changes(kept: Gifts, gifts: Gifts) -> Int {
  gifts.keys().count(giver => kept.has(giver) and gifts.get(giver) != kept.get(giver))
}

pub spec fn is_closest(options: Options, kept: Gifts, gifts: Gifts) -> Bool {
  every other: Gifts {
    if is_complete(options, other) { changes(kept, gifts) <= changes(kept, other) }
  }
}

// Anyone who isn't listed has 0.
type Amounts = Map<PersonId, Int>

type Market { budgets: Amounts = Map(), prices: Amounts = Map() }

pub fn closest(options: Options, kept: Gifts) -> Outcome {
  proved require is_closed(options)
  claim is_right(options, result)
  claim if result is :complete(gifts) { is_closest(options, kept, gifts) }

  // With no draw to find, the prices would rise for ever.
  if search(options) is :impossible(group) { return :impossible(group) }

  var market = Market {}
  loop {
    invariant has_no_bargains(options, kept, market)

    match search(affordable(options, kept, market)) {
      :complete(gifts) => {
        prove every other: Gifts {
          if is_complete(options, other) { changes(kept, gifts) <= changes(kept, other) }
        } by {
          affordable_draw_is_closest(options, kept, market, gifts, other)
        }

        return :complete(gifts)
      }
      :impossible(group) => market = bid_up(market, group)
    }
  }
}

fn amount(amounts: Amounts, person: PersonId) -> Int { amounts.get(person) else 0 }

// A gift costs its recipient's price, and one more if it's a change.
spec fn over_budget(kept: Gifts, market: Market, giver: PersonId, recipient: PersonId) -> Int {
  Int(kept.has(giver) and kept.get(giver) != recipient)
    + amount(market.prices, recipient)
    - amount(market.budgets, giver)
}

spec fn has_no_bargains(options: Options, kept: Gifts, market: Market) -> Bool {
  every giver: PersonId {
    every recipient: PersonId {
      if allows(options, giver, recipient) { over_budget(kept, market, giver, recipient) >= 0 }
    }
  }
}

fn affordable(options: Options, kept: Gifts, market: Market) -> Options {
  claim every giver: PersonId { result.has(giver) == options.has(giver) }
  claim every giver: PersonId {
    every recipient: PersonId {
      allows(result, giver, recipient)
        == (allows(options, giver, recipient) and over_budget(kept, market, giver, recipient) <= 0)
    }
  }

  var open = Options()
  for giver, allowed in options {
    invariant every done: PersonId {
      open.has(done) == (options.has(done) and not _rest.has(done))
    }

    invariant every done, choices in open {
      every recipient: PersonId {
        choices.has(recipient)
          == (allows(options, done, recipient) and over_budget(kept, market, done, recipient) <= 0)
      }
    }

    open[giver] = within_budget(allowed, kept, market, giver)
  }

  open
}

fn within_budget(
  allowed: [PersonId],
  kept: Gifts,
  market: Market,
  giver: PersonId,
) -> List<PersonId> {
  claim every recipient: PersonId {
    result.has(recipient)
      == (allowed.has(recipient) and over_budget(kept, market, giver, recipient) <= 0)
  }

  (earlier, budget) = (kept.get(giver), amount(market.budgets, giver))
  allowed.filter(recipient => {
    is_change = earlier is not none and earlier != recipient
    Int(is_change) + amount(market.prices, recipient) <= budget
  })
}

// The stuck givers get more to spend, and the few that they could afford cost that much more.
fn bid_up(market: Market, group: Shortage) -> Market {
  Market {
    budgets: raised(market.budgets, group.givers),
    prices: raised(market.prices, group.recipients),
  }
}

fn raised(amounts: Amounts, people: [PersonId]) -> Amounts {
  claim every id: PersonId {
    amount(result, id) == amount(amounts, id) + Int(people.has(id))
  }

  var higher = copy amounts
  for person in people { higher[person] = amount(amounts, person) + 1 }

  higher
}
