// Chooses among the complete draws. The quick methods here only propose a draw. It's used if it
// passes the proved check, and otherwise the proved search has the last word.
import graph
import random { Rng }
import ./draws { Gifts, Options, PersonId, allows, check_complete }
import ./search { Outcome, is_right, search }

// A family of thirty with two years of history needs a few hundred tries.
const max_tries_from_the_hat = 10_000

pub fn random_draw(options: Options, seed: u64) -> Outcome {
  claim is_right(options, result)

  var rng = random.new(seed)
  proposed = from_the_hat(options, edit rng) else closest_to(Gifts(), options, edit rng)
  settle(options, proposed)
}

// A complete draw in which as many givers as possible keep the recipient that they have in `kept`.
pub fn mended_draw(options: Options, kept: Gifts, seed: u64) -> Outcome {
  claim is_right(options, result)

  var rng = random.new(seed)
  settle(options, closest_to(kept, options, edit rng))
}

fn settle(options: Options, take proposed: Gifts) -> Outcome {
  claim is_right(options, result)

  if check_complete(options, proposed) { :complete(proposed) } else { search(options) }
}

// Starting over at the first name that isn't allowed makes every complete draw equally likely. It
// gives up if the rules are so tight that this keeps happening.
fn from_the_hat(options: Options, edit rng: Rng) -> Gifts? {
  for _ in 0..max_tries_from_the_hat {
    if pass_the_hat(options, edit rng) is some(gifts) { return gifts }
  }

  none
}

fn pass_the_hat(options: Options, edit rng: Rng) -> Gifts? {
  var hat = options.keys(), gifts = Gifts()
  for giver, allowed in options {
    recipient = hat.swap_remove(rng.below(hat.size))
    if not allowed.has(recipient) { return none }
    gifts[giver] = recipient
  }

  gifts
}

// Solves an assignment problem in which each change costs 1, and a gift that isn't allowed costs
// more than changing everyone. Shuffling breaks ties in a way that the organizer can't predict.
fn closest_to(kept: Gifts, options: Options, edit rng: Rng) -> Gifts {
  givers = rng.sample(options.keys(), options.size)
  recipients = rng.sample(options.keys(), options.size)
  var costs = List<u32>()
  for giver in givers {
    for recipient in recipients { costs.push(cost(kept, options, giver, recipient)) }
  }

  var gifts = Gifts()
  for row, assigned in graph.min_cost_assignment(givers.size, recipients.size, costs) {
    if assigned is some(column) { gifts[givers[row]] = recipients[column] }
  }

  gifts
}

fn cost(kept: Gifts, options: Options, giver: PersonId, recipient: PersonId) -> u32 {
  if not allows(options, giver, recipient) { return u32(options.size + 1) }
  if kept.get(giver) == recipient { 0 } else { 1 }
}
