// Chooses at random among the complete draws.
import random { Rng }
import ./closest { closest, is_closest }
import ./draws { CircleId, Gifts, Membership, Options, PersonId, allows, check_complete, is_closed }
import ./search { Outcome, is_right, search }

// A family of thirty with two years of history needs a few hundred tries.
const max_tries_from_the_hat = 10_000

// The hats only propose a draw, which is used if it passes the proved check.
pub fn random_draw(options: Options, seed: u64, circles: Membership = Map()) -> Outcome {
  claim is_right(options, result)

  var rng = random.new(seed), gifts = Gifts()
  for circle in split_by(options, circles) {
    :complete(drawn) = draw_within(circle, edit rng) else break
    for giver, recipient in drawn { gifts[giver] = recipient }
  }

  if check_complete(options, gifts) {
    :complete(gifts)
  } else {
    search(shuffled(options, edit rng))
  }
}

// Each circle needs its own hat. From a shared one, someone would nearly always draw an outsider.
fn split_by(options: Options, circles: Membership) -> List<Options> {
  var parts = Map<CircleId?, Options>()
  for giver, allowed in options {
    parts.get_or_insert(circles.get(giver), Options())[giver] = allowed
  }

  parts.values()
}

fn draw_within(circle: Options, edit rng: Rng) -> Outcome {
  if from_the_hat(circle, edit rng) is some(gifts) { return :complete(gifts) }
  search(shuffled(circle, edit rng))
}

// A complete draw in which as many givers as possible keep the recipient that they have in `kept`.
pub fn mended_draw(options: Options, kept: Gifts, seed: u64) -> Outcome {
  proved require is_closed(options)
  claim is_right(options, result)
  claim if result is :complete(gifts) { is_closest(options, kept, gifts) }

  var rng = random.new(seed)
  closest(shuffled(options, edit rng), kept)
}

// Starting over at the first name that isn't allowed makes every complete draw equally likely. It
// gives up if the rules are so tight that this keeps happening.
fn from_the_hat(options: Options, edit rng: Rng) -> Gifts? {
  for _ in 0..max_tries_from_the_hat {
    if pass_the_hat(options, edit rng) is some(gifts) { return gifts }
  }

  none
}

fn pass_the_hat(options: Options, edit rng: Rng) -> Gifts? {
  var hat = options.keys(), gifts = Gifts()
  for giver, allowed in options {
    recipient = hat.swap_remove(rng.below(hat.size))
    if not allowed.has(recipient) { return none }
    gifts[giver] = recipient
  }

  gifts
}

// A search takes the first choice that works, so this breaks its ties in a way that the organizer
// can't predict.
fn shuffled(options: Options, edit rng: Rng) -> Options {
  claim every giver: PersonId { result.has(giver) == options.has(giver) }
  claim every giver: PersonId {
    every recipient: PersonId {
      allows(result, giver, recipient) == allows(options, giver, recipient)
    }
  }

  var mixed = Options()
  givers = in_any_order(options.keys(), edit rng)
  for at, giver in givers {
    invariant every done: PersonId { mixed.has(done) == givers[..at].has(done) }
    invariant every done, choices in mixed {
      every recipient: PersonId { choices.has(recipient) == allows(options, done, recipient) }
    }

    mixed[giver] = in_any_order(options[giver], edit rng)
  }

  mixed
}

fn in_any_order(people: [PersonId], edit rng: Rng) -> List<PersonId> {
  claim every person: PersonId { result.has(person) == people.has(person) }

  var mixed: List<PersonId> = copy people
  rng.shuffle(edit mixed)
  mixed
}
