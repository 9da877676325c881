import graph
import ./brute_force { GroupSize, Member, all_draws, options_without }

fn gifts_of(outcome: Outcome) -> Gifts {
  :complete(gifts) = outcome else panic("there should have been a draw")
  gifts
}

fn count_changes(before: Gifts, after: Gifts) -> Int {
  after.count((giver, recipient) => before.get(giver) != recipient)
}

test "each of the nine draws among four people comes up about as often" {
  options = options_without(4, [])
  var tally = Map<List<Int>, Int>()
  for seed in 0..4500 {
    tally.increment(gifts_of(random_draw(options, u64(seed))).values())
  }

  expect tally.size == 9
  expect tally.all((_, times) => 420 <= times <= 580)
}

test "rules that are too tight for the hat still give varied draws" {
  // Each of twenty people may give only to the next two round a circle.
  everyone = List.filled_by(20, person => Int(person))
  options: Options = Map.of(everyone, giver => (giver, [(giver + 1) % 20, (giver + 2) % 20]))
  firsts = List.filled_by(12, seed => gifts_of(random_draw(options, u64(seed)))[0])
  expect firsts.has(1) and firsts.has(2)
}

test "no draw changes fewer people than a mend does" (
  size: GroupSize,
  barred: List<(Member, Member)>,
  earlier: [Member; 6],
  seed: u64,
) {
  options = options_without(size, barred)
  var kept = Gifts()
  for giver, recipient in earlier { kept[giver] = recipient }
  fewest = all_draws(options).map(gifts => count_changes(kept, gifts)).min()
  match mended_draw(options, kept, seed) {
    :complete(gifts) => expect count_changes(kept, gifts) == fewest
    :impossible(_) => expect fewest is none
  }
}

test "when someone leaves a chain, their giver takes over their recipient" {
  chain: Gifts = Map.of_pairs([(0, 1), (1, 2), (2, 3), (3, 0)])
  mended = gifts_of(mended_draw(options_without(3, []), chain, 1))
  expect mended == Map.of_pairs([(0, 1), (1, 2), (2, 0)])
}

test "when half of a swap leaves, the other half joins a chain" {
  before: Gifts = Map.of_pairs([(0, 1), (1, 2), (2, 0), (3, 4), (4, 3)])
  expect count_changes(before, gifts_of(mended_draw(options_without(4, []), before, 1))) == 2
}

// Round a circle, each of these people may give to the next and to a few others.
fn sparse_options(size: Size, edit rng: Rng) -> Options {
  var options = Options()
  for giver, others in options_without(size, []) {
    options[giver] = others.filter(other => other == (giver + 1) % size or rng.below(8) == 0)
  }

  options
}

// The library's solver shares no code with the mend.
fn fewest_changes_by_library(options: Options, kept: Gifts) -> Int {
  size = options.size
  costs = List.filled_by(size * size, cell => {
    (giver, recipient) = (cell / size, cell % size)
    u32(if allows(options, giver, recipient) { Int(kept[giver] != recipient) } else { 1000 })
  })

  var total = 0
  for giver, recipient in graph.min_cost_assignment(size, size, costs) {
    total += costs[giver * size + (recipient else panic("each row gets a column"))]
  }

  total
}

test "a mend of thirty under tight rules ends, with as few changes as the library finds" {
  var rng = random.new(u64(each(0..40)))
  kept = gifts_of(search(sparse_options(33, edit rng)))
  options = sparse_options(30, edit rng)
  mended = gifts_of(mended_draw(options, kept, 1))
  expect count_changes(kept, mended) == fewest_changes_by_library(options, kept)
}

test "anyone is about as likely as another to be given the latecomer" {
  circle: Gifts = Map.of_pairs([(0, 1), (1, 2), (2, 3), (3, 4), (4, 0)])
  var tally = Map<PersonId, Int>()
  for seed in 0..1000 {
    for giver, recipient in gifts_of(mended_draw(options_without(6, []), circle, u64(seed))) {
      if recipient == 5 { tally.increment(giver) }
    }
  }

  expect tally.size == 5 and tally.all((_, times) => 150 <= times <= 250)
}
