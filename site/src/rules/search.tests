import ./brute_force { GroupSize, Member, all_draws, options_without }

test "a draw is found just when there is one" (size: GroupSize, barred: List<(Member, Member)>) {
  options = options_without(size, barred)
  match search(options) {
    :complete(gifts) => expect all_draws(options).has(gifts)
    :impossible(_) => expect all_draws(options).is_empty()
  }
}

test "earlier givers move along to make room" {
  options: Options = Map.of_pairs([(0, [1, 2]), (1, [2, 3]), (2, [3, 0]), (3, [1])])
  expect search(options) == :complete(Map.of_pairs([(0, 2), (1, 3), (2, 0), (3, 1)]))
}

test "the group that's named leaves out those who aren't part of the trouble" {
  options: Options = Map.of_pairs([(0, [1, 2, 3]), (1, [3]), (2, [3]), (3, [0, 1, 2])])
  expect search(options) == :impossible(Shortage { givers: [1, 2], recipients: [3] })
}

test "someone with nobody to give to is named before any larger group" {
  options: Options = Map.of_pairs([(0, [2]), (1, [2]), (2, [])])
  expect search(options) == :impossible(Shortage { givers: [2], recipients: [] })
}
