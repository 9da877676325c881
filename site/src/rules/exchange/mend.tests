import ../examples {
  drawn_and_handed_out, hand_out_all, id_of, mend_and_reprint, set_taking_part, three_couples,
}
import ../sample { sample_exchange }

test "after a mend, those whose recipient changed need a new slip" (seed: u64) {
  var exchange = drawn_and_handed_out(three_couples, seed)
  before = copy exchange.gifts
  set_taking_part(edit exchange, id_of(exchange.plan, "Finn"), false)
  expect exchange.stage() == :needs_mending and exchange.finished_draw() is none

  exchange.mend()
  expect exchange.stage() == :finished
  changed = exchange.gifts.filter((giver, recipient) => before[giver] != recipient).keys()
  outdated = exchange.givers_whose_slip_is(:outdated)
  expect changed.all(giver => outdated.has(giver))
  expect 1 <= changed.size <= 2
}

test "if someone comes back before new slips go out, the old draw is restored" (seed: u64) {
  var exchange = drawn_and_handed_out(three_couples, seed)
  before = copy exchange.gifts
  for is_taking_part in [false, true] {
    set_taking_part(edit exchange, id_of(exchange.plan, "Finn"), is_taking_part)
    exchange.mend()
  }

  expect exchange.finished_draw()?.open_all() == before
  expect exchange.slip_state(id_of(exchange.plan, "Finn")) == :handed_out
}

test "a draw that can't be mended is kept until it can" {
  var exchange = drawn_and_handed_out("Ada, Ben\nCleo, Dev", 1)
  before = copy exchange.gifts
  set_taking_part(edit exchange, id_of(exchange.plan, "Dev"), false)
  exchange.mend()
  expect exchange.stage() == :needs_mending
  set_taking_part(edit exchange, id_of(exchange.plan, "Dev"), true)
  expect exchange.finished_draw()?.open_all() == before
}

test "a mend with nothing to do changes nothing, whether or not new slips are due" (seed: u64) {
  var exchange = drawn_and_handed_out(three_couples, seed)
  if each(false, true) { exchange.drop_out_and_mend([id_of(exchange.plan, "Finn")]) }

  before = copy exchange
  exchange.mend()
  expect exchange == before
}

// The sample with two circles and about a dozen pairs, all chosen at random.
fn thirty_with_rules(seed: u64) -> Exchange {
  var exchange = sample_exchange(2027), rng = random.new(seed)
  var people = exchange.plan.family.participants()
  people.retain(id => not exchange.plan.by_hand.any((from, to) => id == from or id == to))
  rng.shuffle(edit people)
  exchange.plan.family.add_circle("Children", people[..10])
  exchange.plan.family.add_circle("Teens", people[10..19])
  for _ in 0..6 {
    rng.shuffle(edit people)
    exchange.plan.family.keep_apart(people[0], people[1..3])
  }

  exchange.draw(seed)
  hand_out_all(edit exchange)
  exchange
}

test "as one after another drops out or is replaced, no other circle's name or slip changes" {
  set_time_limit(120s)
  seed = each(0..30)
  var exchange = thirty_with_rules(u64(seed))
  for turn in 0..3 {
    before = copy exchange
    family = before.plan.family
    leaver = family.participants()[(seed + 7 * turn) % 28]
    match (seed + turn) % 3 {
      0 => set_taking_part(edit exchange, leaver, false)
      1 => exchange.remove_person(leaver)
      else => exchange.bring_in_stand_in(leaver, "Zed", family.people[leaver].household)
    }

    listed = mend_and_reprint(edit exchange)
    expect exchange.stage() == :finished
    for other in family.participants() {
      if family.circle_of(other) == family.circle_of(leaver) { continue }
      expect exchange.gifts[other] == before.gifts[other] and not listed.has(other)
    }
  }
}

test "a late pair costs slips just when one of the two had drawn the other" {
  var exchange = thirty_with_rules(u64(each(0..4)))
  people = exchange.plan.family.participants()
  (a, b) = (people[2], people[each(3..30)])
  was_drawn = exchange.gifts[a] == b or exchange.gifts[b] == a
  exchange.plan.family.keep_apart(a, [b])
  expect mend_and_reprint(edit exchange).is_empty() != was_drawn
  expect exchange.stage() == :finished and exchange.gifts[a] != b and exchange.gifts[b] != a
}
