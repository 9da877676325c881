import ./examples {
  add_circle, drawn_and_handed_out, giver_of, hand_out_all, id_of, keep_apart, plan_of,
  set_taking_part, thirty_handed_out,
}
import ./family { Person }
import ./roster
import ./sample { sample_exchange }

const six = "Ada, Ben\nCleo, Dev\nEve, Finn"

test "after a mend, those whose recipient changed need a new slip" (seed: u64) {
  var exchange = drawn_and_handed_out(six, seed)
  before = copy exchange.gifts
  set_taking_part(edit exchange, id_of(exchange.plan, "Finn"), false)
  expect exchange.stage() == :needs_mending and exchange.finished_draw() is none

  exchange.mend()
  expect exchange.stage() == :finished
  changed = exchange.gifts.filter((giver, recipient) => before[giver] != recipient).keys()
  outdated = exchange.givers_whose_slip_is(:outdated)
  expect changed.all(giver => outdated.has(giver))
  expect 1 <= changed.size <= 2
}

test "if someone comes back before new slips go out, the old draw is restored" (seed: u64) {
  var exchange = drawn_and_handed_out(six, seed)
  before = copy exchange.gifts
  for is_taking_part in [false, true] {
    set_taking_part(edit exchange, id_of(exchange.plan, "Finn"), is_taking_part)
    exchange.mend()
  }

  expect exchange.finished_draw()?.open_all() == before
  expect exchange.slip_state(id_of(exchange.plan, "Finn")) == :handed_out
}

test "a draw that can't be mended is kept until it can" {
  var exchange = drawn_and_handed_out("Ada, Ben\nCleo, Dev", 1)
  before = copy exchange.gifts
  set_taking_part(edit exchange, id_of(exchange.plan, "Dev"), false)
  exchange.mend()
  expect exchange.stage() == :needs_mending
  set_taking_part(edit exchange, id_of(exchange.plan, "Dev"), true)
  expect exchange.finished_draw()?.open_all() == before
}

test "drawing again outdates every slip, even if the names come out the same" {
  var exchange = drawn_and_handed_out("Ada\nBen", 1)
  exchange.draw(2)
  expect exchange.givers_whose_slip_is(:outdated).size == 2
}

test "next year's draw repeats none of this year's" (seed: u64) {
  var exchange = drawn_and_handed_out(six, seed)
  before = copy exchange.gifts
  exchange.start_next_year()
  expect exchange.plan.year == 2028 and exchange.stage() == :planning
  exchange.draw(seed)
  expect exchange.givers_whose_slip_is(:waiting).size == 6
  expect before.all((giver, recipient) => exchange.gifts[giver] != recipient)
}

test "an exchange reads back as it was saved" {
  exchange = drawn_and_handed_out(six, 1)
  expect json.try_decode<Exchange>(json.encode(exchange)) == exchange
}

test "a latecomer's giver is one of three who get a new slip" (seed: u64) {
  var exchange = drawn_and_handed_out(six, seed)
  roster.add_households(edit exchange.plan.family, "Gus")
  expect exchange.mend() == 1
  outdated = exchange.givers_whose_slip_is(:outdated)
  expect outdated.size == 3
  expect outdated.any(giver => exchange.gifts[giver] == id_of(exchange.plan, "Gus"))
}

test "the mended draw is the one that's filed, and earlier years stay" (seed: u64) {
  var exchange = drawn_and_handed_out(six, seed)
  (ada, finn) = (id_of(exchange.plan, "Ada"), id_of(exchange.plan, "Finn"))
  exchange.plan.set_past_gift(2020, ada, finn)
  exchange.drop_out_and_mend([finn])
  mended = copy exchange.gifts
  exchange.start_next_year()
  expect exchange.plan.past[2027] == mended and mended.size == 5
  expect exchange.plan.past_recipient(2020, ada) == finn
  expect not exchange.plan.family.takes_part(finn)
}

test "there's no moving on without a draw, or past the last year" {
  var exchange = Exchange(plan_of(six))
  if each(false, true) {
    exchange.plan.year = 9999
    exchange.draw(1)
  }

  before = copy exchange
  exchange.start_next_year()
  expect exchange == before
}

type Guess = by_hand | last_year | moves_in

test "a rule that names a pairing puts the draw on hold, whether or not it was drawn" (seed: u64) {
  var exchange = drawn_and_handed_out("Ada\nBen\nCleo\nDev", seed)
  (ada, guessed) = (id_of(exchange.plan, "Ada"), id_of(exchange.plan, each("Ben", "Cleo", "Dev")))
  plan_before = copy exchange.plan
  match each(Guess.by_hand, Guess.last_year, Guess.moves_in) {
    :by_hand => exchange.plan.set_pairing(ada, guessed)
    :last_year => exchange.plan.set_past_gift(2026, ada, guessed)
    :moves_in => {
      household = plan_before.family.people[guessed].household
      exchange.update_person(ada, Person { name: "Ada", household })
    }
  }

  expect exchange.stage() == :needs_mending
  exchange.plan = plan_before
  expect exchange.stage() == :finished
}

test "a change that rules nothing out leaves the draw standing" {
  var exchange = drawn_and_handed_out(six, 1)
  (ada, cleo) = (id_of(exchange.plan, "Ada"), id_of(exchange.plan, "Cleo"))
  exchange.plan.set_past_gift(2020, ada, cleo)
  household = exchange.plan.family.add_household("")
  exchange.update_person(ada, Person { name: "Adah", household })
  expect exchange.stage() == :finished and exchange.givers_whose_slip_is(:handed_out).size == 6
}

// Those who need a new slip, and might be this person's giver for all that the organizer knows.
fn suspects_for(exchange: Exchange, person: PersonId) -> List<PersonId> {
  options = exchange.plan.options()
  exchange.givers_whose_slip_is(:outdated).filter(giver => options[giver].has(person))
}

type Parting = drops_out | is_removed | is_unpaired_first

test "when Lucy's giver by hand leaves, her new one is one of three" {
  seed = u64(each(0..12))
  var exchange = thirty_handed_out(seed)
  (nana, lucy) = (id_of(exchange.plan, "Nana Rose"), id_of(exchange.plan, "Lucy"))
  options = exchange.plan.options()
  match each(Parting.drops_out, Parting.is_removed, Parting.is_unpaired_first) {
    :drops_out => set_taking_part(edit exchange, nana, false)
    :is_removed => exchange.remove_person(nana)
    :is_unpaired_first => {
      exchange.plan.clear_pairing(nana)
      expect exchange.mend() == 0
      set_taking_part(edit exchange, nana, false)
    }
  }

  disturbed = exchange.mend()
  suspects = suspects_for(exchange, lucy)
  expect suspects.size == 3 and suspects.any(giver => exchange.gifts[giver] == lucy)
  expect exchange.givers_whose_slip_is(:outdated).size <= disturbed + 2

  // Whether they could have had Nana Rose doesn't tell them apart either.
  expect suspects.count(giver => options[giver].has(nana)) is 0 | 3
}

test "a changed pairing or a newly barred gift doesn't show who takes its recipient over" {
  seed = u64(each(0..12))
  var exchange = thirty_handed_out(seed)
  giver = id_of(exchange.plan, each("Nana Rose", "Ada"))
  freed = exchange.gifts[giver]
  if exchange.plan.by_hand.has(giver) {
    exchange.plan.set_pairing(giver, id_of(exchange.plan, "Kate"))
  } else {
    exchange.plan.set_past_gift(2026, giver, freed)
  }

  exchange.mend()
  expect suspects_for(exchange, freed).size == 3
}

test "a late pairing by hand costs four slips, even if it's the one that was drawn" {
  var exchange = thirty_handed_out(u64(each(0..12)))
  ada = id_of(exchange.plan, "Ada")
  exchange.plan.set_pairing(ada, exchange.gifts[ada])
  expect exchange.mend() == 0
  outdated = exchange.givers_whose_slip_is(:outdated)
  expect outdated.size == 4 and outdated.has(ada)
}

test "an ordinary dropout among thirty costs at most three slips for each name that changes" {
  seed = u64(each(0..12))
  var exchange = thirty_handed_out(seed)
  disturbed = exchange.drop_out_and_mend([id_of(exchange.plan, each("Ada", "Lucy"))])
  expect 1 <= disturbed <= 2 and exchange.givers_whose_slip_is(:outdated).size <= 3 * disturbed
}

test "the number of new slips doesn't say whether the latecomer's giver had one" (seed: u64) {
  var exchange = Exchange(plan_of(six))
  exchange.draw(seed)
  holders = each(0..=6)
  for giver in exchange.plan.family.participants()[..holders] { exchange.hand_out(giver) }
  roster.add_households(edit exchange.plan.family, "Gus")
  exchange.mend()
  expect exchange.givers_whose_slip_is(:outdated).size == min(3, holders)
}

test "a dropout that's undone leaves their giver as one of three" {
  seed = u64(each(0..12))
  undone = thirty_handed_out(seed)
  ada = id_of(undone.plan, "Ada")
  var exchange = copy undone
  exchange.drop_out_and_mend([ada])
  options = undone.plan.options()
  expect exchange.givers_whose_slip_is(:outdated).count(giver => options[giver].has(ada)) >= 3
}

test "someone who comes back without their old giver gets one of three" {
  seed = u64(each(0..12))
  var exchange = thirty_handed_out(seed)
  ada = id_of(exchange.plan, "Ada")
  exchange.drop_out_and_mend([ada, giver_of(exchange.gifts, ada)])
  hand_out_all(edit exchange)
  set_taking_part(edit exchange, ada, true)
  exchange.mend()
  expect suspects_for(exchange, ada).size >= 3
}

test "if a dropout comes straight back, their giver doesn't vanish from the list of new slips" {
  seed = u64(each(0..12))
  var exchange = thirty_handed_out(seed)
  exchange.drop_out_and_mend([id_of(exchange.plan, "Ada")])
  listed = exchange.givers_whose_slip_is(:outdated)
  set_taking_part(edit exchange, id_of(exchange.plan, "Ada"), true)
  exchange.mend()
  expect exchange.givers_whose_slip_is(:outdated) == listed
}

test "a mend with nothing to do changes nothing, whether or not new slips are due" (seed: u64) {
  var exchange = drawn_and_handed_out(six, seed)
  if each(false, true) { exchange.drop_out_and_mend([id_of(exchange.plan, "Finn")]) }

  before = copy exchange
  exchange.mend()
  expect exchange == before
}

test "a backup with a damaged digit is refused, or else can be mended and filed" {
  set_time_limit(120s)
  var original = drawn_and_handed_out(six, 1)
  original.plan.set_pairing(id_of(original.plan, "Ada"), id_of(original.plan, "Eve"))
  original.plan.set_past_gift(2026, id_of(original.plan, "Ben"), id_of(original.plan, "Dev"))
  if each(false, true) {
    keep_apart(edit original.plan, "Ada", ["Dev"])
    add_circle(edit original.plan, "Children", ["Dev", "Finn"])
  }

  saved = json.encode(original)
  for at in 0..saved.size {
    if not saved[at].is_digit() { continue }
    for digit in 0..10 {
      var exchange = Exchange.read("{saved[..at]}{digit}{saved[at + 1..]}") else continue
      exchange.mend()
      expect (exchange.stage() == :finished) == (exchange.plan.shortage() is none)
      exchange.start_next_year()
      expect exchange.stage() == :planning
    }
  }
}

// Mends the draw, and hands out the new slips. Returns who got one.
fn mend_and_reprint(edit exchange: Exchange) -> List<PersonId> {
  exchange.mend()
  listed = exchange.givers_whose_slip_is(:outdated)
  for giver in listed { exchange.hand_out(giver) }
  listed
}

test "if a dropout comes back after the reprint, the same three get new slips again" {
  var exchange = thirty_handed_out(0)
  set_taking_part(edit exchange, id_of(exchange.plan, "Ada"), false)
  listed = mend_and_reprint(edit exchange)
  set_taking_part(edit exchange, id_of(exchange.plan, "Ada"), true)
  expect listed.size == 3 and mend_and_reprint(edit exchange) == listed
}

test "whoever leaves and comes back, their giver isn't the only name on both lists" {
  set_time_limit(120s)
  var exchange = thirty_handed_out(u64(each(0..4)))
  person = exchange.plan.family.participants()[each(0..30)]
  is_secret = not exchange.plan.by_hand.values().has(person)
  var lists = List<List<PersonId>>()
  for is_taking_part in [false, true] {
    set_taking_part(edit exchange, person, is_taking_part)
    lists.push(mend_and_reprint(edit exchange))
  }

  on_both = lists[0].filter(giver => lists[1].has(giver))
  if is_secret { expect on_both != [giver_of(exchange.gifts, person)] }
}

test "the real giver is as often first, second or third on the list, and anyone may be a decoy" {
  set_time_limit(120s)
  var places = Map<Int, Int>(), decoyed = Map<PersonId, Int>()
  for seed in 0..300 {
    var exchange = thirty_handed_out(u64(seed))
    roster.add_households(edit exchange.plan.family, "Gus")
    for place, giver in mend_and_reprint(edit exchange) {
      if exchange.gifts[giver] == id_of(exchange.plan, "Gus") {
        places.increment(place)
      } else {
        decoyed.increment(giver)
      }
    }
  }

  expect places.size == 3 and places.all((_, times) => 70 <= times <= 130)
  expect decoyed.size == 28 and decoyed.all((_, times) => times <= 45)
}

test "whoever a stand-in replaces, and wherever they live, their giver is one of three" {
  set_time_limit(120s)
  var exchange = thirty_handed_out(u64(each(0..3)))
  before = copy exchange
  leaver = before.plan.family.participants()[each(0..30)]
  housemate = each(leaver, giver_of(before.gifts, leaver), before.gifts[leaver])
  exchange.bring_in_stand_in(leaver, "Zed", before.plan.family.people[housemate].household)
  zed = id_of(exchange.plan, "Zed")
  disturbed = exchange.mend()
  giver = giver_of(exchange.gifts, zed)
  suspects = suspects_for(exchange, zed)
  expect suspects.size >= 3 and suspects.has(giver)

  // The stand-in's own gift is new too, and has its own decoys.
  expect exchange.givers_whose_slip_is(:outdated).size <= 3 * (disturbed + 1)

  // She may well guess that it's whoever had the leaver. Unless she set that, it still leaves
  // three.
  if before.gifts[giver] == leaver and not before.plan.by_hand.has(giver) {
    options = before.plan.options()
    expect suspects.count(other => options[other].has(leaver)) >= 3
  }
}

test "a dropout that's undone for a stand-in names their giver with the same two others" {
  var dropped = thirty_handed_out(0), replaced = thirty_handed_out(0)
  ada = id_of(dropped.plan, "Ada")
  set_taking_part(edit dropped, ada, false)
  replaced.bring_in_stand_in(ada, "Zed", replaced.plan.family.people[ada].household)
  (first, second) = (mend_and_reprint(edit dropped), mend_and_reprint(edit replaced))
  expect first.count(giver => second.has(giver)) == 3
}

type FirstTry = drop_out | remove | stand_in_from_elsewhere

test "whatever was tried and undone before a stand-in, their giver isn't alone on both lists" {
  set_time_limit(120s)
  first_try = FirstTry.all[each(0..FirstTry.all.size)]
  var unmasked = 0
  for seed in 0..120 {
    var exchange = thirty_handed_out(u64(seed)), undone = copy exchange
    leaver = exchange.plan.family.participants()[seed % 30]
    match first_try {
      :drop_out => set_taking_part(edit undone, leaver, false)
      :remove => undone.remove_person(leaver)
      :stand_in_from_elsewhere => {
        elsewhere = undone.plan.family.add_household("")
        undone.bring_in_stand_in(leaver, "Zed", elsewhere)
      }
    }

    exchange.bring_in_stand_in(leaver, "Zed", exchange.plan.family.people[leaver].household)
    (first, second) = (mend_and_reprint(edit undone), mend_and_reprint(edit exchange))
    giver = giver_of(exchange.gifts, id_of(exchange.plan, "Zed"))
    if first.filter(id => second.has(id)) == [giver] { unmasked += 1 }
  }

  expect unmasked == 0
}

test "in a large family with circles, each of the children's nine draws comes up about as often" {
  set_time_limit(120s)
  var exchange = Exchange(plan_of(List.filled_by(32, i => "Cousin {i}").join("\n")))
  people = exchange.plan.family.participants()
  for i in 0..7 {
    exchange.plan.family.add_circle("Circle {i}", people[4 * i..4 * i + 4])
  }

  var tally = Map<List<PersonId>, Int>()
  for seed in 0..1800 {
    exchange.draw(u64(seed))
    tally.increment(people[..4].map(child => exchange.gifts[child]))
  }

  expect tally.size == 9
  expect tally.all((_, times) => 160 <= times <= 240)
}

// The sample with two circles and about a dozen pairs, all chosen at random.
fn thirty_with_rules(seed: u64) -> Exchange {
  var exchange = sample_exchange(2027), rng = random.new(seed)
  var people = exchange.plan.family.participants()
  people.retain(id => not exchange.plan.by_hand.any((from, to) => id == from or id == to))
  rng.shuffle(edit people)
  exchange.plan.family.add_circle("Children", people[..10])
  exchange.plan.family.add_circle("Teens", people[10..19])
  for _ in 0..6 {
    rng.shuffle(edit people)
    exchange.plan.family.keep_apart(people[0], people[1..3])
  }

  exchange.draw(seed)
  hand_out_all(edit exchange)
  exchange
}

test "as one after another drops out or is replaced, no other circle's name or slip changes" {
  set_time_limit(120s)
  seed = each(0..30)
  var exchange = thirty_with_rules(u64(seed))
  for turn in 0..3 {
    before = copy exchange
    family = before.plan.family
    leaver = family.participants()[(seed + 7 * turn) % 28]
    match (seed + turn) % 3 {
      0 => set_taking_part(edit exchange, leaver, false)
      1 => exchange.remove_person(leaver)
      else => exchange.bring_in_stand_in(leaver, "Zed", family.people[leaver].household)
    }

    listed = mend_and_reprint(edit exchange)
    expect exchange.stage() == :finished
    for other in family.participants() {
      if family.circle_of(other) == family.circle_of(leaver) { continue }
      expect exchange.gifts[other] == before.gifts[other] and not listed.has(other)
    }
  }
}

test "a late pair costs slips just when one of the two had drawn the other" {
  var exchange = thirty_with_rules(u64(each(0..4)))
  people = exchange.plan.family.participants()
  (a, b) = (people[2], people[each(3..30)])
  was_drawn = exchange.gifts[a] == b or exchange.gifts[b] == a
  exchange.plan.family.keep_apart(a, [b])
  expect mend_and_reprint(edit exchange).is_empty() != was_drawn
  expect exchange.stage() == :finished and exchange.gifts[a] != b and exchange.gifts[b] != a
}
