import ../examples {
  drawn_and_handed_out, giver_of, hand_out_all, id_of, mend_and_reprint, plan_of, set_taking_part,
  thirty_handed_out, three_couples,
}
import ../roster

test "a latecomer's giver is one of three who get a new slip" (seed: u64) {
  var exchange = drawn_and_handed_out(three_couples, seed)
  roster.add_households(edit exchange.plan.family, "Gus")
  expect exchange.mend() == 1
  outdated = exchange.givers_whose_slip_is(:outdated)
  expect outdated.size == 3
  expect outdated.any(giver => exchange.gifts[giver] == id_of(exchange.plan, "Gus"))
}

// Those who need a new slip, and might be this person's giver for all that the organizer knows.
fn suspects_for(exchange: Exchange, person: PersonId) -> List<PersonId> {
  options = exchange.plan.options()
  exchange.givers_whose_slip_is(:outdated).filter(giver => options[giver].has(person))
}

type Parting = drops_out | is_removed | is_unpaired_first

test "when Lucy's giver by hand leaves, her new one is one of three" {
  seed = u64(each(0..12))
  var exchange = thirty_handed_out(seed)
  (nana, lucy) = (id_of(exchange.plan, "Nana Rose"), id_of(exchange.plan, "Lucy"))
  options = exchange.plan.options()
  match each(Parting.drops_out, Parting.is_removed, Parting.is_unpaired_first) {
    :drops_out => set_taking_part(edit exchange, nana, false)
    :is_removed => exchange.remove_person(nana)
    :is_unpaired_first => {
      exchange.plan.clear_pairing(nana)
      expect exchange.mend() == 0
      set_taking_part(edit exchange, nana, false)
    }
  }

  disturbed = exchange.mend()
  suspects = suspects_for(exchange, lucy)
  expect suspects.size == 3 and suspects.any(giver => exchange.gifts[giver] == lucy)
  expect exchange.givers_whose_slip_is(:outdated).size <= disturbed + 2

  // Whether they could have had Nana Rose doesn't tell them apart either.
  expect suspects.count(giver => options[giver].has(nana)) is 0 | 3
}

test "a changed pairing or a newly barred gift doesn't show who takes its recipient over" {
  seed = u64(each(0..12))
  var exchange = thirty_handed_out(seed)
  giver = id_of(exchange.plan, each("Nana Rose", "Ada"))
  freed = exchange.gifts[giver]
  if exchange.plan.by_hand.has(giver) {
    exchange.plan.set_pairing(giver, id_of(exchange.plan, "Kate"))
  } else {
    exchange.plan.set_past_gift(2026, giver, freed)
  }

  exchange.mend()
  expect suspects_for(exchange, freed).size == 3
}

test "a late pairing by hand costs four slips, even if it's the one that was drawn" {
  var exchange = thirty_handed_out(u64(each(0..12)))
  ada = id_of(exchange.plan, "Ada")
  exchange.plan.set_pairing(ada, exchange.gifts[ada])
  expect exchange.mend() == 0
  outdated = exchange.givers_whose_slip_is(:outdated)
  expect outdated.size == 4 and outdated.has(ada)
}

test "an ordinary dropout among thirty costs at most three slips for each name that changes" {
  seed = u64(each(0..12))
  var exchange = thirty_handed_out(seed)
  disturbed = exchange.drop_out_and_mend([id_of(exchange.plan, each("Ada", "Lucy"))])
  expect 1 <= disturbed <= 2 and exchange.givers_whose_slip_is(:outdated).size <= 3 * disturbed
}

test "the number of new slips doesn't say whether the latecomer's giver had one" (seed: u64) {
  var exchange = Exchange(plan_of(three_couples))
  exchange.draw(seed)
  holders = each(0..=6)
  for giver in exchange.plan.family.participants()[..holders] { exchange.hand_out(giver) }
  roster.add_households(edit exchange.plan.family, "Gus")
  exchange.mend()
  expect exchange.givers_whose_slip_is(:outdated).size == min(3, holders)
}

test "a dropout that's undone leaves their giver as one of three" {
  seed = u64(each(0..12))
  undone = thirty_handed_out(seed)
  ada = id_of(undone.plan, "Ada")
  var exchange = copy undone
  exchange.drop_out_and_mend([ada])
  options = undone.plan.options()
  expect exchange.givers_whose_slip_is(:outdated).count(giver => options[giver].has(ada)) >= 3
}

test "someone who comes back without their old giver gets one of three" {
  seed = u64(each(0..12))
  var exchange = thirty_handed_out(seed)
  ada = id_of(exchange.plan, "Ada")
  exchange.drop_out_and_mend([ada, giver_of(exchange.gifts, ada)])
  hand_out_all(edit exchange)
  set_taking_part(edit exchange, ada, true)
  exchange.mend()
  expect suspects_for(exchange, ada).size >= 3
}

test "if a dropout comes straight back, their giver doesn't vanish from the list of new slips" {
  seed = u64(each(0..12))
  var exchange = thirty_handed_out(seed)
  exchange.drop_out_and_mend([id_of(exchange.plan, "Ada")])
  listed = exchange.givers_whose_slip_is(:outdated)
  set_taking_part(edit exchange, id_of(exchange.plan, "Ada"), true)
  exchange.mend()
  expect exchange.givers_whose_slip_is(:outdated) == listed
}

test "if a dropout comes back after the reprint, the same three get new slips again" {
  var exchange = thirty_handed_out(0)
  set_taking_part(edit exchange, id_of(exchange.plan, "Ada"), false)
  listed = mend_and_reprint(edit exchange)
  set_taking_part(edit exchange, id_of(exchange.plan, "Ada"), true)
  expect listed.size == 3 and mend_and_reprint(edit exchange) == listed
}

test "whoever leaves and comes back, their giver isn't the only name on both lists" {
  set_time_limit(120s)
  var exchange = thirty_handed_out(u64(each(0..4)))
  person = exchange.plan.family.participants()[each(0..30)]
  is_secret = not exchange.plan.by_hand.values().has(person)
  var lists = List<List<PersonId>>()
  for is_taking_part in [false, true] {
    set_taking_part(edit exchange, person, is_taking_part)
    lists.push(mend_and_reprint(edit exchange))
  }

  on_both = lists[0].filter(giver => lists[1].has(giver))
  if is_secret { expect on_both != [giver_of(exchange.gifts, person)] }
}

test "the real giver is as often first, second or third on the list, and anyone may be a decoy" {
  set_time_limit(120s)
  var places = Map<Int, Int>(), decoyed = Map<PersonId, Int>()
  for seed in 0..300 {
    var exchange = thirty_handed_out(u64(seed))
    roster.add_households(edit exchange.plan.family, "Gus")
    for place, giver in mend_and_reprint(edit exchange) {
      if exchange.gifts[giver] == id_of(exchange.plan, "Gus") {
        places.increment(place)
      } else {
        decoyed.increment(giver)
      }
    }
  }

  expect places.size == 3 and places.all((_, times) => 70 <= times <= 130)
  expect decoyed.size == 28 and decoyed.all((_, times) => times <= 45)
}

test "whoever a stand-in replaces, and wherever they live, their giver is one of three" {
  set_time_limit(120s)
  var exchange = thirty_handed_out(u64(each(0..3)))
  before = copy exchange
  leaver = before.plan.family.participants()[each(0..30)]
  housemate = each(leaver, giver_of(before.gifts, leaver), before.gifts[leaver])
  exchange.bring_in_stand_in(leaver, "Zed", before.plan.family.people[housemate].household)
  zed = id_of(exchange.plan, "Zed")
  disturbed = exchange.mend()
  giver = giver_of(exchange.gifts, zed)
  suspects = suspects_for(exchange, zed)
  expect suspects.size >= 3 and suspects.has(giver)

  // The stand-in's own gift is new too, and has its own decoys.
  expect exchange.givers_whose_slip_is(:outdated).size <= 3 * (disturbed + 1)

  // She may well guess that it's whoever had the leaver. Unless she set that, it still leaves
  // three.
  if before.gifts[giver] == leaver and not before.plan.by_hand.has(giver) {
    options = before.plan.options()
    expect suspects.count(other => options[other].has(leaver)) >= 3
  }
}

test "a dropout that's undone for a stand-in names their giver with the same two others" {
  var dropped = thirty_handed_out(0), replaced = thirty_handed_out(0)
  ada = id_of(dropped.plan, "Ada")
  set_taking_part(edit dropped, ada, false)
  replaced.bring_in_stand_in(ada, "Zed", replaced.plan.family.people[ada].household)
  (first, second) = (mend_and_reprint(edit dropped), mend_and_reprint(edit replaced))
  expect first.count(giver => second.has(giver)) == 3
}

type FirstTry = drop_out | remove | stand_in_from_elsewhere

test "whatever was tried and undone before a stand-in, their giver isn't alone on both lists" {
  set_time_limit(120s)
  first_try = FirstTry.all[each(0..FirstTry.all.size)]
  var unmasked = 0
  for seed in 0..120 {
    var exchange = thirty_handed_out(u64(seed)), undone = copy exchange
    leaver = exchange.plan.family.participants()[seed % 30]
    match first_try {
      :drop_out => set_taking_part(edit undone, leaver, false)
      :remove => undone.remove_person(leaver)
      :stand_in_from_elsewhere => {
        elsewhere = undone.plan.family.add_household("")
        undone.bring_in_stand_in(leaver, "Zed", elsewhere)
      }
    }

    exchange.bring_in_stand_in(leaver, "Zed", exchange.plan.family.people[leaver].household)
    (first, second) = (mend_and_reprint(edit undone), mend_and_reprint(edit exchange))
    giver = giver_of(exchange.gifts, id_of(exchange.plan, "Zed"))
    if first.filter(id => second.has(id)) == [giver] { unmasked += 1 }
  }

  expect unmasked == 0
}
