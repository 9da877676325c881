import ../brute_force { Member }
import ../examples {
  drawn_and_handed_out, giver_of, hand_out_all, id_of, plan_of, reloaded, set_taking_part,
  thirty_handed_out,
}
import ../wishes { Wishes }

test "whoever's wishes change while a dropout is away, they get their old name back on a new slip" {
  var exchange = drawn_and_handed_out("Ada\nBen\nCleo\nDev\nEve\nFinn", u64(each(0..6)))
  (drawn, finn) = (copy exchange.gifts, id_of(exchange.plan, "Finn"))
  set_taking_part(edit exchange, finn, false)
  exchange.mend()
  hand_out_all(edit exchange)
  var unwished = copy exchange
  exchange.set_wishes(drawn.keys()[each(0..6)], "A scarf")
  set_taking_part(edit exchange, finn, true)
  exchange.mend()
  set_taking_part(edit unwished, finn, true)
  unwished.mend()
  expect exchange.gifts == unwished.gifts and exchange.gifts[finn] == drawn[finn]
  expect exchange.slip_state(finn) == :outdated and unwished.slip_state(finn) == :handed_out
}

// Those whose giver wasn't set by hand, who are 28 of the sample's thirty.
fn left_to_chance(exchange: Exchange) -> List<PersonId> {
  exchange.plan.family.participants().filter(id => not exchange.plan.by_hand.values().has(id))
}

// Returns everyone who then needs a new slip.
fn wish(edit exchange: Exchange, person: PersonId, wishes: Str) -> List<PersonId> {
  exchange.set_wishes(person, Wishes(wishes))
  exchange.givers_whose_slip_is(:outdated)
}

test "new wishes among thirty cost three slips, of the giver and two who might be" {
  seed = each(0..28)
  var exchange = thirty_handed_out(u64(seed))
  person = left_to_chance(exchange)[seed]
  before = copy exchange
  listed = wish(edit exchange, person, "A scarf")
  expect listed.size == 3 and listed.has(giver_of(before.gifts, person))
  expect listed.all(giver => before.plan.options()[giver].has(person))
  expect exchange.stage() == :finished and exchange.gifts == before.gifts
}

test "someone who keeps changing their mind lists the same three, with or without a reprint" {
  seed = each(0..28)
  var exchange = thirty_handed_out(u64(seed))
  person = left_to_chance(exchange)[seed]
  undone = copy exchange
  listed = wish(edit exchange, person, "A scarf")
  expect wish(edit exchange, person, "Tea") == listed
  hand_out_all(edit exchange)
  expect wish(edit exchange, person, "") == listed
  exchange = undone
  expect wish(edit exchange, person, "Jam") == listed
}

test "they're the same three after other people's wishes, and a dropout elsewhere" {
  set_time_limit(120s)
  seed = each(0..28)
  var exchange = thirty_handed_out(u64(seed))
  person = left_to_chance(exchange)[seed]
  listed = wish(edit exchange, person, "A scarf")
  giver = giver_of(exchange.gifts, person)
  others = exchange.plan.family.participants().filter(id => id != person and not listed.has(id))
  for other in others[..10] {
    hand_out_all(edit exchange)
    exchange.set_wishes(other, "Tea")
  }

  exchange.drop_out_and_mend([others[10]])
  hand_out_all(edit exchange)
  if exchange.gifts[giver] == person { expect wish(edit exchange, person, "Jam") == listed }
}

test "in every draw, Ada's are the same three after an Undo and a dropout or others' wishes" {
  set_time_limit(120s)
  var exchange = thirty_handed_out(u64(each(0..40)))
  (earlier, ada) = (copy exchange, id_of(exchange.plan, "Ada"))
  listed = wish(edit exchange, ada, "A scarf")
  exchange = exchange.undone_to(earlier)
  expect listed.size == 3 and exchange.givers_whose_slip_is(:outdated).is_empty()
  for name in each<List<Text>>(["Ben"], ["Carol", "Hans", "Yumi"]) {
    id = id_of(exchange.plan, name)
    if name == "Ben" { exchange.drop_out_and_mend([id]) } else { exchange.set_wishes(id, "Tea") }
    hand_out_all(edit exchange)
  }

  if giver_of(exchange.gifts, ada) == giver_of(earlier.gifts, ada) {
    expect wish(edit exchange, ada, "A scarf") == listed
  }
}

test "with only half of the slips out, an Undo and a dropout still leave the same three" {
  set_time_limit(120s)
  seed = each(0..28)
  var exchange = thirty_handed_out(u64(seed))
  person = left_to_chance(exchange)[seed]
  holders = exchange.plan.family.participants().filter(id => id % 2 == 0)
  exchange.slips.retain((giver, _) => holders.has(giver))
  (earlier, giver) = (copy exchange, giver_of(exchange.gifts, person))
  listed = wish(edit exchange, person, "A scarf")
  needed = exchange.listed_for_wishes_of(person)
  exchange = exchange.undone_to(earlier)
  exchange.drop_out_and_mend(
    exchange.plan.family.participants().filter(id => id != person and not needed.has(id))[..1]
  )

  for holder in holders { exchange.hand_out(holder) }
  if exchange.gifts[giver] == person { expect wish(edit exchange, person, "A scarf") == listed }
}

test "a new draw that's undone leaves nothing behind, even if wishes changed under it" {
  seed = each(0..4)
  var exchange = thirty_handed_out(u64(seed))
  person = left_to_chance(exchange)[seed]
  earlier = copy exchange
  exchange.draw(99)
  exchange.set_wishes(person, "A scarf")
  expect exchange.undone_to(earlier) == earlier
}

type Event = wishes | toggle | newcomer | undo | reprint | reload

type Events = List<(Member, Event)> where it.size <= 16

test "whatever comes between two lists for one gift, those who can be on both are" (
  events: Events,
  seed: u32,
) {
  set_time_limit(120s)
  var exchange = drawn_and_handed_out(List.filled_by(12, i => "Cousin {i}").join("\n"), seed)
  people = exchange.plan.family.participants()
  var history = List<Exchange>(), first_lists = Map<(PersonId, PersonId), List<PersonId>>()
  for count, (member, event) in events {
    before = copy exchange
    match event {
      :wishes => {
        // The list is all this change's doing only if everyone had their slip.
        if exchange.givers_whose_slip_is(:handed_out).size < exchange.gifts.size {
          hand_out_all(edit exchange)
          history.clear()
        }

        history.push(exchange)
        person = people[member % 2]
        listed = wish(edit exchange, person, "Tea {count}")
        first = first_lists.get_or_insert((giver_of(exchange.gifts, person), person), listed)
        expect listed.size == 3
        expect first.all(giver => listed.has(giver) or not exchange.gifts.has(giver))
      }
      :toggle => {
        id = people[2 + member]
        set_taking_part(edit exchange, id, not exchange.plan.family.takes_part(id))
        exchange.mend()
        history.push(before)
      }
      :newcomer => {
        exchange.plan.family.add_person("Zed {count}", exchange.plan.family.add_household(""))
        exchange.mend()
        history.push(before)
      }
      :undo => for _ in 0..=member {
        if history.pop() is some(earlier) { exchange = exchange.undone_to(earlier) }
      }
      :reprint => {
        hand_out_all(edit exchange)
        history.clear()
      }
      :reload => exchange = reloaded(exchange)
    }
  }
}

test "one change after another never adds just one name to the list" {
  set_time_limit(120s)
  var exchange = thirty_handed_out(u64(each(0..8)))
  var count = 0
  for person in exchange.plan.family.participants()[..6] {
    if exchange.plan.by_hand.values().has(person) { continue }
    listed = wish(edit exchange, person, "Tea")
    expect listed.size - count is 0 | 3 and listed.has(giver_of(exchange.gifts, person))
    count = listed.size
  }
}

test "the number of new slips doesn't say whether the giver had one" (seed: u64) {
  var exchange = Exchange(plan_of("Ada\nBen\nCleo\nDev\nEve\nFinn"))
  exchange.draw(seed)
  holders = each(0..=5)
  for giver in exchange.plan.family.participants()[..holders] { exchange.hand_out(giver) }
  finn = id_of(exchange.plan, "Finn")
  listed = wish(edit exchange, finn, "A scarf")
  expect listed.size == min(3, holders) and wish(edit exchange, finn, "Tea") == listed
}

test "a name that's new on the second list, once all have slips, is as likely a decoy as any" {
  set_time_limit(120s)
  var newcomers = 0, real = 0
  for seed in 0..600 {
    var exchange = Exchange(plan_of("Ada\nBen\nCleo\nDev\nEve\nFinn"))
    exchange.draw(u64(seed))
    (ada, finn) = (id_of(exchange.plan, "Ada"), id_of(exchange.plan, "Finn"))
    for giver in exchange.plan.family.participants()[1..] { exchange.hand_out(giver) }
    exchange.set_wishes(finn, "A scarf")
    hand_out_all(edit exchange)
    if not wish(edit exchange, finn, "Tea").has(ada) { continue }
    newcomers += 1
    if exchange.gifts[ada] == finn { real += 1 }
  }

  expect 25 * newcomers < 100 * real < 42 * newcomers
}

type OtherList = stand_in | dropout_undone | dropout_later

test "the giver isn't the only name on both the list for wishes and the list for a mend" {
  set_time_limit(120s)
  seed = each(0..28)
  var exchange = thirty_handed_out(u64(seed))
  person = left_to_chance(exchange)[seed]
  var mended = copy exchange, for_wishes = List<PersonId>()
  match each(OtherList.stand_in, OtherList.dropout_undone, OtherList.dropout_later) {
    :stand_in => {
      zed = mended.bring_in_stand_in(person, "Zed", mended.plan.family.people[person].household)
      mended.mend()
      exchange = copy mended
      hand_out_all(edit exchange)
      for_wishes = wish(edit exchange, zed, "Coffee")
    }
    :dropout_undone => {
      mended.drop_out_and_mend([person])
      for_wishes = wish(edit exchange, person, "Coffee")
    }
    :dropout_later => {
      for_wishes = wish(edit mended, person, "Coffee")
      hand_out_all(edit mended)
      mended.drop_out_and_mend([person])
    }
  }

  expect for_wishes.size == 3
  expect for_wishes.count(giver => mended.slip_state(giver) == :outdated) >= 2
}

test "after new wishes, the real giver is as often first, second or third on the list" {
  set_time_limit(120s)
  var places = Map<Int?, Int>()
  for seed in 0..300 {
    var exchange = thirty_handed_out(u64(seed))
    person = left_to_chance(exchange)[seed % 28]
    places.increment(wish(edit exchange, person, "Tea").find(giver_of(exchange.gifts, person)))
  }

  expect places.size == 3 and places.all((_, times) => 70 <= times <= 130)
}

test "wishes that change while the draw is on hold cost three slips too" {
  seed = each(0..4)
  var exchange = thirty_handed_out(u64(seed))
  person = left_to_chance(exchange)[seed]
  if each(false, true) {
    exchange.drawn_from = Map()
  } else {
    set_taking_part(edit exchange, person, false)
  }

  listed = wish(edit exchange, person, "Tea")
  expect listed.size == 3
    and listed.has(giver_of(exchange.gifts, person))
    and not listed.has(person)
}
