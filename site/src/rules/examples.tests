// Plans and exchanges for tests, which speak of people by name.
import json
import ./draws { Gifts, PersonId }
import ./exchange { Exchange }
import ./plan { Plan }
import ./roster
import ./family { Person }
import ./sample { sample_exchange }

pub const three_couples = "Ada, Ben\nCleo, Dev\nEve, Finn"

pub fn plan_of(households: Str) -> Plan {
  var plan = Plan { year: 2027 }
  roster.add_households(edit plan.family, households) catch _ { panic("the names should differ") }
  plan
}

pub fn id_of(plan: Plan, name: Str) -> PersonId {
  plan.family.people.keys().first_where(id => plan.family.name(id) == name)
    else panic("no such person")
}

pub fn ids_of(plan: Plan, names: [Str]) -> List<PersonId> { names.map(name => id_of(plan, name)) }

pub fn keep_apart(edit plan: Plan, name: Str, others: [Str]) {
  plan.family.keep_apart(id_of(plan, name), ids_of(plan, others))
}

pub fn add_circle(edit plan: Plan, name: Str, members: [Str]) {
  plan.family.add_circle(name, ids_of(plan, members)) catch _ { panic("the name should be free") }
}

pub fn names_of(plan: Plan, ids: [PersonId]) -> Text {
  ids.map(id => plan.family.name(id)).sorted().join(" ")
}

// In each circle, each person has drawn the next, and the last has the first. No pairing is set by
// hand.
pub fn drawn_in_a_ring(plan: Plan) -> Exchange {
  rings = plan.family.circles().map(circle => plan.family.participants_in(circle))
  gifts = rings
    .flat_map(ids => List.filled_by(ids.size, i => "[{ids[i]},{ids[(i + 1) % ids.size]}]"))
    .join(",")
  saved = json.encode(Exchange(plan)).replace(`"gifts":[]`, "\"gifts\":[{gifts}]")
  Exchange.read(saved) else panic("it should read back")
}

pub fn giver_of(gifts: Gifts, person: PersonId) -> PersonId {
  gifts.keys().first_where(giver => gifts[giver] == person) else panic("everyone has a giver")
}

pub fn hand_out_all(edit exchange: Exchange) {
  for giver in exchange.plan.family.participants() { exchange.hand_out(giver) }
}

pub fn drawn_and_handed_out(households: Str, seed: u64) -> Exchange {
  var exchange = Exchange(plan_of(households))
  exchange.draw(seed)
  hand_out_all(edit exchange)
  exchange
}

// In the sample, Nana Rose is paired by hand with Lucy.
pub fn thirty_handed_out(seed: u64) -> Exchange {
  var exchange = sample_exchange(2027)
  exchange.draw(seed)
  hand_out_all(edit exchange)
  exchange
}

// This is the switch in a person's editor, which mends nothing.
pub fn set_taking_part(edit exchange: Exchange, id: PersonId, is_taking_part: Bool) {
  exchange.update_person(id, Person { ..exchange.plan.family.people[id], is_taking_part })
}

pub fn reloaded(exchange: Exchange) -> Exchange {
  Exchange.read(json.encode(exchange)) else panic("it should read back")
}

// Mends the draw, and hands out the new slips. Returns who got one.
pub fn mend_and_reprint(edit exchange: Exchange) -> List<PersonId> {
  exchange.mend()
  listed = exchange.givers_whose_slip_is(:outdated)
  for giver in listed { exchange.hand_out(giver) }
  listed
}
