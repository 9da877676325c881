// Small plans for tests, which speak of people by name.
import ./draws { PersonId }
import ./plan { Plan }
import ./roster

pub fn plan_of(households: Str) -> Plan {
  var plan = Plan { year: 2027 }
  roster.add_households(edit plan.family, households) catch _ { panic("the names should differ") }
  plan
}

pub fn id_of(plan: Plan, name: Str) -> PersonId {
  plan.family.people.keys().first_where(id => plan.family.name(id) == name)
    else panic("no such person")
}

pub fn names_of(plan: Plan, ids: [PersonId]) -> Text {
  ids.map(id => plan.family.name(id)).sorted().join(" ")
}
