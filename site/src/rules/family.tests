fn couple() -> Family {
  var family = Family()
  home = family.add_household("Home")
  family.add_person("Ada", home)
  family.add_person("Ben", home)
  family
}

test "someone may respell their own name, but not take another's" {
  var family = couple()
  ada = family.participants()[0]
  family.update_person(ada, Person { ..family.people[ada], name: " ADA " })
  expect family.name(ada) == "ADA"
  expect family.update_person(ada, Person {
    ..family.people[ada],
    name: "ben",
  }) fails NameProblem.taken("Ben")
}

test "someone who moves out is listed with their new household" {
  var family = couple()
  [ada, ben] = family.participants() else panic("there are two")
  flat = family.add_household("")
  family.update_person(ada, Person { name: "Ada", household: flat })
  expect not family.live_together(ada, ben)
  expect family.in_order([ada, ben]) == [ben, ada]
  family.remove_person(ben)
  expect family.households().map(household => household.title) == ["Ada’s household"]
}
