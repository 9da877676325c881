fn couple() -> Family {
  var family = Family()
  home = family.add_household("Home")
  family.add_person("Ada", home)
  family.add_person("Ben", home)
  family
}

test "someone may respell their own name, but not take another's" {
  var family = couple()
  ada = family.participants()[0]
  family.update_person(ada, Person { ..family.people[ada], name: " ADA " })
  expect family.name(ada) == "ADA"
  expect family.update_person(ada, Person {
    ..family.people[ada],
    name: "ben",
  }) fails NameProblem.taken("Ben")
}

test "someone who moves out is listed with their new household" {
  var family = couple()
  [ada, ben] = family.participants() else panic("there are two")
  flat = family.add_household("")
  family.update_person(ada, Person { name: "Ada", household: flat })
  expect not family.live_together(ada, ben)
  expect family.in_order([ada, ben]) == [ben, ada]
  family.remove_person(ben)
  expect family.households().map(household => household.title) == ["Ada’s household"]
}

test "a whole name is found first, whatever its capitals, and then the rest in their order" {
  var family = Family()
  for name in ["Aydın Işık", "Beverly", "Eve", "Ève", "Işık", "Steve"] {
    family.add_person(name, 0)
  }

  (typed, found) = each(
    (" EVE ", "Eve"),
    ("eve", "Eve, Ève, Beverly, Steve"),
    ("ève", "Ève, Eve, Beverly, Steve"),
    ("ev", "Beverly, Eve, Ève, Steve"),
    ("IŞIK", "Işık, Aydın Işık"),
    ("Zed", ""),
  )

  expect family.find(family.participants(), typed).map(id => family.name(id)).join(", ") == found
}

fn listed_circles(family: Family) -> List<Text> {
  family.circles().map(circle => {
    names = family.members_of(circle).map(id => family.name(id))
    "{family.circle_name(circle)} ({names.join(" ")})"
  })
}

test "joining a circle leaves the last, and Everyone else takes whoever has none" {
  var family = couple()
  [ada, ben] = family.participants() else panic("there are two")
  family.add_circle("Children", [ada, ben])
  family.add_circle("Teens", [ben])
  family.add_person("Cleo", 1)
  expect listed_circles(family) == ["Children (Ada)", "Teens (Ben)", "Everyone else (Cleo)"]

  [children, teens] = family.circle_names.keys() else panic("there are two")
  family.update_circle(children, " CHILDREN ", [family.participants()[2]])
  expect listed_circles(family) == ["CHILDREN (Cleo)", "Teens (Ben)", "Everyone else (Ada)"]
  family.delete_circle(teens)
  expect listed_circles(family) == ["CHILDREN (Cleo)", "Everyone else (Ada Ben)"]
}

test "a circle's name can't be blank or another's, whatever its capitals or spacing" {
  var family = couple()
  for name in ["Little Ones", "Teens"] { family.add_circle(name, []) }
  (before, teens) = (copy family, family.circle_names.keys()[1])
  (typed, problem) = each(
    ("", NameProblem.blank),
    (" \u{a0}\u{200b}", NameProblem.blank),
    (" little   ONES ", NameProblem.taken_by_circle("Little Ones")),
    ("LittleOnes", NameProblem.taken_by_circle("Little Ones")),
    ("everyone  Else", NameProblem.taken_by_circle("Everyone else")),
  )

  var refusals = List<NameProblem>()
  family.add_circle(typed, before.participants()) catch e { refusals.push(e) }
  family.update_circle(teens, typed, before.participants()) catch e { refusals.push(e) }
  expect refusals == [problem, problem] and family == before
}
