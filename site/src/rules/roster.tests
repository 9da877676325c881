import unicode

fn listing(family: Family) -> List<Text> {
  family.households()
    .map(household => "{household.title}: {household.members.map(id => family.name(id)).join("/")}")
}

test "each line is a household, with or without a name" {
  var family = Family()
  add_households(
    edit family,
    "The Okafors: Ada, Ben & Chidi,\r\n\n  Mary   Jo and Sandy\nIvo\tJune",
  )
  expect listing(family) == [
    "The Okafors: Ada/Ben/Chidi",
    "Mary Jo’s household: Mary Jo/Sandy",
    "Ivo’s household: Ivo/June",
  ]
}

test "two households may have the same name" {
  var family = Family()
  add_households(edit family, "Smiths: Ada\nSmiths: Ben")
  expect listing(family) == ["Smiths: Ada", "Smiths: Ben"]
}

test "a name that's taken stops the whole list, however it's typed" {
  var family = Family()
  add_households(edit family, "Zoë")
  expect add_households(edit family, "Ada\nBen, ZOË ") fails NameProblem.taken("Zoë")
  expect add_households(edit family, "Ada, ada") fails NameProblem.taken("Ada")
  expect listing(family) == ["Zoë’s household: Zoë"]
}

test "a household needs someone in it" {
  var family = Family()
  expect add_households(edit family, each("", " \n", "The Okafors:", ", ,")) fails NameProblem.blank
}

test "a no-break space, as pasted from an e-mail, is a space" {
  var family = Family()
  add_households(edit family, "Mary Jo\u{a0}and Sandy")
  expect listing(family) == ["Mary Jo’s household: Mary Jo/Sandy"]
  expect add_households(edit family, "Mary\u{a0}Jo") fails NameProblem.taken("Mary Jo")
}

test "no space or invisible character makes a second person of the same name" {
  var family = Family()
  add_households(edit family, "Mary Jo")
  for code in 0x80..0x10000 {
    char = Char.of(code) else continue
    if char.is_space() or unicode.is_default_ignorable(char) {
      for name in ["Mary {char}Jo", "{char} Mary Jo{char}"] {
        expect add_households(edit family, name) fails NameProblem.taken("Mary Jo")
      }
    }
  }
}
