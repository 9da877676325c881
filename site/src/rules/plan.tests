import ./examples { add_circle, id_of, keep_apart, names_of, plan_of }

fn open_names(plan: Plan, giver: Str) -> Text { names_of(plan, plan.options()[id_of(plan, giver)]) }

test "nobody may give inside their household" {
  plan = plan_of("Ada, Ben\nCleo\nDev")
  expect open_names(plan, "Ada") == "Cleo Dev"
  expect open_names(plan, "Cleo") == "Ada Ben Dev"
}

test "only recent years count, and only in the direction that the gift went" {
  var plan = plan_of("Ada\nBen\nCleo\nDev\nEve\nFinn")
  for (year, name) in [
    (2024, "Ben"), (2025, "Cleo"), (2026, "Dev"), (2027, "Eve"), (9999, "Finn"),
  ] {
    plan.set_past_gift(year, id_of(plan, "Ada"), id_of(plan, name))
  }

  expect plan.recent_years() == [2026, 2025]
  expect open_names(plan, "Ada") == "Ben Eve Finn"
  expect open_names(plan, "Dev") == "Ada Ben Cleo Eve Finn"
  plan.years_back = 0
  expect open_names(plan, "Ada") == "Ben Cleo Dev Eve Finn"
}

test "a pairing by hand binds its giver, and takes its recipient from everyone else" {
  var plan = plan_of("Ada\nBen\nCleo")
  plan.set_pairing(id_of(plan, "Ada"), id_of(plan, "Ben"))
  expect open_names(plan, "Ada") == "Ben" and open_names(plan, "Cleo") == "Ada"
  expect plan.shortage() is none

  plan.set_pairing(id_of(plan, "Ben"), id_of(plan, "Ada"))
  expect plan.shortage() == Shortage { givers: [id_of(plan, "Cleo")], recipients: [] }
}

test "a household of more than half the family is the group that's named" {
  plan = plan_of("Ada, Ben, Cleo\nDev\nEve")
  group = plan.shortage() else panic("there's no draw")
  expect names_of(plan, group.givers) == "Ada Ben Cleo"
  expect names_of(plan, group.recipients) == "Dev Eve"
}

test "someone who sits out loses their pairings by hand, and keeps their past" {
  var plan = plan_of("Ada\nBen\nCleo\nDev")
  [ada, ben, cleo, dev] = plan.family.participants() else panic("there are four")
  for (giver, recipient) in [(ada, ben), (ben, cleo), (cleo, dev)] {
    plan.set_pairing(giver, recipient)
  }

  plan.set_past_gift(2026, ben, ada)
  plan.update_person(ben, Person { ..plan.family.people[ben], is_taking_part: false })
  expect plan.by_hand == Map.of_pairs([(cleo, dev)])
  expect plan.past_recipient(2026, ben) == ada
  expect open_names(plan, "Dev") == "Ada Cleo"

  plan.remove_person(ada)
  expect plan.past_recipient(2026, ben) is none
}

test "dropouts and removals leave everyone else's pairings and past alone" {
  var plan = plan_of("Ada\nBen\nCleo\nDev\nEve")
  [ada, ben, cleo, dev, eve] = plan.family.participants() else panic("there are five")
  for (giver, recipient) in [(ada, ben), (ben, cleo), (cleo, dev), (eve, ada)] {
    plan.set_pairing(giver, recipient)
    plan.set_past_gift(2026, recipient, giver)
  }

  plan.drop_out([dev, eve])
  expect plan.family.participants() == [ada, ben, cleo] and plan.past[2026].size == 4
  expect plan.by_hand == Map.of_pairs([(ada, ben), (ben, cleo)])

  plan.remove_person(cleo)
  expect plan.by_hand == Map.of_pairs([(ada, ben)])
  expect plan.past[2026] == Map.of_pairs([(ben, ada), (ada, eve)])
}

test "a pair bars both ways, is listed once, and leaves the others free to give to each other" {
  var plan = plan_of("Ada\nBen\nCleo\nDev")
  keep_apart(edit plan, "Ben", ["Ada", "Cleo"])
  keep_apart(edit plan, "Ada", ["Ben"])
  [first, _] = plan.family.apart.keys() else panic("there are two pairs")
  expect open_names(plan, "Ben") == "Dev"
  expect open_names(plan, "Ada") == "Cleo Dev" and open_names(plan, "Cleo") == "Ada Dev"

  plan.family.remove_pair(first)
  expect open_names(plan, "Ben") == "Ada Dev"
}

test "a pair outlasts sitting out, a new name and a move, but not a removal" {
  var plan = plan_of("Ada\nBen\nCleo\nDev")
  [ada, ben, cleo, dev] = plan.family.participants() else panic("there are four")
  plan.family.keep_apart(ben, [ada, cleo])
  plan.family.keep_apart(dev, [cleo])
  plan.drop_out([ben])
  household = plan.family.add_household("")
  plan.update_person(ben, Person { name: "Benji", household })
  expect open_names(plan, "Benji") == "Dev"

  plan.remove_person(ben)
  expect plan.family.apart.keys() == [(cleo, dev)]
}

test "gifts stay inside a circle, and one with nobody taking part is no obstacle" {
  var plan = plan_of("Ada\nBen\nKit\nLou")
  add_circle(edit plan, "Children", ["Kit", "Lou"])
  add_circle(edit plan, "Teens", [])
  expect open_names(plan, "Ada") == "Ben" and open_names(plan, "Kit") == "Lou"
  plan.drop_out([id_of(plan, "Kit")])
  expect plan.shortage() == Shortage { givers: [id_of(plan, "Lou")], recipients: [] }
  plan.drop_out([id_of(plan, "Lou")])
  expect plan.shortage() is none
}

test "the reason for a bar is the first that applies" {
  var plan = plan_of("Ada, Kit")
  [ada, kit] = plan.family.participants() else panic("there are two")
  plan.family.keep_apart(kit, [ada])
  plan.family.add_circle("Children", [kit])
  plan.set_past_gift(2026, ada, kit)
  expect plan.objection(ada, kit) == :same_household
  household = plan.family.add_household("")
  plan.update_person(kit, Person { name: "Kitty", household })
  expect plan.objection(ada, kit) == :kept_apart
  plan.family.remove_pair((ada, kit))
  expect plan.objection(ada, kit) == :different_circle
  plan.family.add_circle("Both", [ada, kit])
  expect plan.objection(ada, kit) == :repeat(2026)
}
