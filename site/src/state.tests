import test_tabs { BrowserTab, css, open_blank_tab, open_tab }
import ./steps { open_drawn_trio, read_slip, verdict }

with test_tabs

test "a draw outlasts a browser that's killed just after a slip was opened" {
  tab = open_drawn_trio()
  expect read_slip(tab, "Ben") == "Cleo"

  // That can lose the last minute of this area.
  for key in tab.stored_keys(:local) { tab.store(:local, key, none, is_heard: false) }
  tab.reload()
  expect tab.is_visible("The names are drawn") and tab.is_visible("has their slip")
}

// The same trio as the second version of the page saved it, with Ben's slip handed out.
const from_second_version = `{"plan":{"year":2027,"family":{"people":[`
  + `[2,{"name":"Ada","household":1,"is_taking_part":true}],`
  + `[4,{"name":"Ben","household":3,"is_taking_part":true}],`
  + `[6,{"name":"Cleo","household":5,"is_taking_part":true}]],`
  + `"household_names":[],"next_id":7},"years_back":2,"past":[],"by_hand":[[2,4]]},`
  + `"note":"","gifts":[[2,4],[4,6],[6,2]],"slips":[[4,{"naming":6}]],`
  + `"drawn_from":[[2,[4]],[4,[2,6]],[6,[2]]],"once_paired":[2]}`

fn open_second_version() -> BrowserTab {
  tab = open_blank_tab()
  tab.store(:local, "exchange", from_second_version)
  tab.visit("/")
  tab
}

test "an earlier version's exchange is moved by the first change, and leaves no copy behind" {
  tab = open_second_version()
  other = open_tab("/")
  expect read_slip(tab, "Cleo") == "Ada"
  tab.reload()
  for each_tab in [tab, other] {
    expect each_tab.texts(css(".envelope"))
      == ["Ada no slip yet", "Ben has their slip", "Cleo has their slip"]
  }

  expect tab.stored(:local, "exchange") is none
}

test "an earlier version's exchange stays where it is if there's no room to move it" {
  tab = open_second_version()
  tab.set_storage_full(true)
  _ = read_slip(tab, "Cleo")
  tab.reload()
  expect read_slip(tab, "Ben") == "Cleo"
}

// As the last version without pairs or circles saved it, after Cleo had dropped out.
const from_before_circles = `{"plan":{"year":2027,"family":{"people":[`
  + `[2,{"name":"Ada","household":1,"is_taking_part":true}],`
  + `[4,{"name":"Ben","household":3,"is_taking_part":true}],`
  + `[6,{"name":"Cleo","household":5,"is_taking_part":false}],`
  + `[8,{"name":"Dev","household":7,"is_taking_part":true}],`
  + `[10,{"name":"Eve","household":9,"is_taking_part":true}]],`
  + `"household_names":[],"next_id":11},"years_back":2,"past":[],"by_hand":[]},`
  + `"note":"","gifts":[[10,2],[8,10],[4,8],[2,4]],`
  + `"slips":[[2,"withdrawn"],[4,{"naming":6}],[6,{"naming":8}],[8,{"naming":10}],[10,"withdrawn"]],`
  + `"drawn_from":[[2,[4,8,10]],[4,[2,8,10]],[8,[2,4,10]],[10,[2,4,8]]],"earlier_lists":[[2,4,10]]}`

test "an exchange from before pairs and circles opens with none, and its draw and slips as they were" {
  tab = open_tab("/")
  tab.store(:unsent, "exchange", from_before_circles)
  tab.reload()
  expect verdict(tab)[2] == "New slips are needed for Ada, Ben and Eve."
  expect tab.texts(css(".slip-handed_out b")) == ["Dev"]
  expect steps.pairs(tab).is_empty() and steps.circles(tab).is_empty()
  expect steps.read_all_slips(tab) == "Ada>Ben Ben>Dev Dev>Eve Eve>Ada"
}

test "an exchange from before wishes opens with none, and its slips can be recalled" {
  tab = open_tab("/")
  tab.store(:unsent, "exchange", from_before_circles)
  tab.reload()
  steps.edit_person(tab, "Eve")
  expect tab.value("Wishes") == ""
  tab.click("Save")
  steps.go_to(tab, "Draw")
  expect tab.texts(css(".slip-handed_out b")) == ["Dev"]

  steps.set_wishes(tab, "Eve", "Tea")
  tab.reload()
  expect verdict(tab)[2] == "Everyone needs a new slip."
}

// As the last version without reserved names saved it, after Ben's wishes had changed.
const from_before_reserved_names = `{"plan":{"year":2027,"family":{"people":[`
  + `[2,{"name":"Ada","household":1,"is_taking_part":true}],`
  + `[4,{"name":"Ben","household":3,"is_taking_part":true}],`
  + `[6,{"name":"Cleo","household":5,"is_taking_part":true}]],`
  + `"household_names":[],"apart":[],"circle_names":[],"membership":[],"next_id":7},`
  + `"years_back":2,"past":[],"by_hand":[[2,4]]},"note":"","gifts":[[2,4],[4,6],[6,2]],`
  + `"slips":[[2,{"recalled":4}],[4,{"naming":6}]],"drawn_from":[[2,[4]],[4,[2,6]],[6,[2]]],`
  + `"earlier_lists":[[2]],"wishes":[[4,"Tea"]]}`

test "an exchange from before reserved names opens as it was, and its slips' names are kept" {
  tab = open_tab("/")
  tab.store(:unsent, "exchange", from_before_reserved_names)
  tab.reload()
  expect tab.texts(css(".envelope"))
    == ["Ada needs a new slip", "Ben has their slip", "Cleo no slip yet"]

  steps.respell(tab, "Cleo", "Clio")
  steps.add_households(tab, "Cleo")
  expect tab.has_text(css(".alert"), "A slip may still have the name Cleo")
  expect steps.read_all_slips(tab) == "Ada>Ben Ben>Clio Clio>Ada"
}
