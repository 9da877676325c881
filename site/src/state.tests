import test_tabs { BrowserTab, css, open_blank_tab, open_tab }
import ./steps { open_drawn_trio, read_slip, verdict }

with test_tabs

test "a draw outlasts a browser that's killed just after a slip was opened" {
  tab = open_drawn_trio()
  expect read_slip(tab, "Ben") == "Cleo"

  // That can lose the last minute of this area.
  for key in tab.stored_keys(:local) { tab.store(:local, key, none, is_heard: false) }
  tab.reload()
  expect tab.is_visible("The names are drawn") and tab.is_visible("has their slip")
}

// The same trio as the second version of the page saved it, with Ben's slip handed out.
const from_second_version = `{"plan":{"year":2027,"family":{"people":[`
  + `[2,{"name":"Ada","household":1,"is_taking_part":true}],`
  + `[4,{"name":"Ben","household":3,"is_taking_part":true}],`
  + `[6,{"name":"Cleo","household":5,"is_taking_part":true}]],`
  + `"household_names":[],"next_id":7},"years_back":2,"past":[],"by_hand":[[2,4]]},`
  + `"note":"","gifts":[[2,4],[4,6],[6,2]],"slips":[[4,{"naming":6}]],`
  + `"drawn_from":[[2,[4]],[4,[2,6]],[6,[2]]],"once_paired":[2]}`

fn open_second_version() -> BrowserTab {
  tab = open_blank_tab()
  tab.store(:local, "exchange", from_second_version)
  tab.visit("/")
  tab
}

test "an earlier version's exchange is moved by the first change, and leaves no copy behind" {
  tab = open_second_version()
  other = open_tab("/")
  expect read_slip(tab, "Cleo") == "Ada"
  tab.reload()
  for each_tab in [tab, other] {
    expect each_tab.texts(css(".envelope"))
      == ["Ada no slip yet", "Ben has their slip", "Cleo has their slip"]
  }

  expect tab.stored(:local, "exchange") is none
}

test "an earlier version's exchange stays where it is if there's no room to move it" {
  tab = open_second_version()
  tab.set_storage_full(true)
  _ = read_slip(tab, "Cleo")
  tab.reload()
  expect read_slip(tab, "Ben") == "Cleo"
}
