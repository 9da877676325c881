import test_tabs { BrowserTab, css, open_tab }
import ../steps { go_to, open_drawn_trio, open_with, reveal_all }

with test_tabs

// Reads the ribbons as a person would, by which bauble each end is nearest to.
fn ribbons(tab: BrowserTab) -> List<Text> {
  List
    .filled_by(tab.count(css(".ribbon")), i => {
      path = tab.attribute(css(".ribbon:nth-child({i + 1}) .band"), "d") else ""
      "{name_near(tab, path[1..].cut('C').0)} → {name_near(tab, path.cut_last(' ').1 else "")}"
    })
    .sorted()
}

fn name_near(tab: BrowserTab, spot: Str) -> Text {
  (x, y) = spot.cut(',')
  names = tab.texts(css(".bauble text"))
  distances = List.filled_by(names.size, i => {
    bauble = css(".bauble:nth-child({i + 1}) circle:first-child")
    (number(tab.attribute(bauble, "cx")) - number(x)).hypot(
      number(tab.attribute(bauble, "cy")) - number(y)
    )
  })

  names[distances.find_where(distance => distance < 30.0) else panic("a ribbon ends in midair")]
}

fn number(text: Str?) -> F64 { text?.to_float() else panic("that should be a number") }

test "drawn ribbons appear only while the draw is revealed" {
  tab = open_drawn_trio()
  expect ribbons(tab).is_empty() and tab.count(css(".parcel")) == 1
  reveal_all(tab)
  expect ribbons(tab) == ["Ada → Ben", "Ben → Cleo", "Cleo → Ada"]
  go_to(tab, "People")
  expect ribbons(tab) == ["Ada → Ben"]
}

test "a ribbon's arrowhead is at its recipient" {
  tab = open_drawn_trio()
  go_to(tab, "By hand")

  // Ada is at the top, which is -90 degrees, and Ben is a third of the way round from there.
  expect tab.attribute(css(".tip"), "transform") == "rotate(30) translate(163 0)"
}

test "a long name is shortened to fit" {
  tab = open_with("Ada\nGreat-Aunt Dorothea")
  expect tab.texts(css(".bauble text")) == ["Ada", "Great-Aunt…"]
}

test "a stuck group is marked, with ribbons to the few that they may give to" {
  tab = open_with("Ada, Ben\nCleo")
  expect tab.texts(css(".marked text")) == ["Ada", "Ben"]
  expect ribbons(tab) == ["Ada → Cleo", "Ben → Cleo"]
}

test "a giver who's being paired has a ribbon to everyone that they may give to" {
  tab = open_with("Ada, Ben\nCleo, Dev")
  go_to(tab, "By hand")
  tab.type("Giver", "Ben")
  expect ribbons(tab) == ["Ben → Cleo", "Ben → Dev"]
  go_to(tab, "Draw")
  expect ribbons(tab).is_empty()
}

test "the sample's pairings by hand are off the wreath while its Draw step is sealed" {
  set_time_limit(120s)
  by_hand: List<Text> = ["Nana Rose → Lucy", "Quinn → Grandpa Joe"]
  tab = open_tab("/")
  tab.click("Try a sample family")
  go_to(tab, "Draw")
  expect ribbons(tab) == by_hand
  tab.click("Draw the names")
  expect ribbons(tab).is_empty()
  tab.reload()
  expect ribbons(tab).is_empty()
  steps.open_slip(tab, "Lucy")
  expect ribbons(tab).is_empty()
  tab.click("Fold it up")

  go_to(tab, "By hand")
  expect tab.texts(css(".pairings span")) == ["Nana Rose → Lucy", "Quinn → Grandpa Joe"]
  expect ribbons(tab) == by_hand
  go_to(tab, "Draw")
  reveal_all(tab)
  expect tab.count(css(".ribbon")) == 30
  tab.click("Hide again")
  expect ribbons(tab).is_empty()
}
