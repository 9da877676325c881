import test_tabs { TabStorageArea, css, open_tab }
import ../steps {
  go_to, needing_new_slips, open_copy, open_drawn_trio, open_with, set_pairing, read_slip,
  save_copy, verdict,
}

with test_tabs

test "a saved copy brings the draw to another device, once she agrees to replace what's there" {
  tab = open_drawn_trio()
  backup = save_copy(tab)

  phone = open_tab("/", browser: "phone")
  phone.click("Try a sample family")
  open_copy(phone, backup)
  expect phone.has_text(css("dialog.confirm"), "and has 3 people.")
  phone.click("Replace it")
  go_to(phone, "Draw")
  expect read_slip(phone, "Ben") == "Cleo"
}

test "a file that isn't a backup changes nothing" {
  tab = open_with("Ada")
  open_copy(tab, each("", `{}`, `{"plan":{"year":2027,"years_back":99}}`).bytes)
  expect tab.has_text(css("dialog .alert"), "isn’t a backup")
  tab.click("Close")
  expect tab.texts(css(".person")) == ["Ada"]
}

test "the page says so if what it saved can't be read" {
  area = each(TabStorageArea.unsent, TabStorageArea.local)
  tab = if area == :unsent { open_with("Ada") } else { open_tab("/") }
  tab.store(area, "exchange", "damaged")
  tab.reload()
  expect tab.has_text(css(".alert"), "couldn’t be read")
}

// As the first version of the page saved it. Ada gives to Ben, Ben to Cleo, and Cleo to Ada.
const from_first_version = `{"plan":{"year":2027,"family":{"people":[`
  + `[2,{"name":"Ada","household":1,"is_taking_part":true}],`
  + `[4,{"name":"Ben","household":3,"is_taking_part":true}],`
  + `[6,{"name":"Cleo","household":5,"is_taking_part":true}]],`
  + `"household_names":[],"next_id":7},"years_back":2,"past":[],"by_hand":[[2,4]]},`
  + `"note":"","gifts":[[2,4],[4,6],[6,2]],"slips":[]}`

test "a draw that the first version saved still stands, and can't be guessed by hand" {
  tab = open_tab("/")
  if each(true, false) {
    open_copy(tab, from_first_version.bytes)
  } else {
    tab.store(:local, "exchange", from_first_version)
    tab.reload()
  }

  go_to(tab, "Draw")
  expect read_slip(tab, "Ada") == "Ben"
  set_pairing(tab, "Ben", "Cleo")
  expect verdict(tab)[0] == "The draw needs mending"
}

test "a draw that the first version left on hold can't be guessed by hand either" {
  tab = open_tab("/")
  cleo_is_out = from_first_version.replace(`5,"is_taking_part":true`, `5,"is_taking_part":false`)
  tab.store(:local, "exchange", cleo_is_out)
  tab.reload()
  go_to(tab, "People")
  steps.toggle_taking_part(tab, "Cleo")
  set_pairing(tab, "Ben", "Cleo")
  expect verdict(tab)[0] == "The draw needs mending"
  tab.click("Mend the draw")
  go_to(tab, "Draw")
  expect read_slip(tab, "Cleo") == "Ada"
}

test "she's warned that a copy doesn't know of slips that went out after it was saved" {
  has_draw = each(false, true)
  tab = if has_draw { open_drawn_trio() } else { open_with("Ada") }
  open_copy(tab, from_first_version.bytes)
  expect tab.has_text(css("dialog.confirm"), "print everyone’s again") == has_draw
}

test "a copy whose draw breaks the rules is refused" {
  tab = open_drawn_trio()
  saved = tab.stored(:unsent, "exchange") else panic("it should be saved")
  open_copy(tab, saved.replace("[4,6],[6,2]", each("[4,2],[6,6]", "[4,2],[6,2]", "[4,6]")).bytes)
  expect tab.has_text(css("dialog .alert"), "isn’t a backup")
}

test "a copy is refused if its pairs or circles don't fit its family" {
  tab = open_with("Ada")
  damage = each(
    `"apart":[[2,3]]`,
    `"apart":[[4,2]]`,
    `"membership":[[2,1]]`,
    `"circle_names":[[1,"Children"]],"membership":[[3,1]]`,
  )

  open_copy(tab, from_first_version.replace(`"next_id"`, "{damage},\"next_id\"").bytes)
  expect tab.has_text(css("dialog .alert"), "isn’t a backup")
}

test "a copy is refused if someone's wishes are over the limit" {
  tab = open_tab("/")
  length = each(120, 121)
  wishes = "\"wishes\":[[4,\"{"x".repeat(length)}\"]],\"note\""
  open_copy(tab, from_first_version.replace(`"note"`, wishes).bytes)
  expect tab.count(css("dialog .alert")) == length - 120
  expect tab.count(css(".person")) == if length == 120 { 3 } else { 0 }
}

// The page saved this in January 2027. The sample's slips had all been printed, Ben had become
// "Ben O.", and a change to Ada's wishes had been undone. Don't save it afresh, since it's here to
// show that later versions give the same answers.
const backup_of_thirty: [u8] = embed "backup_of_thirty.json"

test "an older backup gives the same lists of new slips, and the same mend, as it did then" {
  set_time_limit(120s)
  tab = open_tab("/")
  open_copy(tab, backup_of_thirty)
  expect steps.slips_in_hand(tab) == 30
  go_to(tab, "People")
  steps.add_households(tab, "Ben")
  expect tab.has_text(css(".alert"), "A slip may still have the name Ben on it")

  steps.set_wishes(tab, "Ada", "A scarf")
  expect needing_new_slips(tab) == ["Grandpa Joe", "Sam", "Yumi"]
  steps.print_slips(tab, 3)
  steps.choose_dropouts(tab, ["Jack"])
  tab.click("Drop out and mend")
  expect needing_new_slips(tab) == ["Chidi", "Aunt Bea", "Paloma"]

  tab.click("Print slips")
  tab.click("Include those who already have their slip")
  tab.set_printing(true)
  expect tab.texts(css(".real-slips strong")).chunks(2).map(slip => slip.join(">")) == [
    "Nana Rose>Lucy",
    "Grandpa Joe>Aunt Bea",
    "Ada>Doug",
    "Ben O.>Kate",
    "Chidi>Hans",
    "Zara>Sam",
    "Carol>Marco",
    "Doug>Paloma",
    "Emily>Ursula",
    "Finn>Ingrid",
    "Lucy>Tess",
    "Greta>Ben O.",
    "Hans>Nina",
    "Ingrid>Zara",
    "Aunt Bea>Nana Rose",
    "Marco>Wen",
    "Nina>Ravi",
    "Oscar>Yumi",
    "Paloma>Victor",
    "Quinn>Grandpa Joe",
    "Ravi>Emily",
    "Sam>Ada",
    "Tess>Chidi",
    "Ursula>Finn",
    "Victor>Greta",
    "Wen>Oscar",
    "Xander>Carol",
    "Yumi>Quinn",
    "Kate>Xander",
  ]
}
