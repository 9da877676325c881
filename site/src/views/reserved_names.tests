// A name that's given up once slips are out may still be on one, so nobody else can have it.
import test_tabs { BrowserTab, css, open_tab }
import ../steps {
  add_households, draw_again, draw_names, edit_person, go_to, open_five_printed, open_with,
  print_slips, rename, respell, save_copy, slips_in_hand, start_next_year, the_five,
}

with test_tabs

fn people(tab: BrowserTab) -> Text {
  go_to(tab, "People")
  tab.texts(css(".person")).join(", ")
}

const reason = "A slip may still have the name Ben on it, so nobody else can be called that until the next draw. Add an initial or a nickname."

// Tries each way of entering the name.
fn expect_ben_is_refused(tab: BrowserTab) {
  saved = tab.stored(:unsent, "exchange")
  go_to(tab, "People")
  add_households(tab, "Ben")
  expect tab.texts(css(".alert")) == [reason]

  tab.click("Edit Ada’s household")
  tab.type("Add people", "ben")
  tab.click("Save")
  expect tab.texts(css("dialog .alert")) == [reason]
  tab.click("Cancel")

  rename(tab, "Cleo", "Ben")
  expect tab.texts(css("dialog .alert")) == [reason]
  tab.click("Cancel")
  expect tab.stored(:unsent, "exchange") == saved
}

test "a name that's given up after printing is refused for anyone else, but not for its owner" {
  set_time_limit(120s)
  tab = open_five_printed()
  respell(tab, "Ben", "Ben O.")
  expect slips_in_hand(tab) == 5
  expect_ben_is_refused(tab)
  tab.reload()
  expect_ben_is_refused(tab)

  backup = save_copy(tab)
  phone = open_tab("/", browser: "phone")
  steps.open_copy(phone, backup)
  expect_ben_is_refused(phone)

  add_households(tab, "Ben P.")
  tab.click("Mend the draw")
  expect_ben_is_refused(tab)
  respell(tab, "Ben O.", "Ben")
  expect people(tab) == "Ada, Ben, Cleo, Dev, Eve, Ben P."
}

test "a name is given up by someone who's sitting out or removed too, after just one slip" {
  set_time_limit(120s)
  tab = open_with(the_five)
  draw_names(tab)
  _ = steps.read_slip(tab, "Eve")
  if each(false, true) {
    steps.remove_for_good(tab, "Ben")
  } else {
    steps.type_over(tab, "Ben", "Ben O.")
    for control in ["Taking part this year", "Save"] { tab.click(control) }
  }

  expect_ben_is_refused(tab)
}

test "a stand-in can't have the name that the old person gave up" {
  tab = open_five_printed()
  respell(tab, "Ben", "Ben O.")
  rename(tab, "Ben O.", "Ben")
  tab.click("Someone else")
  expect tab.texts(css("dialog .alert")) == [reason]
  tab.click("Cancel")
  expect people(tab) == "Ada, Ben O., Cleo, Dev, Eve"
}

test "a name that's given up before any slip is out is free" {
  tab = open_with(the_five)
  draw_names(tab)
  rename(tab, "Ben", "Ben O.")
  add_households(tab, "Ben")
  expect people(tab) == "Ada, Ben O., Cleo, Dev, Eve, Ben"
}

test "a new draw or the next year frees a name" {
  tab = open_five_printed()
  respell(tab, "Ben", "Ben O.")
  go_to(tab, "Draw")
  if each(false, true) { draw_again(tab) } else { start_next_year(tab) }

  go_to(tab, "People")
  add_households(tab, "Ben")
  expect people(tab) == "Ada, Ben O., Cleo, Dev, Eve, Ben"
}

test "a respelling that's undone can be a stand-in's name" {
  tab = open_five_printed()
  respell(tab, "Ben", "Zed")
  tab.click("Undo")
  rename(tab, "Ben", "Zed")
  tab.click("Someone else")
  expect people(tab) == "Ada, Ben (sitting out), Zed, Cleo, Dev, Eve"
}

test "a new name that another tab has put on a slip can't be freed by Undo" {
  tab = steps.open_drawn_trio()
  _ = steps.read_slip(tab, "Ada")
  respell(tab, "Ben", "Zed")
  other = open_tab("/")
  expect steps.read_slip(other, "Ada") == "Zed"
  expect tab.is_disabled("Undo")
}

test "each name that someone has given up is reserved, and their latest is taken" {
  tab = open_five_printed()
  respell(tab, "Ben", "Ben O.")
  respell(tab, "Ben O.", "Benny")
  expect slips_in_hand(tab) == 5
  go_to(tab, "People")
  for (typed, advice) in [
    ("Ben", "A slip may still have the name Ben on it"),
    ("ben o.", "A slip may still have the name Ben O. on it"),
    ("Benny", "There’s already someone called Benny."),
  ] {
    add_households(tab, typed)
    expect tab.has_text(css(".alert"), advice)
  }

  expect people(tab) == "Ada, Benny, Cleo, Dev, Eve"
}

test "undoing a new draw brings back the old slips, and the names that are reserved for them" {
  set_time_limit(120s)
  tab = open_five_printed()
  respell(tab, "Ben", "Ben O.")
  go_to(tab, "Draw")
  draw_again(tab)
  expect steps.verdict(tab)[2] == "Everyone needs a new slip."
  tab.click("Undo")
  expect slips_in_hand(tab) == 5
  expect_ben_is_refused(tab)
}
