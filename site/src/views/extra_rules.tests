// Pairs and circles once the names have been drawn.
import test_tabs { BrowserTab, css }
import ../rules/examples { drawn_in_a_ring, hand_out_all, plan_of }
import ../steps {
  choose_dropouts, circles, go_to, keep_apart, needing_new_slips, open_saved, pairs, read_all_slips,
  read_slip, verdict,
}

with test_tabs

const adults: List<Text> = ["Ada", "Ben", "Cleo", "Dev", "Eve"]
const adults_gifts = "Ada>Ben Ben>Cleo Cleo>Dev Dev>Eve Eve>Ada"

fn open_ten_with_slips() -> BrowserTab {
  var plan = plan_of("Ada\nBen\nCleo\nDev\nEve\nKit\nLou\nMax\nNia\nOli")
  examples.add_circle(edit plan, "Children", ["Kit", "Lou", "Max", "Nia", "Oli"])
  examples.keep_apart(edit plan, "Max", ["Kit"])
  var exchange = drawn_in_a_ring(plan)
  hand_out_all(edit exchange)
  open_saved(exchange)
}

test "a child's dropping out costs the other children new slips, and no adult" {
  set_time_limit(120s)
  tab = open_ten_with_slips()
  choose_dropouts(tab, ["Max"])
  tab.click("Drop out and mend")
  expect needing_new_slips(tab) == ["Kit", "Lou", "Nia", "Oli"]
  expect read_all_slips(tab) == "{adults_gifts} Kit>Lou Lou>Nia Nia>Oli Oli>Kit"
}

test "a stand-in takes the old person's circle, and none of their pairs" {
  set_time_limit(120s)
  tab = open_ten_with_slips()
  steps.rename(tab, "Max", "Zed")
  tab.click("Someone else")
  expect circles(tab)[0] == "Children: Kit, Lou, Max (sitting out), Zed, Nia, Oli"
  expect pairs(tab) == ["Kit and Max"]

  tab.click("Mend the draw")
  expect not needing_new_slips(tab).any(name => adults.has(name))
  expect read_all_slips(tab) == "{adults_gifts} Kit>Lou Lou>Zed Zed>Nia Nia>Oli Oli>Kit"
}

test "renaming a circle or removing a pair leaves the draw standing" {
  tab = open_ten_with_slips()
  rename_children(tab)
  tab.click("Stop keeping Kit and Max apart")
  expect needing_new_slips(tab).is_empty()
}

fn rename_children(tab: BrowserTab) {
  go_to(tab, "Rules")
  tab.click("Edit Children")
  tab.type("Circle name", "Cousins")
  tab.click("Save")
}

test "a late pair that wasn't drawn costs no slip, and a move between circles changes three names" {
  set_time_limit(120s)
  tab = open_ten_with_slips()
  rename_children(tab)
  expect verdict(tab)[0] == "The names are drawn"
  keep_apart(tab, "Ada", ["Cleo"])
  tab.click("Mend the draw")
  expect needing_new_slips(tab).is_empty()

  go_to(tab, "Rules")
  for button in ["Edit Cousins", "Remove: Oli", "Save", "Mend the draw"] { tab.click(button) }
  listed = needing_new_slips(tab).filter(name => adults.has(name))
  gifts = read_all_slips(tab)
  at = adults.find_where(adult => gifts.contains("{adult}>Oli")) else panic("an adult has Oli")
  (giver, freed) = (adults[at], adults[(at + 1) % 5])
  expect gifts
    == "{adults_gifts.replace(">{freed}", ">Oli")} Kit>Lou Lou>Max Max>Nia Nia>Kit Oli>{freed}"
  expect listed.size >= 3 and listed.has(giver)
}
