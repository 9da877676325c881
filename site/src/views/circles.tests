import test_tabs { BrowserTab, css, open_tab }
import ../rules/examples { id_of, plan_of }
import ../rules/exchange { Exchange }
import ../steps {
  add_circle, add_households, candidates_for, choose_people, circles, draw_names, go_to, keep_apart,
  open_copy, open_saved, open_with, pairs, read_all_slips, remove_for_good, save_copy,
  start_next_year, toggle_taking_part, verdict,
}

with test_tabs

fn open_three_parents() -> BrowserTab {
  var plan = plan_of("Ada, Kit\nBen, Lou\nCleo, Max")
  for (giver, recipient) in [("Ada", "Ben"), ("Kit", "Max")] {
    plan.set_past_gift(2026, id_of(plan, giver), id_of(plan, recipient))
  }

  tab = open_saved(Exchange(plan))
  add_circle(tab, "Children", ["Kit", "Lou", "Max"])
  tab
}

const three_and_three: List<Text> = ["Children: Kit, Lou, Max", "Everyone else: Ada, Ben, Cleo"]

test "the children draw among themselves, and are still a circle next year" {
  set_time_limit(120s)
  tab = open_three_parents()
  expect candidates_for(tab, "Ada") == [
    "Kit same household",
    "Ben repeats 2026",
    "Lou different circle",
    "Cleo works",
    "Max different circle",
  ]

  expect tab.texts(css(".candidate:not([disabled]) b")) == ["Cleo"]
  draw_names(tab)
  expect read_all_slips(tab) == "Ada>Cleo Kit>Lou Ben>Ada Lou>Max Cleo>Ben Max>Kit"
  start_next_year(tab)
  tab.reload()
  expect circles(tab) == three_and_three
}

test "a name that's blank or in use is refused, and moves nobody" {
  tab = open_three_parents()
  (typed, advice) = each(
    ("children", "There’s already a circle called Children."),
    ("Everyone else", "There’s already a circle called Everyone else."),
    ("  ", "Type a name first."),
  )

  add_circle(tab, typed, ["Ada"])
  expect tab.texts(css("dialog .alert")) == [advice]
  tab.click("Cancel")
  expect circles(tab) == three_and_three
}

test "making, changing and deleting a circle are each one step for Undo" {
  tab = open_three_parents()
  add_circle(tab, "Teens", ["Max", "Cleo"])
  made = circles(tab)
  expect made == ["Children: Kit, Lou", "Teens: Cleo, Max", "Everyone else: Ada, Ben"]

  tab.click("Edit Children")
  tab.type("Circle name", "Cousins")
  tab.click("Remove: Kit")
  choose_people(tab, "Members", ["Max"])
  tab.click("Save")
  changed = circles(tab)
  expect changed == ["Cousins: Lou, Max", "Teens: Cleo", "Everyone else: Ada, Kit, Ben"]

  for button in ["Edit Teens", "Delete circle"] { tab.click(button) }
  expect circles(tab) == ["Cousins: Lou, Max", "Everyone else: Ada, Kit, Ben, Cleo"]
  for earlier in [changed, made, three_and_three, []] {
    tab.click("Undo")
    expect circles(tab) == earlier
  }
}

test "pairs and circles last through sitting out, a new name, a move, next year and a backup" {
  set_time_limit(120s)
  tab = open_with("Ada\nBen\nKit\nLou")
  add_circle(tab, "Children", ["Kit", "Lou"])
  keep_apart(tab, "Kit", ["Ada"])
  draw_names(tab)
  go_to(tab, "People")
  tab.click("Kit")
  tab.type("Name", "Kitty")
  tab.type("Lives in", "A new household")
  tab.click("Save")
  toggle_taking_part(tab, "Kitty")
  add_households(tab, "Cleo")
  start_next_year(tab)
  tab.reload()
  backup = save_copy(tab)

  phone = open_tab("/", browser: "phone")
  open_copy(phone, backup)
  expect circles(phone) == ["Children: Lou, Kitty (sitting out)", "Everyone else: Ada, Ben, Cleo"]
  expect pairs(phone) == ["Ada and Kitty"]
}

test "an open editor doesn't undo a move or a removal in another tab" {
  tab = open_three_parents()
  other = open_tab("/", browser: "tab")
  tab.click("Edit Children")
  add_circle(other, "Teens", ["Max"])
  choose_people(tab, "Members", ["Ada"])
  remove_for_good(other, "Ada")
  tab.type("Circle name", "Cousins")
  tab.click("Save")
  expect circles(other) == ["Cousins: Kit, Lou", "Teens: Max", "Everyone else: Ben, Cleo"]

  tab.click("Edit Teens")
  for button in ["Edit Teens", "Delete circle"] { other.click(button) }
  expect tab.count(css("dialog")) == 0
}

fn small_circles(tab: BrowserTab) -> List<Text> { tab.texts(css(".small-circle")) }

test "small circles are pointed out on every step, until the draw" {
  tab = open_three_parents()
  go_to(tab, each("Rules", "Draw"))
  expect small_circles(tab) == [
    "The circle Children has only 3 taking part, so they can work out who has them.",
    "The circle Everyone else has only 3 taking part, so they can work out who has them.",
  ]

  draw_names(tab)
  expect verdict(tab)[0] == "The names are drawn" and small_circles(tab).is_empty()
}

test "a circle is small with two or three taking part, once any has been made" {
  tab = open_with("Ada\nBen\nCleo")
  expect small_circles(tab).is_empty()
  add_households(tab, "Dev")
  add_circle(tab, "Children", [])
  go_to(tab, "People")
  var counts: List<Int> = [small_circles(tab).size]
  for name in ["Ada", "Ben", "Cleo"] {
    toggle_taking_part(tab, name)
    counts.push(small_circles(tab).size)
  }

  expect counts == [0, 1, 1, 0]
}
