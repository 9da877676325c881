import test_tabs { BrowserTab, css, open_tab, wait }
import ./steps {
  add_households, draw_again, draw_names, go_to, open_drawn_trio, open_with, reveal_all,
}

with test_tabs

test "changes can be undone and redone, and outlast a reload" {
  tab = open_with("Ada")
  add_households(tab, "Ben")
  tab.click("Undo")
  expect tab.texts(css(".person")) == ["Ada"]
  tab.click("Redo")
  tab.reload()
  expect tab.texts(css(".person")) == ["Ada", "Ben"]
}

test "Undo can't erase another tab's work" {
  tab = open_with("Ada")
  add_households(open_tab("/"), "Ben")
  expect tab.texts(css(".person")) == ["Ada", "Ben"]
  expect tab.is_disabled("Undo")
}

test "thirty slips give everyone one gift, with no repeats and none inside a household" {
  set_time_limit(120s)
  tab = open_tab("/")
  tab.click("Try a sample family")
  everyone = tab.texts(css(".person"))
  households = List.filled_by(10, i => tab.texts(css(".household:nth-child({i + 1}) .person")))
  draw_names(tab)
  tab.click("Print slips")
  tab.set_printing(true)
  recipients = tab.texts(css(".real-slips .flap strong"))
  expect tab.texts(css(".real-slips .outside strong")) == everyone
  expect recipients.size == 30 and recipients.sorted() == everyone.sorted()
  expect recipients[0] == "Lucy" and recipients[19] == "Grandpa Joe"
  for i, giver in everyone {
    expect not households.any(members => members.has(giver) and members.has(recipients[i]))
    expect recipients[i] != everyone[(i + 7) % 30] and recipients[i] != everyone[(i + 19) % 30]
  }
}

const step_titles: List<Text> = ["People", "Past years", "Rules", "By hand", "Draw"]

fn every_screen(tab: BrowserTab) -> List<Text> {
  step_titles.map(step => {
    go_to(tab, step)
    if step == "By hand" { tab.type("Giver", "Ada") }
    tab.screen()
  })
}

fn peek(tab: BrowserTab) -> List<Text> {
  reveal_all(tab)
  cells = tab.texts(css(".ledger td"))
  tab.click("Hide again")
  cells
}

test "every step reads the same whichever names were drawn" {
  set_time_limit(120s)
  tab = open_with("Ada\nBen\nCleo\nDev\nEve\nFinn\nGus\nHal")
  draw_names(tab)
  tab.reload()
  (screens, first_draw) = (every_screen(tab), peek(tab))
  draw_again(tab)
  tab.reload()
  expect every_screen(tab) == screens
  expect peek(tab) != first_draw
}

test "every step fits a phone" {
  set_time_limit(120s)
  tab = open_with("Ada, Bartholomew-Maximilian-Featherstonehaugh-Cholmondeley\nCleo, Dev")
  tab.resize(360, 740)
  draw_names(tab)
  for step in step_titles {
    go_to(tab, step)
    if step == "By hand" { tab.type("Giver", "Cleo") }
    expect not tab.overflows_horizontally(css("html"))
  }
}

test "pairs and circles can be set on a small phone without typing a name, and no step is cut off" {
  set_time_limit(120s)
  long = "Bartholomew-Maximilian-Featherstonehaugh-Cholmondeley"
  tab = open_with("Ada, {long}\nCleo, Dev")
  tab.resize(320, 640)
  go_to(tab, "Rules")
  tab.type("Keep", "Ada")
  for (field, button) in [("Apart from", "Keep them apart"), ("Members", "Save")] {
    if field == "Members" {
      tab.click("New circle")
      tab.type("Circle name", long)
    }

    for name in [long, "Cleo", "Dev"] {
      tab.click(field)
      tab.click(css("[role=option]", showing: name))
    }

    tab.click(button)
  }

  expect steps.pairs(tab).size == 3 and steps.circles(tab)[1] == "Everyone else: Ada"
  expect not tab.overflows_horizontally(css("html"))
  expect not tab.overflows_horizontally(css("[role=tablist]"))
}

test "clicking about at random breaks nothing" {
  set_time_limit(120s)
  tab = open_drawn_trio()
  go_to(tab, each("People", "Rules", "By hand", "Draw"))
  tab.run_random_steps(60)
}

// Goes there by Tab, and presses Enter.
fn enter(tab: BrowserTab, target: Str) {
  for _ in 0..80 {
    if tab.is_focused(target) { break }
    tab.press("tab")
  }

  expect tab.is_focused(target)
  tab.press("enter")
}

test "a past gift, a pairing, the draw and a slip all work by keyboard" {
  set_time_limit(120s)
  tab = open_with("Ada\nBen\nCleo")
  enter(tab, "Next: Past years")
  enter(tab, "Ada in {steps.this_year(tab) - 1}")
  for key in ["down", "enter"] { tab.press(key) }
  for target in ["Next: Rules", "Next: By hand"] { enter(tab, target) }
  tab.type("Giver", "Ada")
  expect tab.is_disabled(css(".candidate", showing: "Ben"))
  enter(tab, css(".candidate", showing: "Cleo"))
  for target in ["Next: Draw", "Draw the names"] { enter(tab, target) }
  enter(tab, css(".envelope", showing: "Ben"))
  wait(1s)
  enter(tab, "Open my slip")
  expect tab.texts(css(".recipient")) == ["Ada"]
}
