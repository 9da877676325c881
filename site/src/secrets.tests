// Takes the same steps with two different draws, and expects the page to read the same with both.
import test_tabs { BrowserTab, css, wait }
import ./rules/examples { plan_of }
import ./steps {
  add_households, choose_dropouts, go_to, set_pairing, read_slip, record_past_gift, verdict,
}

with test_tabs

// The recipients of Ada, Ben, Cleo, Dev, Eve and Finn. Only Eve's is the same in both.
const one_draw = "Ben Cleo Dev Eve Finn Ada"
const other_draw = "Cleo Dev Eve Ada Finn Ben"

fn open_drawn(recipients: Str, browser: Str) -> BrowserTab {
  var exchange = Exchange(plan_of("Ada\nBen\nCleo\nDev\nEve\nFinn")), seed: u64 = 0
  while recipients_in(exchange) != recipients {
    exchange.draw(seed)
    seed += 1
  }

  tab = steps.open_saved(exchange, browser: browser)
  go_to(tab, "Draw")
  tab
}

fn recipients_in(exchange: Exchange) -> Text {
  gifts = exchange.finished_draw()?.open_all() else return ""
  exchange.plan.family.participants().map(id => exchange.plan.family.name(gifts[id])).join(" ")
}

table Scene             | heading: Str {
  partly_handed_out     | "The names are drawn"
  sent_to_printer       | "The names are drawn"
  paired_late           | "The draw needs mending"
  barred_by_past        | "The draw needs mending"
  kept_apart            | "The draw needs mending"
  put_in_a_circle       | "The draw needs mending"
  stuck                 | "No draw is possible"
  paired_and_mended     | "The names are drawn"
  paired_with_slips_out | "The names are drawn"
  dropout               | "The names are drawn"
  latecomer             | "The names are drawn"
  new_wishes            | "The names are drawn"
}

// Ada gives to Ben in just one of the draws, so that's the pair that the new rules name.
fn act_out(tab: BrowserTab, scene: Scene) {
  match scene {
    :partly_handed_out => hand_out(tab, ["Ada", "Dev"])
    :sent_to_printer => {
      tab.click("Print slips")
      tab.click("Print 6 slips")
      tab.press("escape")
    }
    :paired_late => set_pairing(tab, "Ada", "Ben")
    :barred_by_past => record_past_gift(tab, "Ada", "Ben")
    :kept_apart => steps.keep_apart(tab, "Ada", ["Ben"])
    :put_in_a_circle => steps.add_circle(tab, "Children", ["Ada", "Ben"])
    :stuck => {
      set_pairing(tab, "Ada", "Ben")
      record_past_gift(tab, "Ada", "Ben")
    }
    :paired_and_mended | :paired_with_slips_out => {
      if scene == :paired_with_slips_out { hand_out(tab, ["Ada", "Cleo", "Dev", "Finn"]) }
      set_pairing(tab, "Ada", "Ben")
      tab.click("Mend the draw")
    }
    :dropout => {
      hand_out(tab, ["Ada", "Eve"])
      choose_dropouts(tab, ["Finn"])
      tab.click("Drop out and mend")
    }
    :latecomer => {
      hand_out(tab, ["Ada", "Ben", "Cleo"])
      go_to(tab, "People")
      add_households(tab, "Gus")
      tab.click("Mend the draw")
    }
    :new_wishes => {
      hand_out(tab, ["Ada", "Cleo", "Dev"])
      steps.set_wishes(tab, "Ben", "A scarf")
    }
  }
}

fn hand_out(tab: BrowserTab, givers: [Str]) {
  for giver in givers { _ = read_slip(tab, giver) }
}

// The words on the screen, and the shape of each ribbon on the wreath.
fn sight(tab: BrowserTab) -> Text {
  ribbons = List.filled_by(
    tab.count(css(".ribbon")),
    i => tab.attribute(css(".ribbon:nth-child({i + 1}) .band"), "d") else panic("it has a shape"),
  )
  "{tab.screen()}\n{ribbons.join("\n")}"
}

fn look_around(tab: BrowserTab) -> List<Text> {
  var sights: List<Text> = [sight(tab)]

  // This clears any toast, which might otherwise fade at a different moment in each tab.
  tab.reload()
  for step in ["People", "Past years", "Rules", "By hand", "Draw"] {
    go_to(tab, step)
    if step == "By hand" { tab.type("Giver", "Cleo") }
    sights.push(sight(tab))
  }

  if tab.is_visible("The slips are on hold") { return sights }
  for opener in ["Print slips", "Someone dropped out", "Reveal all"] {
    tab.click(opener)
    sights.push(sight(tab))
    tab.click(if opener == "Reveal all" { "Keep it secret" } else { "Cancel" })
  }

  tab.click(css(".envelope b", text: "Ada"))
  wait(1s)
  sights.push(sight(tab))
  sights
}

test "on hold, mended or partly handed out, the page reads the same whichever names were drawn" {
  set_time_limit(300s)
  scene = Scene.all[each(0..Scene.all.size)]
  var seen = List<List<Text>>()
  for (recipients, browser) in [(one_draw, "one"), (other_draw, "other")] {
    tab = open_drawn(recipients, browser)
    act_out(tab, scene)
    expect verdict(tab)[0] == scene.heading
    seen.push(look_around(tab))
  }

  expect seen[0] == seen[1]
}

test "those two draws do read differently once they're revealed" {
  (one, other) = (open_drawn(one_draw, "one"), open_drawn(other_draw, "other"))
  expect sight(one) == sight(other)
  steps.reveal_all(one)
  steps.reveal_all(other)
  expect sight(one) != sight(other)
}

type LastChange = no_change | reload | late_pairing | dropout | revealed_and_hidden

// The sealed step after that change, with and without someone's slip ready to open.
fn sealed_sights(by_hand: [(Str, Str)], change: LastChange, browser: Str) -> List<Text> {
  tab = steps.open_saved(Exchange(plan_of("Ada\nBen\nCleo\nDev\nEve\nFinn")), browser: browser)
  if change == :late_pairing { steps.draw_names(tab) }
  for (giver, recipient) in by_hand { set_pairing(tab, giver, recipient) }
  if change == :late_pairing { tab.click("Mend the draw") } else { steps.draw_names(tab) }
  go_to(tab, "Draw")
  match change {
    :no_change | :late_pairing => {}
    :reload => tab.reload()
    :dropout => {
      choose_dropouts(tab, ["Finn"])
      tab.click("Drop out and mend")
    }
    :revealed_and_hidden => {
      steps.reveal_all(tab)
      tab.click("Hide again")
    }
  }

  // A toast says how many were disturbed, which is up to chance.
  wait(1m)

  // Nothing has a tooltip either, which a screen reader would read too.
  expect tab.is_visible("Sealed and ready") and tab.count(css("main title, main [title]")) == 0
  before = sight(tab)
  tab.click(css(".envelope b", text: "Ben"))
  wait(1s)
  [before, sight(tab)]
}

test "the sealed step reads the same whichever pairings were set by hand" {
  set_time_limit(120s)
  change = LastChange.all[each(0..LastChange.all.size)]
  expect sealed_sights([("Ada", "Ben")], change, "one")
    == sealed_sights([("Ben", "Dev"), ("Eve", "Ada")], change, "other")
}
