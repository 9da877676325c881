// Follows wishes from the editor to the slips.
import test_tabs { BrowserTab, css, open_tab, wait }
import ../rules/examples { id_of, plan_of, thirty_handed_out }
import ../rules/exchange { Exchange }
import ../rules/sample { sample_exchange }
import ../steps {
  draw_again, draw_names, edit_person, go_to, needing_new_slips, open_saved, read_slip, save_copy,
  set_wishes, start_next_year, type_over,
}

with test_tabs

const socks = "Wool socks, size 44"
const heading = "Their wishes"

// Ada gave to Cleo in 2026, so the only draw is Ada → Ben → Cleo → Ada.
fn open_trio() -> BrowserTab {
  var plan = plan_of("Ada\nBen\nCleo")
  plan.set_past_gift(2026, id_of(plan, "Ada"), id_of(plan, "Cleo"))
  tab = open_saved(Exchange(plan))
  set_wishes(tab, "Ben", socks)
  set_wishes(tab, "Cleo", "Jigsaws")
  tab
}

// Reads them from the person's editor.
fn wishes_of(tab: BrowserTab, name: Str) -> Text {
  edit_person(tab, name)
  wishes = tab.value("Wishes")
  tab.click("Cancel")
  wishes
}

// The recipient, and then the heading and the wishes if there are any.
fn on_screen(tab: BrowserTab, giver: Str) -> List<Text> {
  go_to(tab, "Draw")
  steps.open_slip(tab, giver)
  lines = tab.texts(css(".letter .recipient, .letter .wishes > *"))
  tab.click("Fold it up")
  lines
}

// Prints the slips that are offered, and gives each one's giver and then what's inside it.
fn on_paper(tab: BrowserTab) -> List<Text> {
  go_to(tab, "Draw")
  tab.click("Print slips")
  tab.set_printing(true)
  lines = tab.texts(css(".real-slips strong, .real-slips .flap .wishes > *"))
  tab.set_printing(false)
  tab.click("Yes, they printed")
  lines
}

test "each slip has its own recipient's wishes, and no heading if there are none" {
  set_time_limit(120s)
  tab = open_trio()
  draw_names(tab)
  expect on_screen(tab, "Ada") == ["Ben", heading, socks]
  expect on_screen(tab, "Ben") == ["Cleo", heading, "Jigsaws"]
  expect on_screen(tab, "Cleo") == ["Ada"]
  expect on_paper(tab).join(" | ")
    == "Ada | Ben | {heading} | {socks} | Ben | Cleo | {heading} | Jigsaws | Cleo | Ada"
}

test "no wishes show in the Draw step until a slip is opened" {
  tab = open_trio()
  draw_names(tab)
  tab.click("Print slips")
  expect not tab.screen().contains(socks)
  tab.click("Cancel")
  tab.click(css(".envelope b", text: "Ada"))
  expect not tab.screen().contains(socks)
  wait(1s)
  tab.click("Open my slip")
  expect tab.screen().contains(socks) and not tab.screen().contains("Jigsaws")
}

test "wishes show whole and as typed, and blank ones not at all" {
  set_time_limit(120s)
  (longest, markup) = ("W".repeat(120), "<b>Tea</b> & jam")
  tab = open_trio()
  for (name, wishes) in [("Ben", longest), ("Cleo", markup), ("Ada", "   ")] {
    set_wishes(tab, name, wishes)
  }

  draw_names(tab)
  expect on_paper(tab).join(" | ")
    == "Ada | Ben | {heading} | {longest} | Ben | Cleo | {heading} | {markup} | Cleo | Ada"
  expect on_screen(tab, "Ben") == ["Cleo", heading, markup]

  tab.resize(320, 640)
  steps.open_slip(tab, "Ada")
  expect tab.texts(css(".wishes div")) == [longest]
  expect not tab.overflows_horizontally(css("dialog[open]"))
}

test "wishes that change before any slip is out cost nothing, and are on the slip when it's opened" {
  tab = open_trio()
  draw_names(tab)
  set_wishes(tab, "Ben", "A scarf")
  go_to(tab, "Draw")
  expect tab.texts(css(".envelope")) == ["Ada no slip yet", "Ben no slip yet", "Cleo no slip yet"]
  expect on_screen(tab, "Ada") == ["Ben", heading, "A scarf"]
}

test "wishes of 121 characters are refused with the rest of that edit, and 120 are saved" {
  tab = open_trio()
  type_over(tab, "Ben", "Benjamin")
  tab.type("Wishes", "x".repeat(121))
  tab.click("Save")
  expect tab.texts(css("dialog .alert"))
    == ["Wishes can have at most 120 characters, so that they fit on a slip. These have 121."]
  tab.click("Cancel")
  expect tab.texts(css(".person"))[1] == "Ben" and wishes_of(tab, "Ben") == socks

  set_wishes(tab, "Ben", " {"x".repeat(120)} ")
  expect wishes_of(tab, "Ben") == "x".repeat(120)
}

test "each save is one step for Undo, and saving the same wishes is none" {
  tab = open_trio()
  for wishes in ["A scarf", " A scarf ", ""] { set_wishes(tab, "Ben", wishes) }
  expect wishes_of(tab, "Ben") == ""
  for wishes in ["A scarf", socks] {
    tab.click("Undo")
    expect wishes_of(tab, "Ben") == wishes
  }
}

test "wishes outlast renaming, a draw, a reload and a backup, but not Start next year" {
  set_time_limit(120s)
  tab = open_trio()
  steps.rename(tab, "Ben", "Benjamin")
  draw_names(tab)
  tab.reload()
  expect wishes_of(tab, "Benjamin") == socks

  backup = save_copy(tab)
  phone = open_tab("/", browser: "phone")
  steps.open_copy(phone, backup)
  expect wishes_of(phone, "Benjamin") == socks

  start_next_year(tab)
  expect ["Ada", "Benjamin", "Cleo"].map(name => wishes_of(tab, name)) == ["", "", ""]
  tab.click("Undo")
  expect ["Ada", "Benjamin", "Cleo"].map(name => wishes_of(tab, name)) == ["", socks, "Jigsaws"]
}

test "wishes outlast a new draw, moving house and sitting out, and go when their owner is removed" {
  tab = open_trio()
  draw_names(tab)
  draw_again(tab)
  edit_person(tab, "Ben")
  tab.type("Lives in", "Cleo’s household (Cleo)")
  tab.click("Save")
  steps.toggle_taking_part(tab, "Ben")
  expect wishes_of(tab, "Ben") == socks

  steps.remove_for_good(tab, "Ben")
  saved = tab.stored(:unsent, "exchange") else panic("it should be saved")
  expect saved.contains("Jigsaws") and not saved.contains(socks)
}

test "wishes that are too long are refused before any question about a new name" {
  tab = open_trio()
  draw_names(tab)
  _ = read_slip(tab, "Ada")
  type_over(tab, "Ben", "Zed")
  tab.type("Wishes", "x".repeat(121))
  tab.click("Save")
  expect tab.has_text(css("dialog .alert"), "at most 120") and not tab.is_visible("Someone else")
}

test "if both the name and the wishes are refused, the name's reason is given first" {
  tab = open_trio()
  type_over(tab, "Ben", "Ada")
  tab.type("Wishes", "x".repeat(121))
  tab.click("Save")
  expect tab.has_text(css("dialog .alert"), "already someone called Ada")
}

test "a stand-in has wishes only if different ones are typed, and the old person keeps theirs" {
  set_time_limit(120s)
  (typed, zeds) = each((socks, ""), (" {socks} ", ""), ("", ""), ("Coffee", "Coffee"))
  tab = open_trio()
  draw_names(tab)
  steps.print_slips(tab, 3)
  type_over(tab, "Ben", "Zed")
  if typed != socks { tab.type("Wishes", typed) }
  for button in ["Save", "Someone else"] { tab.click(button) }
  expect wishes_of(tab, "Zed") == zeds and wishes_of(tab, "Ben (sitting out)") == socks
  tab.click("Mend the draw")
  expect on_screen(tab, "Ada").join(" | ")
    == if zeds.is_empty() { "Zed" } else { "Zed | {heading} | Coffee" }
}

// Ada gives to Ben by hand, and nobody has a slip yet.
fn open_five() -> BrowserTab {
  var exchange = Exchange(plan_of("Ada\nBen\nCleo\nDev\nEve"))
  exchange.plan.set_pairing(id_of(exchange.plan, "Ada"), id_of(exchange.plan, "Ben"))
  tab = open_saved(exchange)
  set_wishes(tab, "Ben", socks)
  draw_names(tab)
  tab
}

test "new wishes cost a giver who's set by hand their slip, and nobody else theirs" {
  set_time_limit(120s)
  tab = open_five()
  steps.print_slips(tab, 5)
  edit_person(tab, "Ben")
  tab.click("Save")
  expect needing_new_slips(tab).is_empty() and tab.count(css(".slip-handed_out")) == 5

  set_wishes(tab, "Ben", "A scarf")
  expect needing_new_slips(tab) == ["Ada"]
  expect steps.verdict(tab)[2] == "New slips are needed for Ada."
  expect on_paper(tab) == ["Ada", "Ben", heading, "A scarf"]
  expect tab.count(css(".slip-handed_out")) == 5
}

test "cleared wishes cost a slip too, which Undo gives back, and typing the old ones doesn't" {
  tab = open_five()
  _ = read_slip(tab, "Ada")
  set_wishes(tab, "Ben", "")
  expect needing_new_slips(tab) == ["Ada"]
  set_wishes(tab, "Ben", socks)
  expect needing_new_slips(tab) == ["Ada"]
  for _ in 0..2 { tab.click("Undo") }
  expect tab.texts(css(".slip-handed_out b")) == ["Ada"]
}

test "Redo brings back a change of wishes, and the same three need a new slip" {
  set_time_limit(120s)
  tab = steps.open_thirty_printed()
  set_wishes(tab, "Ada", "A scarf")
  listed = needing_new_slips(tab)
  tab.click("Undo")
  expect listed.size == 3 and needing_new_slips(tab).is_empty()
  tab.click("Redo")
  expect wishes_of(tab, "Ada") == "A scarf" and needing_new_slips(tab) == listed
}

test "undoing a removal brings back the person, their wishes, the draw and every slip" {
  set_time_limit(120s)
  tab = steps.open_with(steps.the_five)
  set_wishes(tab, "Ben", "Tea")
  draw_names(tab)
  steps.print_slips(tab, 5)
  drawn = steps.read_all_slips(tab)
  steps.remove_for_good(tab, "Ben")
  go_to(tab, "Draw")
  expect tab.is_visible("The slips are on hold")
  tab.click("Undo")
  expect steps.slips_in_hand(tab) == 5 and wishes_of(tab, "Ben") == "Tea"
  expect steps.read_all_slips(tab) == drawn
}

type Meanwhile = dropout | other_wishes

fn hand_out_new_slips(tab: BrowserTab) {
  for giver in needing_new_slips(tab) { _ = read_slip(tab, giver) }
}

test "wishes that are undone and typed again later list the same three" {
  set_time_limit(300s)
  (meanwhile, seed) = each((Meanwhile.dropout, 0), (Meanwhile.other_wishes, 9))
  tab = open_saved(thirty_handed_out(u64(seed)))
  set_wishes(tab, "Ada", "A scarf")
  first = needing_new_slips(tab)
  tab.click("Undo")
  expect first.size == 3 and needing_new_slips(tab).is_empty()

  tab.reload()
  match meanwhile {
    // In this draw, that leaves Ada's giver alone.
    :dropout => {
      steps.choose_dropouts(tab, ["Ben"])
      tab.click("Drop out and mend")
      hand_out_new_slips(tab)
    }
    :other_wishes => for name in ["Carol", "Hans", "Yumi"] {
      set_wishes(tab, name, "Tea")
      hand_out_new_slips(tab)
    }
  }

  set_wishes(tab, "Ada", "A scarf")
  expect needing_new_slips(tab) == first
}

test "slips aren't counted as printed if another tab has changed the wishes on one meanwhile" {
  set_time_limit(120s)
  tab = open_five()
  for button in ["Print slips", "Print 5 slips"] { tab.click(button) }
  expect tab.is_visible("Yes, they printed")
  set_wishes(open_tab("/"), "Ben", "A scarf")
  expect not tab.is_visible("Yes, they printed")
  tab.click("Cancel")
  expect needing_new_slips(tab) == ["Ada"]
}

test "an open slip folds up if another tab changes the wishes on it" {
  tab = open_five()
  steps.open_slip(tab, "Ada")
  set_wishes(open_tab("/"), "Ben", "A scarf")
  expect tab.count(css(".recipient")) == 0
  tab.click("Open my slip")
  expect tab.texts(css(".wishes div")) == ["A scarf"]
  tab.click("Fold it up")
  expect tab.texts(css(".slip-handed_out b")) == ["Ada"]
}

test "the question about a new name says when the wishes in that edit may cost slips" {
  tab = open_five()
  _ = read_slip(tab, "Ada")
  wishes = each(socks, "A scarf")
  type_over(tab, "Ben", "Benjamin")
  tab.type("Wishes", wishes)
  tab.click("Save")
  expect tab.screen().contains("The change of wishes may call for some.") == (wishes != socks)
  tab.click("Same person")
  expect needing_new_slips(tab).is_empty() == (wishes == socks)
  expect on_screen(tab, "Ada") == ["Benjamin", heading, wishes]
}
