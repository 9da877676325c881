import test_tabs { BrowserTab, css }
import unicode
import ../rules/examples { drawn_in_a_ring, id_of, plan_of, set_taking_part }
import ../rules/exchange { Exchange }
import ../rules/family { tidy }
import ../rules/sample { sample_exchange }
import ../rules/wishes { Wishes }
import ../steps { go_to, open_saved }

with test_tabs

const wilhelmina = "Great-Grandmother Wilhelmina Featherstonehaugh"

// This is the width of A4 inside its margins.
const a4_width = 718

// Each has drawn the next, so Eve has the sixth.
fn five_and(sixth: Str, wishes: Str) -> Exchange {
  var exchange = drawn_in_a_ring(plan_of("Ada\nBen\nCleo\nDev\nEve\n{sixth}"))
  exchange.set_wishes(id_of(exchange.plan, sixth), Wishes(wishes))
  exchange
}

fn lay_out(exchange: Exchange, width: Int = a4_width, browser: Str = "tab") -> BrowserTab {
  tab = open_saved(exchange, browser: browser)
  go_to(tab, "Draw")
  tab.click("Print slips")
  tab.resize(width, 1000)
  tab.set_printing(true)
  tab
}

// In tenths of a pixel.
fn heights(tab: BrowserTab, of: Str = ".slip") -> List<F64> {
  tab.bounding_boxes(css(".real-slips {of}")).map(box => (box.height * 10.0).round())
}

// Nothing is cut off the flap of the slip at this position.
fn expect_fits(tab: BrowserTab, position: Int) {
  flap = ".real-slips .slip:nth-of-type({position}) .flap"
  outer = tab.bounding_box(css(flap))
  for inner in tab.bounding_boxes(css("{flap} *")) {
    expect outer.x <= inner.x and inner.x + inner.width <= outer.x + outer.width
    expect outer.y <= inner.y and inner.y + inner.height <= outer.y + outer.height
  }

  expect not tab.overflows_horizontally(css(flap))
  expect not tab.overflows_horizontally(css("{flap} .wishes div"))
}

test "a long name or long wishes aren't cut off, and don't make one slip or its flap taller" {
  set_time_limit(120s)
  (name, wishes) = each(
    (wilhelmina, "Wool socks, size 44"),
    ("Flo", "🎁".repeat(120)),
    ("Flo", "茶".repeat(120)),
    ("Flo", "Wool socks ".repeat(11).trim()),
    ("Flo", "W".repeat(120)),
    ("Flo", "W".repeat(45)),
  )

  tab = lay_out(five_and(name, wishes))
  for found in [heights(tab), heights(tab, of: ".flap")] {
    expect found.size == 6 and found == List.filled(6, found[0])
  }

  expect tab.texts(css(".real-slips .slip:nth-of-type(5) .flap :is(strong, .wishes div)"))
    == [name, wishes]
  expect_fits(tab, 5)
}

test "someone who's sitting out takes no room on the slips, however long their name and wishes" {
  set_time_limit(120s)
  without_her = lay_out(drawn_in_a_ring(plan_of(steps.the_five)), browser: "without")
  var exchange = five_and(wilhelmina, "🎁".repeat(120))
  set_taking_part(edit exchange, id_of(exchange.plan, wilhelmina), false)
  exchange.draw(0)

  // That's 29 mm.
  expect heights(lay_out(exchange)) == List.filled(5, 1096.0)
  expect heights(without_her) == List.filled(5, 1096.0)
}

// Wide, narrow and joined characters, and some from other fonts, whose lines are taller.
const pieces: List<Text> = ["W", "i ", "🎁", "👨‍👩‍👧‍👦", "茶", "﷽", "ที่", "שלום ", "a   b"]

// A reprint may have just this slip, so there are no others to make it as tall as.
fn print_alone(take exchange: Exchange, giver: Str, width: Int) -> BrowserTab {
  for id in exchange.plan.family.participants() {
    if id != id_of(exchange.plan, giver) { exchange.hand_out(id) }
  }

  lay_out(exchange, width, browser: giver)
}

test "a slip is as tall whoever it names, in any script, on any paper, and printed alone" {
  set_time_limit(300s)
  at = each(0..pieces.size)
  name = "Flo {pieces[(at + 1) % pieces.size].repeat(7 * at)}x"
  wishes = pieces[at].repeat(120 / unicode.grapheme_count(pieces[at]) - 10 * (at % 3)).trim()
  exchange = five_and(tidy(name), wishes)

  // These are A4, Letter and A5.
  width = [a4_width, 740, 484][at / 3]
  (hers, plain) = (print_alone(exchange, "Eve", width), print_alone(exchange, "Ada", width))
  expect heights(hers).size == 1 and heights(hers) == heights(plain)
  expect hers.texts(css(".real-slips .flap strong")) == [tidy(name)]
  expect_fits(hers, 1)
}

test "the sample family's slips, with no wishes, fit on four sheets after the cover" {
  set_time_limit(120s)
  var exchange = sample_exchange(2027)
  exchange.draw(0)
  tab = lay_out(exchange)

  // That's the height of A4 inside its margins.
  var sheets = 1, room = 1046.0 - tab.bounding_box(css(".stop")).height
  for slip in tab.bounding_boxes(css(".real-slips .slip")) {
    if slip.height > room { (sheets, room) = (sheets + 1, 1046.0) }
    room -= slip.height
  }

  expect sheets == 4
}
