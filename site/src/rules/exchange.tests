import ./examples { add_circle, drawn_and_handed_out, id_of, keep_apart, three_couples }

test "an exchange reads back as it was saved" {
  exchange = drawn_and_handed_out(three_couples, 1)
  expect json.try_decode<Exchange>(json.encode(exchange)) == exchange
}

test "a backup with a damaged digit is refused, or else can be mended and filed" {
  set_time_limit(120s)
  var original = drawn_and_handed_out(three_couples, 1)
  original.plan.set_pairing(id_of(original.plan, "Ada"), id_of(original.plan, "Eve"))
  original.plan.set_past_gift(2026, id_of(original.plan, "Ben"), id_of(original.plan, "Dev"))
  if each(false, true) {
    keep_apart(edit original.plan, "Ada", ["Dev"])
    add_circle(edit original.plan, "Children", ["Dev", "Finn"])
  }

  saved = json.encode(original)
  for at in 0..saved.size {
    if not saved[at].is_digit() { continue }
    for digit in 0..10 {
      var exchange = Exchange.read("{saved[..at]}{digit}{saved[at + 1..]}") else continue
      exchange.mend()
      expect (exchange.stage() == :finished) == (exchange.plan.shortage() is none)
      exchange.start_next_year()
      expect exchange.stage() == :planning
    }
  }
}
