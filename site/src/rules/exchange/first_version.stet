// The first version of the page saved a draw without `drawn_from`. If that draw still fits its plan
// when it's read, the plan's options take that place. If not, it's on hold until it's mended, and
// anyone might have drawn anyone else. No other code treats it specially.
part of exchange

fn Exchange.is_from_first_version(self) -> Bool { not @gifts.is_empty() and @drawn_from.is_empty() }

fn Exchange.recover_drawn_from(edit self) {
  if not @is_from_first_version() { return }
  options = @plan.options()
  if check_complete(options, @gifts) { @drawn_from = options }
}

// This goes by the last draw or mend, even if the plan has changed since.
fn Exchange.may_have_drawn(self, giver: PersonId, person: PersonId) -> Bool {
  if @is_from_first_version() { giver != person } else { allows(@drawn_from, giver, person) }
}
