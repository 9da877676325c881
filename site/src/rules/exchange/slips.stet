// The record of which slip each person has, and whether it's still right.
part of exchange

pub type SlipState = waiting | handed_out | outdated

// The name on the slip that the giver has or may have, unless that slip has been withdrawn.
spec fn Exchange.name_held(self, giver: PersonId) -> PersonId? {
  match @slips.get(giver) {
    some(:naming(name) | :perhaps_naming(name) | :recalled(name)) => name
    some(:withdrawn) | none => none
  }
}

spec fn Exchange.holds_right_slip(self, giver: PersonId) -> Bool {
  @slips.get(giver) is some(:naming(name) | :perhaps_naming(name)) and @gifts.get(giver) == name
}

// A slip that counts now, or would if its holder came back, is one that counted before, and its
// recipient's wishes are as they were. So only opening or printing a slip ever makes it count.
spec fn keeps_slips_current(before: Exchange, after: Exchange) -> Bool {
  every giver: PersonId {
    if after.slips.get(giver) is some(:naming(name) | :perhaps_naming(name)) {
      after.slips.get(giver) == before.slips.get(giver)
        and after.wishes_of(name) == before.wishes_of(name)
    }
  }
}

pub fn Exchange.slip_state(self, giver: PersonId) -> SlipState {
  claim (result == :outdated) == (@slips.has(giver) and not @holds_right_slip(giver))
  claim (result == :handed_out)
    == (@gifts.get(giver) is some(recipient) and @slips.get(giver) == :naming(recipient))

  match @slips.get(giver) {
    none => :waiting
    some(:naming(recipient)) if @gifts.get(giver) == recipient => :handed_out
    some(:perhaps_naming(recipient)) if @gifts.get(giver) == recipient => :waiting
    some(_) => :outdated
  }
}

// A slip is good if it has the right name and wishes, even if it may not have printed.
fn Exchange.has_good_slip(self, giver: PersonId) -> Bool {
  claim result == @holds_right_slip(giver)

  @slips.has(giver) and @slip_state(giver) != :outdated
}

// A slip counts even if it's out of date, its holder has left, or it may not have printed.
pub fn Exchange.has_slips_out(self) -> Bool { not @slips.is_empty() }

pub fn Exchange.givers_whose_slip_is(self, state: SlipState) -> List<PersonId> {
  claim every giver: PersonId {
    result.has(giver) == (@plan.family.takes_part(giver) and @slip_state(giver) == state)
  }

  @plan.family.in_order(@plan.family.participants().filter(giver => @slip_state(giver) == state))
}

spec fn changes_only_slip(before: Exchange, after: Exchange, giver: PersonId) -> Bool {
  identical(after, Exchange { ..before, slips: after.slips }) and every other: PersonId {
    other == giver or after.slips.get(other) == before.slips.get(other)
  }
}

pub fn Exchange.hand_out(edit self, giver: PersonId) {
  claim changes_only_slip(old self, self, giver)
  claim if @gifts.has(giver) { @slip_state(giver) == :handed_out }

  if @gifts.get(giver) is some(recipient) { @slips[giver] = :naming(recipient) }
}

// The giver goes on needing a slip, and a later mend allows for their having this one.
pub fn Exchange.send_to_printer(edit self, giver: PersonId) {
  claim changes_only_slip(old self, self, giver)
  claim @slip_state(giver) == old @slip_state(giver)

  // Whether or not it comes out, no other name is counted on any more.
  claim if @gifts.has(giver) { @holds_right_slip(giver) or @slips.get(giver) == :withdrawn }

  recipient = @gifts.get(giver) else return
  match @slip_state(giver) {
    :waiting => @slips[giver] = :perhaps_naming(recipient)
    :outdated => @slips[giver] = :withdrawn
    :handed_out => {}
  }
}
