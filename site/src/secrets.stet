// The two ways to put a drawn name on the screen. Neither is saved, so a reload hides it again.
import ./rules/draws { Gifts, PersonId }
import ./rules/exchange { Exchange }
import ./rules/sealed { Sealed, Secret }
import ./state

var agreed_to_see: Sealed? = none
var opened: Gifts? = none

// A yes covers only the draw that it was given for.
pub live revealed: Gifts? = if @agreed_to_see == state.finished_draw { @opened } else { none }

pub fn reveal_all() {
  @agreed_to_see = state.finished_draw
  @opened = state.finished_draw?.open_all()
}

pub fn hide_all() { @opened = none }

// This changes the exchange, so no markup or live value can call it, and a slip that's been read is
// always marked as handed out.
pub fn open_slip(giver: PersonId) -> Secret? {
  draw = copy try state.finished_draw
  state.change_slips([giver], Exchange.hand_out)
  draw.open_one(giver)
}

// Without this, undoing a new draw would put the old one back on show.
task hide_when_the_draw_changes {
  restart on state.finished_draw

  hide_all()
}
