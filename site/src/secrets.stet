// Whether the whole draw is on show. This is never saved, so a reload hides it.
import ./rules/draws { Gifts }
import ./state

var agreed_to_see: Gifts? = none

// A yes covers only the draw that it was given for.
pub live revealed: Gifts? = if @agreed_to_see == state.finished_draw {
  @agreed_to_see
} else {
  none
}

pub fn reveal_all() { @agreed_to_see = state.finished_draw }

pub fn hide_all() { @agreed_to_see = none }

// Without this, undoing a new draw would put the old one back on show.
task hide_when_the_draw_changes {
  restart on state.finished_draw

  hide_all()
}
