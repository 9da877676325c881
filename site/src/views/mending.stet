// Closing the gap that's left when people drop out.
import widgets/dialog
import widgets/toasts
import ../rules/advice
import ../rules/draws { PersonId, Shortage }
import ../state
import ./people_picker { PeoplePicker }

// This gives no count, which would say whether the change had touched a drawn pairing.
pub fn mend_after_change() {
  state.mend()
  toasts.show("Mended. The draw keeps every rule.", kind: :success)
}

table describe_changes(disturbed: Int) -> Text {
  0    => "Nobody’s recipient has changed."
  1    => "One person has a new recipient."
  else => "{disturbed} people have new recipients."
}

pub view DropOut(on.close) {
  var leaving = List<PersonId>()
  live shortage = shortage_without(@leaving)

  fn finish() {
    disturbed = state.drop_out_and_mend(@leaving)
    if state.stage == :finished {
      toasts.show("Mended. {describe_changes(disturbed)}", kind: :success)
    }

    on.close()
  }

  <dialog.Dialog aria-label="Someone dropped out" on.close={on.close()}>
    <form class="stack" on.submit={finish()}>
      <hgroup>
        <h2>"Who’s dropping out?"</h2>
        <p>
          "As few people as possible will get a new name. A few more may get a new slip, if that keeps a pairing secret."
        </p>
      </hgroup>
      <PeoplePicker
        aria-label="Dropping out"
        offered={state.alphabetical.filter(id => state.family.takes_part(id))}
        chosen={@leaving}
        on.choose={@leaving = value}
      />
      if @shortage is some(group) {
        <p class="alert danger" role="alert">
          "The draw can’t be mended without them. {advice.describe_shortage(state.family, group)}"
        </p>
      }
      <footer>
        <button type="button" on.click={on.close()}>"Cancel"</button>
        <button class="primary" disabled={not 0 < @leaving.size < state.participants.size}>
          if @shortage is none { "Drop out and mend" } else { "Drop out anyway" }
        </button>
      </footer>
    </form>
  </dialog.Dialog>
}

fn shortage_without(leaving: [PersonId]) -> Shortage? {
  var plan = copy state.current.plan
  plan.drop_out(leaving)
  plan.shortage()
}
