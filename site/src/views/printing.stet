// Chooses the slips to print, and finds out afterward whether they came out.
import icons { Icon }
import widgets/dialog
import ../rules/exchange { Exchange }
import ../rules/sealed { Sealed }
import ../state
import ./sheets { PracticeSlip, Sheets }

pub view PrintDialog(gifts: Sealed, on.close) {
  var is_for_everyone = false
  var sent: Sealed? = none
  live lacking = state.participants.filter(id => state.current.slip_state(id) != :handed_out)
  live batch = if @is_for_everyone or @lacking.is_empty() {
    gifts
  } else {
    gifts.slips_for(@lacking)
  }

  fn mark_as_sent() {
    @sent = @batch
    state.change_slips(@batch.givers(), Exchange.send_to_printer)
  }

  fn print() {
    mark_as_sent()
    Window.print()
  }

  // Ctrl+P and the browser's own menu print the same sheets.
  task notice_other_printing {
    loop {
      await Window.wait_for(["beforeprint"])
      mark_as_sent()
    }
  }

  fn finish() {
    state.change_slips(@batch.givers(), Exchange.hand_out)
    on.close()
  }

  <dialog.Dialog class="printing" aria-label="Print the slips" on.close={on.close()}>
    <div class="stack on-screen" tabindex="-1">
      // If another tab changes the draw meanwhile, what was sent no longer counts.
      if @sent == @batch {
        <h2>"Did they print?"</h2>
        <p>"Say yes, and only the slips that change will need printing again."</p>
        <div class="row buttons">
          <button autofocus on.click={@sent = none}>"Not yet"</button>
          <button class="primary" on.click={finish()}>"Yes, they printed"</button>
        </div>
      } else {
        <HowToPrint/>
        if 0 < @lacking.size < gifts.size() {
          <label>
            <input type="checkbox" checked={edit @is_for_everyone}/>
            "Include those who already have their slip"
          </label>
        }
        <div class="row buttons">
          <button on.click={on.close()}>"Cancel"</button>
          <button class="primary" on.click={print()}>
            <Icon name={icons.printer}/>"Print {@batch.size().with_noun("slip", "slips")}"
          </button>
        </div>
      }
    </div>
    <Sheets gifts={@batch}/>
  </dialog.Dialog>
}

view HowToPrint() {
  <h2>"Print without peeking"</h2>
  <PracticeSlip/>
  <p>
    "Print on "
    <b>"one side"</b>
    " of the paper. The first page is a cover with no secrets on it, so "
    <b>"don’t scroll the preview"</b>
    ". Look away as you collect the pages. The cover tells you how to fold them face down."
  </p>
}
