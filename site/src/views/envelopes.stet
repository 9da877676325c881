// A sealed envelope for each giver, which they can open on the screen.
import widgets/dialog
import ../rules/draws { PersonId }
import ../rules/exchange { SlipState }
import ../rules/sealed { Sealed, Secret }
import ../secrets
import ../state
import ./colors { color_in }

const double_click_time = 500ms

table caption(slip: SlipState) -> Str {
  :waiting    => "no slip yet"
  :handed_out => "has their slip"
  :outdated   => "needs a new slip"
}

pub view Envelopes(gifts: Sealed) {
  var chosen: PersonId? = none

  <div class="envelopes">
    for position, giver in state.participants key giver {
      slip = state.current.slip_state(giver)
      <button
        class="plain envelope slip-{slip.name} color-{color_in(state.family, giver)}"
        style.animation-delay="{position * 15}ms"
        on.click={@chosen = giver}
      >
        <b>{state.family.name(giver)}</b>
        " "
        <small>{caption(slip)}</small>
      </button>
    }
  </div>
  if @chosen is some(giver) and gifts.givers().has(giver) {
    <Opening key={giver} giver={giver} slip={gifts.slips_for([giver])} on.close={@chosen = none}/>
  }
}

view Opening(giver: PersonId, slip: Sealed, on.close) {
  var can_open = false
  var opened: Sealed? = none
  var secret: Secret? = none

  // If another tab changes this slip, it has to be opened afresh.
  live is_open = @opened == slip
  live name = state.family.name(giver)

  // The button may appear right under the second half of a double click.
  task wait_out_double_click {
    await sleep(double_click_time)
    @can_open = true
  }

  task fold_when_changed {
    run while @opened is not none and not @is_open

    @opened = none
  }

  // Whoever next picks up the device mustn't find a slip left open.
  task close_when_put_away {
    await Window.wait_for(["visibilitychange"])
    await on.close()
  }

  fn open() {
    @opened = slip
    @secret = secrets.open_slip(giver)
  }

  <dialog.Dialog aria-label="The slip for {@name}" on.close={on.close()}>
    <div class="letter" tabindex="-1">
      <div aria-live="polite">
        if @is_open and @secret is some(secret) {
          <p>"{@name}, you’re giving to"</p>
          <strong class="recipient">{state.family.name(secret.recipient)}</strong>
          if not secret.wishes.is_empty() {
            <div class="wishes">
              <small>"Their wishes"</small>
              <div dir="auto">{secret.wishes}</div>
            </div>
          }
          <p>{state.current.note}</p>
        } else {
          <p>"This slip is only for"</p>
          <strong>{@name}</strong>
          <p>"Everyone else, look away."</p>
        }
      </div>
      <div class="row">
        <button autofocus on.click={on.close()}>
          if @is_open { "Fold it up" } else { "Not now" }
        </button>
        if not @is_open {
          <button class="primary" disabled={not @can_open} on.click={open()}>"Open my slip"</button>
        }
      </div>
    </div>
  </dialog.Dialog>
}
