// The step in which the names are drawn and handed out.
import icons { Icon }
import widgets/toasts
import ../rules/sealed { Sealed }
import ../secrets
import ../state
import ./envelopes { Envelopes }
import ./mending { DropOut }
import ./revealed_draw { RevealedDraw }
import ./printing { PrintDialog }
import ./questions

pub view Draw() {
  <section id="draw" class="stack" tabindex="-1">
    if state.finished_draw is some(gifts) {
      <Finished gifts={gifts}/>
    } else if state.stage == :needs_mending {
      <OnHold/>
    } else {
      <Undrawn/>
    }
  </section>
}

view Undrawn() {
  live can_draw = state.shortage is none and not state.participants.is_empty()

  <div class="invitation">
    <img src="/icon.svg" alt="" width="84" height="84"/>
    <h2>
      if @can_draw { "Ready to draw" } else { "Not ready to draw yet" }
    </h2>
    <p class="muted">
      if @can_draw {
        "The names are drawn at random and sealed, so you can be surprised too."
      } else {
        "Everyone needs somebody that they may give to first."
      }
    </p>
    <button class="primary" disabled={not @can_draw} on.click={state.draw_names()}>
      <Icon name={icons.shuffle}/>"Draw the names"
    </button>
  </div>
}

view OnHold() {
  <div class="invitation">
    <img src="/icon.svg" alt="" width="84" height="84"/>
    <h2>"The slips are on hold"</h2>
    <p class="muted">
      "The draw is safe, but no slip can be opened or printed until it has been mended."
    </p>
  </div>
}

view Finished(gifts: Sealed) {
  var is_printing = false
  var is_dropping_out = false

  <hgroup>
    if secrets.revealed is none {
      <h2>"Sealed and ready"</h2>
      <p>"Print the slips, or pass this screen round so that each person can open their own."</p>
    } else {
      <h2>"Who gives to whom"</h2>
      <p>"Mind who’s looking over your shoulder."</p>
    }
  </hgroup>
  <div class="row tools">
    <button class="primary" on.click={@is_printing = true}>
      <Icon name={icons.printer}/>"Print slips"
    </button>
    <button on.click={@is_dropping_out = true}>
      <Icon name={icons.user_minus}/>"Someone dropped out"
    </button>
    if secrets.revealed is none {
      <button class="ghost" on.click={ask_to_reveal()}><Icon name={icons.eye}/>"Reveal all"</button>
    } else {
      <button class="ghost" on.click={secrets.hide_all()}>
        <Icon name={icons.eye_off}/>"Hide again"
      </button>
    }
    <button class="ghost" on.click={ask_to_draw_again()}>
      <Icon name={icons.shuffle}/>"Draw again"
    </button>
  </div>
  if secrets.revealed is some(revealed) {
    <RevealedDraw gifts={revealed}/>
  } else {
    <Envelopes gifts={gifts}/>
  }
  if @is_printing {
    <PrintDialog gifts={gifts} on.close={@is_printing = false}/>
  }
  if @is_dropping_out { <DropOut on.close={@is_dropping_out = false}/> }
}

action ask_to_reveal() {
  skip if running

  detail = "You’ll see who gives to whom, including who has drawn you."
  if await questions.confirm(
    "Reveal the whole draw?",
    detail,
    accept: "Show me everything",
    decline: "Keep it secret",
  ) {
    secrets.reveal_all()
  }
}

action ask_to_draw_again() {
  skip if running

  detail = "The pairings that you set by hand will stay. Anyone who has a slip will need a new one."
  if await questions.confirm("Throw this draw away?", detail, accept: "Draw new names") {
    state.draw_names()
    toasts.show("The names have been drawn again.", kind: :success)
  }
}
