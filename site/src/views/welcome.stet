// What the page shows until it has a family.
import icons { Icon }
import widgets/toasts
import ../rules/sample { sample_exchange }
import ../state
import ./wreath { Ribbon, Wreath }

pub view Welcome() {
  if state.is_unreadable {
    <p class="alert warning" role="alert">
      "The exchange that was saved here couldn’t be read. If you have a backup, open it from More."
    </p>
  }
  <div class="welcome">
    <h2>"Draw the names, " <em>"and keep the surprise."</em></h2>
    <p>
      "No gifts within a household, and no repeats from recent years. Set a few pairings yourself, draw the rest, and print folded slips without seeing who got whom."
    </p>
    <div class="row">
      <button class="primary" on.click={try_sample()}>
        <Icon name={icons.sparkles}/>"Try a sample family"
      </button>
      <small class="muted">"Or list your own below. It all stays in this browser."</small>
    </div>
  </div>
}

fn try_sample() {
  state.change(it => it = sample_exchange(it.plan.year))
  toasts.show("When you’re ready for your own family, choose More, then Start over.")
}

pub view SampleWreath() {
  live sample = sample_exchange(state.current.plan.year).plan
  live ribbons = @sample.past[@sample.year - 2].map((giver, recipient) => Ribbon {
    giver,
    recipient,
    kind: :drawn,
  })

  <Wreath family={@sample.family} ribbons={@ribbons}/>
  <small class="muted caption">"A made-up family, with one year’s draw revealed."</small>
}
