// Says whether a draw is possible, and if not, who's stuck and what would help.
import icons { Icon }
import ../rules/advice
import ../rules/draws { CircleId }
import ../state
import ./mending { mend_after_change }

pub view Verdict(is_passed_round: Bool) {
  live outdated = state.current.givers_whose_slip_is(:outdated)

  <div
    id="verdict"
    class="verdict"
    role="status"
    class.torn={state.stage == :needs_mending}
    class.stuck={state.shortage is not none}
  >
    if state.shortage is some(group) {
      <Icon name={icons.triangle_alert}/>
      <div>
        <h2>"No draw is possible"</h2>
        <p>{advice.describe_shortage(state.family, group)}</p>
        if is_passed_round and advice.would_name_a_pair(state.current.plan) {
          <p>"Go to By hand to see why."</p>
        } else {
          <CluesAndRemedies circle={advice.stuck_circle(state.family, group)}/>
        }
      </div>
    } else if state.participants.is_empty() {
      <Icon name={icons.gift}/>
      <div>
        <h2>"Nobody is taking part yet"</h2>
        <p>"A draw needs people from at least two households."</p>
      </div>
    } else if state.stage == :needs_mending {
      <Icon name={icons.bandage}/>
      <div>
        <h2>"The draw needs mending"</h2>
        <p>
          "Something has changed that it may not fit. As many people as possible will keep their names."
        </p>
        <div class="row">
          <button class="primary" on.click={mend_after_change()}>"Mend the draw"</button>
        </div>
      </div>
    } else if state.stage == :finished {
      <Icon name={icons.circle_check}/>
      <div>
        <h2>"The names are drawn"</h2>
        <p>"Each of the {state.participants.size} people gives one gift and receives one."</p>
        if @outdated.size == state.participants.size {
          <p>"Everyone needs a new slip."</p>
        } else if not @outdated.is_empty() {
          <p>"New slips are needed for " <b>{advice.list_names(state.family, @outdated)}</b> "."</p>
        }
        if not @outdated.is_empty() {
          <p>
            "Some new slips may have the same name as before. That keeps the pairings secret, so all of them must be handed out."
          </p>
        }
      </div>
    } else {
      by_hand = state.current.plan.by_hand.size
      <Icon name={icons.circle_check}/>
      <div>
        <h2>"A draw is possible"</h2>
        <p>"{by_hand} set by hand, and {state.participants.size - by_hand} left to chance."</p>
      </div>
    }
    if state.stage == :planning {
      for i, circle in advice.small_circles(state.family) key i {
        <div class="small-circle">{advice.describe_small_circle(state.family, circle)}</div>
      }
    }
  </div>
}

view CluesAndRemedies(circle: CircleId?) {
  live remedies = advice.remedies(state.current.plan)

  for clue in advice.clues(state.current.plan, circle) { <p>{clue}</p> }
  if @remedies.is_empty() {
    <p>{advice.last_resort(state.family)}</p>
  } else {
    <div class="row">
      for i, remedy in @remedies key i {
        <button class="small" on.click={state.change(it => remedy.apply(edit it.plan))}>
          {remedy.label(state.family)}
        </button>
      }
    </div>
  }
}
