// The step in which the organizer fixes a few pairings herself.
import icons { Icon }
import ../rules/advice
import ../rules/draws { PersonId }
import ../rules/outlook { Outlook, outlook }
import ../state
import ./colors { color_in }
import ./questions

var picked_giver: PersonId? = none

// Whose recipient is being chosen. After an Undo, the one who was picked may not be taking part.
pub live choosing_for = state.participants.first_where(id => id == @picked_giver)

pub view ByHand() {
  live by_hand = state.current.plan.by_hand

  <section class="stack">
    <hgroup>
      <h2>"Any pairings to set yourself?"</h2>
      <p>"Each choice is checked before you make it, so that the rest can still be drawn."</p>
    </hgroup>
    if not @by_hand.is_empty() {
      <ul class="pairings" tabindex="-1">
        for giver, recipient in @by_hand { <Pairing giver={giver} recipient={recipient}/> }
      </ul>
    }
    <label class="giver">
      "Giver"
      <select id="giver" value={@choosing_for} on.change={@picked_giver = value}>
        <option value="">"Choose someone…"</option>
        for id in state.alphabetical {
          if state.family.takes_part(id) { <option value="{id}">{state.family.name(id)}</option> }
        }
      </select>
    </label>
    if @choosing_for is some(giver) {
      <h3>"{state.family.name(giver)} gives to…"</h3>
      <div class="candidates">
        for id in state.participants {
          if id != giver { <Candidate giver={giver} recipient={id}/> }
        }
      </div>
    } else {
      <p class="empty">
        "Choose a giver to see who they could give to, or leave the rest to chance."
      </p>
    }
  </section>
}

view Pairing(giver: PersonId, recipient: PersonId) {
  <li>
    <Icon name={icons.pin}/>
    <span>"{state.family.name(giver)} → {state.family.name(recipient)}"</span>
    <button
      class="ghost icon small"
      aria-label="Unpair {state.family.name(giver)}"
      on.click={state.change(it => it.plan.clear_pairing(giver))}
    >
      <Icon name={icons.x}/>
    </button>
  </li>
}

view Candidate(giver: PersonId, recipient: PersonId) {
  live ahead = outlook(state.current.plan, giver, recipient)

  <button
    class="plain candidate color-{color_in(state.family, recipient)}"
    class.dead-end={@ahead is :dead_end(_)}
    disabled={@ahead is :not_allowed(_) | :spoken_for(_)}
    on.click={choose_recipient(giver, recipient, @ahead)}
  >
    <b>{state.family.name(recipient)}</b>
    " "
    <small>{caption(@ahead)}</small>
  </button>
}

fn caption(ahead: Outlook) -> Text {
  match ahead {
    :safe => "works"
    :not_allowed(objection) => advice.describe_objection(objection)
    :spoken_for(other) => "taken by {state.family.name(other)}"
    :dead_end(_) if state.shortage is not none => "still no draw"
    :dead_end(group) if group.givers.size == 1 => "strands {state.family.name(group.givers[0])}"
    :dead_end(group) => "leaves {group.givers.size} people short"
  }
}

action choose_recipient(giver: PersonId, recipient: PersonId, ahead: Outlook) {
  skip if running

  if ahead is :dead_end(group) {
    title = "That would leave no way to finish the draw"
    detail = advice.describe_shortage(state.family, group)
    if not await questions.confirm(
      title,
      detail,
      accept: "Set it anyway",
      decline: "Choose again",
    ) {
      return
    }
  }

  state.change(it => it.plan.set_pairing(giver, recipient))
  @picked_giver = none
  Window.focus("giver")
}
