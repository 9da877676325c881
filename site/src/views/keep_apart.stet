// The pairs who are kept apart. They're delicate, so no other view lists them.
import icons { Icon }
import ../rules/draws { PersonId }
import ../rules/family { Pair }
import ../state
import ./people_picker { PeoplePicker }

pub view KeepApart() {
  <section class="stack">
    <hgroup>
      <h3>"Keep apart"</h3>
      <p>
        "Neither of a pair gives to the other. Pairs never show on the slips, or in the Draw step."
      </p>
    </hgroup>
    if not state.family.apart.is_empty() {
      <ul class="pairs" tabindex="-1">
        for pair in state.family.apart key "{pair.0} {pair.1}" { <ListedPair pair={pair}/> }
      </ul>
    }
    <NewPairs/>
  </section>
}

view ListedPair(pair: Pair) {
  names = "{state.family.name(pair.0)} and {state.family.name(pair.1)}"

  <li>
    <span>{names}</span>
    <button
      class="ghost icon small"
      aria-label="Stop keeping {names} apart"
      on.click={state.change(it => it.plan.family.remove_pair(pair))}
    >
      <Icon name={icons.x}/>
    </button>
  </li>
}

view NewPairs() {
  var picked: PersonId? = none
  var picked_others = List<PersonId>()

  // Undo or another tab may have removed someone who was picked.
  live person = state.alphabetical.first_where(id => id == @picked)
  live offered = state.alphabetical.filter(id => id != @person)
  live others = @picked_others.filter(id => @offered.has(id))
  live is_ready = @person is not none and not @others.is_empty()

  fn add() {
    id = @person else return
    state.change(it => it.plan.family.keep_apart(id, @others))
    @picked = none
    @picked_others.clear()
  }

  <form class="stack" on.submit={add()}>
    <label>
      "Keep"
      <select value={@person} on.change={@picked = value}>
        <option value="">"Choose someone…"</option>
        for id in state.alphabetical { <option value="{id}">{state.family.name(id)}</option> }
      </select>
    </label>
    <div class="picker">
      <label for="apart-from">"Apart from"</label>
      <PeoplePicker
        id="apart-from"
        offered={@offered}
        chosen={@others}
        on.choose={@picked_others = value}
      />
    </div>
    <div class="row">
      <button disabled={not @is_ready}>
        <Icon name={icons.unlink}/>"Keep them apart"
      </button>
      // The chips look finished, and a sealed draw would never show that she'd stopped short.
      if @is_ready { <small class="warning">"Not added yet."</small> }
    </div>
  </form>
}
