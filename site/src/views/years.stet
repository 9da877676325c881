// The details of this year's exchange, and moving on to the next.
import widgets/dialog
import widgets/toasts
import ../rules/plan { Year }
import ../state
import ./problem_alert { Problem }
import ./questions

pub view DetailsEditor(on.close) {
  var year: Year? = state.current.plan.year
  var note = copy state.current.note
  var problem = ""

  fn save() {
    chosen_year = @year else return
    state.change(it => {
      it.plan.set_year(chosen_year)
      it.note = @note.trim()
    }) catch e {
      @problem = e.advice()
      return
    }

    on.close()
  }

  <dialog.Dialog aria-label="Year and note" on.close={on.close()}>
    <form class="stack" on.submit={save()}>
      <h2>"Year and note"</h2>
      <label>
        "Year"
        <input
          inputmode="numeric"
          disabled={state.stage != :planning}
          value={edit @year}
          on.input={@problem = ""}
        />
      </label>
      <label>
        "A note for every slip"
        <input maxlength="100" placeholder="A budget, a date or a place" value={edit @note}/>
      </label>
      <Problem text={@problem}/>
      <footer>
        <button type="button" on.click={on.close()}>"Cancel"</button>
        <button class="primary" disabled={@year is none}>"Save"</button>
      </footer>
    </form>
  </dialog.Dialog>
}

// Someone who comes back a year later should file the old draw, and not mend it or draw over it.
// If there's none yet, they should hear of the old year before a draw locks it.
pub view NewYearReminder() {
  year = state.current.plan.year

  if year < state.calendar_year {
    <div class="alert row">
      if state.stage == :planning {
        <span>"This exchange is for {year}, but it’s now {state.calendar_year}."</span>
        <button class="small end" on.click={catch_up()}>
          "Set the year to {state.calendar_year}"
        </button>
      } else {
        <span>"This is the draw for {year}. Have the gifts been given?"</span>
        <button class="small end" on.click={ask_to_start_next_year()}>
          "Move on to {year + 1}"
        </button>
      }
    </div>
  }
}

fn catch_up() {
  state.change(it => it.plan.set_year(state.calendar_year)) catch e {
    toasts.show(e.advice(), kind: :warning)
  }
}

pub action ask_to_start_next_year() {
  skip if running

  year = state.current.plan.year
  var detail = "Do this once the gifts have been given. The draw for {year} will be on show under Past years, and won’t be repeated."
  if state.current.year_to_be_replaced() is some(replaced) {
    detail = "The gifts already on record for {replaced} will be replaced by this draw. {detail}"
  }

  if await questions.confirm(
    "Start the exchange for {year + 1}?",
    detail,
    accept: "Reveal and move on",
  ) {
    state.start_next_year()
  }
}
