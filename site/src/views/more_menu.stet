// The things that are done to the exchange as a whole.
import icons { Icon }
import widgets/menus
import ../state
import ./backup { Backup }
import ./years { DetailsEditor }
import ./questions

pub view MoreMenu() {
  var is_editing_details = false
  var is_backing_up = false

  <menus.Menu class="ghost" aria-label="More">
    view label() {
      <Icon name={icons.ellipsis}/><span class="wide-only">"More"</span>
    }
    <menus.MenuItem on.click={@is_editing_details = true}>
      <Icon name={icons.pencil}/>"Year and note"
    </menus.MenuItem>
    <menus.MenuItem disabled={state.stage == :planning} on.click={years.ask_to_start_next_year()}>
      <Icon name={icons.calendar_plus}/>"Start next year"
    </menus.MenuItem>
    <menus.MenuItem on.click={@is_backing_up = true}>
      <Icon name={icons.save}/>"Backups"
    </menus.MenuItem>
    <menus.MenuItem on.click={ask_to_start_over()}>
      <Icon name={icons.eraser}/>"Start over"
    </menus.MenuItem>
  </menus.Menu>
  if @is_backing_up { <Backup on.close={@is_backing_up = false}/> }
  if @is_editing_details {
    // The key starts it afresh if another tab changes what it shows.
    <DetailsEditor
      key="{state.current.plan.year} {state.stage == :planning} {state.current.note}"
      on.close={@is_editing_details = false}
    />
  }
}

action ask_to_start_over() {
  skip if running

  detail = "This erases the family, its past years and this year’s draw."
  if await questions.confirm("Start over?", detail, accept: "Erase everything") {
    state.start_over()
  }
}
