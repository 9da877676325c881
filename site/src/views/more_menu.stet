// The things that are done to the exchange as a whole.
import icons { Icon }
import widgets/dialog
import widgets/menus
import ../state

pub view MoreMenu() {
  <menus.Menu class="ghost" aria-label="More">
    view label() {
      <Icon name={icons.ellipsis}/><span class="wide-only">"More"</span>
    }
    <menus.MenuItem on.click={ask_to_start_over()}>
      <Icon name={icons.eraser}/>"Start over"
    </menus.MenuItem>
  </menus.Menu>
}

action ask_to_start_over() {
  skip if running

  detail = "This erases the family, its past years and this year’s draw."
  if await dialog.confirm("Start over?", detail, accept: "Erase everything", is_destructive: true) {
    state.start_over()
  }
}
