import icons { Icon }
import ../state
import ./more_menu { MoreMenu }

pub view Masthead() {
  <header>
    <img src="/icon.svg" alt="" width="36" height="36"/>
    <h1>"Family Gift Exchange " <span>"{state.current.plan.year}"</span></h1>
    <button class="ghost" aria-label="Undo" disabled={not state.can_undo} on.click={state.undo()}>
      <Icon name={icons.undo_2}/><span class="wide-only">"Undo"</span>
    </button>
    <button class="ghost" aria-label="Redo" disabled={not state.can_redo} on.click={state.redo()}>
      <Icon name={icons.redo_2}/><span class="wide-only">"Redo"</span>
    </button>
    <MoreMenu/>
  </header>
}
