// Asks whether a new name is a respelling or a stand-in.
import widgets/dialog
import ../rules/exchange { NewName }
import ../state
import ./questions

pub view NewNameQuestion(
  old_name: Str,
  new_name: Str,
  has_new_wishes: Bool,
  on.answer: NewName,
  on.close,
) {
  var asked_about = copy state.current

  fn answer(who: NewName) {
    if questions.answer_applies(@asked_about) { on.answer(who) }
    on.close()
  }

  <dialog.AlertDialog aria-labelledby="new-name-question" on.close={on.close()}>
    <div class="stack">
      <h2 id="new-name-question">"Is {new_name} the same person as {old_name}?"</h2>
      <p>
        "If so, they’re renamed, which calls for no new slips."
        if has_new_wishes { " The change of wishes may call for some." }
      </p>
      <p>
        "If it’s someone else, {old_name} sits out and {new_name} joins. The draw will need mending, and some new slips."
      </p>
      <div class="row">
        <button on.click={answer(:same_person)}>"Same person"</button>
        <button on.click={answer(:someone_else)}>"Someone else"</button>
        <button class="ghost end" autofocus on.click={on.close()}>"Cancel"</button>
      </div>
    </div>
  </dialog.AlertDialog>
}
