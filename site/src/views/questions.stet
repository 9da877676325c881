// Asks before a step that's hard to take back.
import widgets/dialog
import widgets/toasts
import ../rules/exchange { Exchange }
import ../state

pub fn confirm(title: Str, detail: Str, accept: Str = "Yes", decline: Str? = none) -> Bool {
  claim if result { dialog.confirm returned true }

  asked_about = copy state.current
  if not await dialog.confirm(
    title,
    detail,
    accept: accept,
    decline: decline,
    is_destructive: true,
  ) {
    return false
  }

  answer_applies(asked_about)
}

// An answer covers only the exchange that it was asked about, which another tab may have changed.
pub fn answer_applies(asked_about: Exchange) -> Bool {
  if state.current == asked_about { return true }
  toasts.show("The exchange has changed in another tab, so nothing was done.", kind: :warning)
  false
}
