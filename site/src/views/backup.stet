// A browser may forget a site between one holiday and the next, so the exchange can go in a file.
import browser
import icons { Icon }
import json
import uploads
import widgets/dialog
import widgets/toasts
import ../rules/exchange { Exchange }
import ../state
import ./problem_alert { Problem }
import ./questions

pub view Backup(on.close) {
  var problem = ""

  action restore(file: File) {
    skip if running

    restored = Exchange.read(await Files.read_text(file) else "") else {
      @problem = "That file isn’t a backup from this page, so nothing has changed."
      return
    }

    @problem = ""
    if not await may_replace(restored) { return }
    state.change(it => it = copy restored)
    toasts.show("The backup is open.", kind: :success)
    await on.close()
  }

  <dialog.Dialog aria-label="Backups" on.close={on.close()}>
    <div class="stack">
      <h2>"Backups"</h2>
      <p>
        "The exchange is kept only in this browser. Save a copy for next year, or to move it to another device. The file has the draw in it, so keep it to yourself."
      </p>
      <Problem text={@problem}/>
      <div class="row">
        <button class="primary" on.click={download()}>
          <Icon name={icons.download}/>"Save a copy"
        </button>
        <uploads.FileButton
          accept=".json"
          multiple={false}
          on.files={for file in value { restore(file) }}
        >
          <Icon name={icons.folder_open}/>"Open a copy"
        </uploads.FileButton>
        <button class="ghost end" on.click={on.close()}>"Close"</button>
      </div>
    </div>
  </dialog.Dialog>
}

fn download() {
  Files.download(File([json.encode(state.current)], "gift-exchange-{state.current.plan.year}.json"))
}

fn may_replace(restored: Exchange) -> Bool {
  if state.households.is_empty() { return true }
  people = restored.plan.family.people.size.with_noun("person", "people")
  var detail = "The copy is for {restored.plan.year}, and has {people}."
  if state.stage != :planning {
    detail += " It replaces the draw too. If any slip has gone out since it was saved, print everyone’s again."
  }

  await questions.confirm("Replace what’s here?", detail, accept: "Replace it")
}
