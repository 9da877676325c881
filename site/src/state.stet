// The exchange that the page is working on, which is saved in the browser after every change.
import locale
import storage
import time
import unicode
import extra/undo { History }
import ./rules/draws { PersonId }
import ./rules/exchange { Exchange }
import ./rules/plan { Plan, Year }

pub var calendar_year: Year = (locale.local_date(Clock.now()) else time.date(Clock.now())).year
var history = History<Exchange>.new(max_steps: 100)

// Earlier versions of the page saved here. That stands in until the first change.
live saved_earlier =
  storage.slot("exchange", Exchange(Plan { year: @calendar_year }), from_text: Exchange.read)

// In any other area, a browser that's killed can lose a draw whose slips have been printed.
// Another tab's change clears the history, so that Undo can't erase it.
live saved = storage.slot(
  "exchange",
  @saved_earlier.value,
  from_text: Exchange.read,
  area: :unsent,
  on.outside_change: @history.clear(),
)

live draft = storage.slot<Text>("typed-households", "")

pub live typed_households = @draft.value
pub live current = @saved.value

pub live is_unreadable =
  @saved.is_unreadable or (@saved.found is none and @saved_earlier.is_unreadable)

pub live family = @current.plan.family
pub live households = @family.households()
pub live participants = @family.in_order(@family.participants())
pub live alphabetical = @family.people.keys().sorted_by(id => unicode.name_key(@family.name(id)))
pub live shortage = @current.plan.shortage()
pub live stage = @current.stage()
pub live finished_draw = @current.finished_draw()
pub live can_undo = @history.can_undo()
pub live can_redo = @history.can_redo()

// Makes a change as one step for Undo. If it fails, nothing changes.
pub fn change<E>(make_change: fn(edit Exchange) fails E) fails E {
  var next = copy @current
  make_change(edit next)
  if next == @current { return }
  @history.record(@current)
  save(next)
}

fn save(exchange: Exchange) {
  @saved.set(exchange)
  if @saved_earlier.found is not none and not @saved.has_failed {
    _ = Storage.set(:local, "exchange", none)
  }
}

pub fn set_typed_households(typed: Str) { @draft.set(typed) }

pub fn start_over() {
  change(it => it = Exchange(Plan { year: @calendar_year }))
  set_typed_households("")
}

pub fn start_next_year() { change(it => it.start_next_year()) }

pub fn draw_names() {
  seed = Random.bytes(8).load_le64(0)
  change(it => it.draw(seed))
}

pub fn mend() { change(it => it.mend()) }

// This is one step for Undo. Returns how many others were disturbed.
pub fn drop_out_and_mend(dropouts: [PersonId]) -> Int {
  var next = copy @current
  disturbed = next.drop_out_and_mend(dropouts)
  change(it => it = copy next)
  disturbed
}

// Undo can't take a slip back out of someone's hand, so it stops at a change to the slips.
pub fn change_slips(givers: [PersonId], make_change: fn(edit Exchange, PersonId)) {
  change(it => {
    for giver in givers { make_change(edit it, giver) }

    // Another tab clears its Undo history only when the saved exchange changes, and a slip that
    // was out already changes nothing by being opened or printed again. If it now has a new name on
    // it, reserving that name is the change that stops the other tab from undoing the rename.
    it.plan.family.reserve_new_names()
  })

  @history.clear()
}

pub fn undo() {
  var earlier = copy @current
  if @history.undo(edit earlier) { save(@current.undone_to(earlier)) }
}

pub fn redo() {
  var later = copy @current
  if @history.redo(edit later) { save(later) }
}
