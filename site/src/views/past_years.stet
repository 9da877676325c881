// The step in which the organizer records who gave to whom in recent years.
import fields
import extra/data_table
import widgets/menus
import ../rules/draws { PersonId }
import ../rules/plan { max_years_back }
import ../state

data GiverRow { id: PersonId, name: Text }
GiverRow is fields.Fields

pub view PastYears() {
  live years_back = state.current.plan.years_back

  <section class="stack">
    <hgroup>
      <h2>"Who had whom before?"</h2>
      <p>"Nobody will give to the same person again. Fill in as much as you remember."</p>
    </hgroup>
    <div class="row">
      <span id="look-back">"Years to look back"</span>
      <div class="segmented" role="group" aria-labelledby="look-back">
        for years in 0..=max_years_back {
          <button
            aria-pressed={years == @years_back}
            on.click={state.change(it => it.plan.years_back = years)}
          >
            if years == 0 { "None" } else { "{years}" }
          </button>
        }
      </div>
    </div>
    if @years_back == 0 { <p class="empty">"Repeats are allowed."</p> } else { <PastTable/> }
  </section>
}

view PastTable() {
  live everyone = state.family.in_order(state.family.people.keys())
  live rows = @everyone.map(id => GiverRow { id, name: state.family.name(id) })
  live columns = [data_table.column("name", "Giver")] + state.current.plan.recent_years().map(
    year => data_table.column(
      "{year}",
      "In {year} gave to",
      sortable: false,
      width: 170,
      has_data: false,
    )
  )
  live table = data_table.table(@rows, row => "{row.id}", @columns, is_paged: false)

  <data_table.Table
    table={@table}
    label="Past gifts"
    empty="Add some people first."
    class="ledger pin-first"
  >
    view cell(row, field) {
      if field.to_int() is some(year) { <PastGift giver={row} year={year}/> } else { {row.name} }
    }
  </data_table.Table>
}

view PastGift(giver: GiverRow, year: Int) {
  live recipient = state.current.plan.past_recipient(year, giver.id)

  fn record(chosen: PersonId?) {
    state.change(it => it.plan.set_past_gift(year, giver.id, chosen))
  }

  <menus.Select class="past-gift small" aria-label="{giver.name} in {year}">
    view label() {
      if @recipient is some(id) {
        <span>{state.family.name(id)}</span>
      } else {
        <span class="muted">"Not known"</span>
      }
    }
    <menus.Option selected={@recipient is none} on.click={record(none)}>"Not known"</menus.Option>
    for id in state.alphabetical {
      if id == giver.id { continue }
      <menus.Option selected={@recipient == id} on.click={record(id)}>
        {state.family.name(id)}
      </menus.Option>
    }
  </menus.Select>
}
