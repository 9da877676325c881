// The whole draw as a table, once it has been revealed.
import fields
import extra/data_table
import ../rules/draws { Gifts, PersonId }
import ../state

data GiftRow { id: PersonId, giver: Text, recipient: Text, how: Text }
GiftRow is fields.Fields

pub view RevealedDraw(gifts: Gifts) {
  live rows = state.participants.filter_map(id => GiftRow {
    id,
    giver: state.family.name(id),
    recipient: state.family.name(try gifts.get(id)),
    how: if state.current.plan.by_hand.has(id) { "By hand" } else { "Drawn" },
  })

  live columns = [
    data_table.column("giver", "Giver"),
    data_table.column("recipient", "Gives to"),
    data_table.column("how", "Chosen"),
  ]
  live table = data_table.table(@rows, row => "{row.id}", @columns, is_paged: false)

  <data_table.Table table={@table} label="The whole draw" cards={false} class="ledger"/>
}
