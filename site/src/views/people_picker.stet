// A field for choosing several relatives.
import widgets/combobox
import ../rules/draws { PersonId }
import ../state

pub view PeoplePicker(
  offered: [PersonId],
  chosen: [PersonId],
  on.choose: List<PersonId>,
  ...combobox.MultiSelect,
) {
  var search = ""
  live matches = state.family.find(offered, @search)

  <combobox.MultiSelect
    placeholder="Type a name"
    chosen={chosen.map(as_option)}
    options={@matches.map(as_option)}
    on.search={@search = value}
    on.change={on.choose(value.filter_map(option => option.value.to_int()))}
    ...
  />
}

fn as_option(id: PersonId) -> combobox.Option {
  combobox.Option { value: "{id}", label: state.family.name(id) }
}
