// The dialogs for changing one person or one household. Neither changes anything until Save.
// Each needs a key that follows its fields, so that it starts afresh if another tab changes one.
import widgets/dialog
import widgets/toasts
import ../rules/draws { PersonId }
import ../rules/exchange { NewName, PersonEdit }
import ../rules/family { Household, HouseholdId, Person, tidy }
import ../rules/roster
import ../rules/wishes { parse_wishes }
import ../state
import ./problem_alert { Problem }
import ./stand_ins { NewNameQuestion }

pub view PersonEditor(id: PersonId, person: Person, old_wishes: Str, on.close) {
  var name = copy person.name
  var household: HouseholdId? = person.household
  var is_taking_part = person.is_taking_part
  var typed_wishes: Text = old_wishes
  var problem = ""
  var asking_about: PersonEdit? = none

  fn save() {
    must_ask = state.current.may_be_stand_in(id, @name, @is_taking_part) catch e {
      @problem = e.advice()
      return
    }

    wishes = parse_wishes(@typed_wishes) catch e {
      @problem = e.advice()
      return
    }

    edited = PersonEdit {
      name: @name,
      household: @household,
      is_taking_part: @is_taking_part,
      wishes,
    }

    if must_ask { @asking_about = edited } else { save_as(edited, :same_person) }
  }

  fn save_as(edited: PersonEdit, who: NewName) {
    state.change(it => it.edit_person(id, edited, who)) catch e {
      @problem = e.advice()
      return
    }

    on.close()
  }

  fn remove() {
    toasts.show("{person.name} was removed. Undo brings them back.")
    state.change(it => it.remove_person(id))
    on.close()
  }

  <dialog.Dialog aria-label="Edit a person" on.close={on.close()}>
    <form class="stack" on.submit={save()}>
      <h2>{person.name}</h2>
      <label>"Name" <input value={edit @name} on.input={@problem = ""}/></label>
      <label>
        "Lives in"
        <select value={edit @household}>
          for choice in state.households { <option value="{choice.id}">{describe(choice)}</option> }
          <option value="">"A new household"</option>
        </select>
      </label>
      <label>
        "Wishes"
        <input
          dir="auto"
          placeholder="Ideas and sizes for their giver"
          value={edit @typed_wishes}
          on.input={@problem = ""}
        />
      </label>
      <label>
        <input type="checkbox" role="switch" checked={edit @is_taking_part}/>
        "Taking part this year"
      </label>
      <Problem text={@problem}/>
      <footer>
        <button type="button" class="ghost danger" on.click={remove()}>"Remove for good"</button>
        <button type="button" class="end" on.click={on.close()}>"Cancel"</button>
        <button class="primary">"Save"</button>
      </footer>
    </form>
  </dialog.Dialog>
  if @asking_about is some(edited) {
    <NewNameQuestion
      old_name={person.name}
      new_name={tidy(edited.name)}
      has_new_wishes={state.current.changes_wishes(id, edited)}
      on.answer={save_as(edited, value)}
      on.close={@asking_about = none}
    />
  }
}

// Relatives often share a surname, so a household's name alone may not say which one it is.
fn describe(household: Household) -> Text {
  "{household.title} ({household.members.map(id => state.family.name(id)).join(", ")})"
}

pub view HouseholdEditor(household: Household, on.close) {
  var name: Text = state.family.household_names.get(household.id) else ""
  var newcomers = ""
  var problem = ""

  fn save() {
    state.change(it => {
      it.plan.family.rename_household(household.id, @name)
      for newcomer in roster.split_names(@newcomers) {
        it.plan.family.add_person(newcomer, household.id)
      }
    }) catch e {
      @problem = e.advice()
      return
    }

    on.close()
  }

  <dialog.Dialog aria-label="Edit a household" on.close={on.close()}>
    <form class="stack" on.submit={save()}>
      <h2>{household.title}</h2>
      <label>"Household name" <input value={edit @name}/></label>
      <label>
        "Add people"
        <input
          placeholder="Names, with commas between"
          value={edit @newcomers}
          on.input={@problem = ""}
        />
      </label>
      <Problem text={@problem}/>
      <footer>
        <button type="button" on.click={on.close()}>"Cancel"</button>
        <button class="primary">"Save"</button>
      </footer>
    </form>
  </dialog.Dialog>
}
