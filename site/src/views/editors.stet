// The dialogs for changing one person or one household. Neither changes anything until Save.
// Each needs a key that follows its fields, so that it starts afresh if another tab changes one.
import unicode
import widgets/dialog
import widgets/toasts
import ../rules/draws { PersonId }
import ../rules/family { Household, HouseholdId, Person, tidy }
import ../rules/roster
import ../rules/wishes { Wishes, parse_wishes }
import ../state
import ./problem_alert { Problem }
import ./stand_ins { NewName, NewNameQuestion }

pub view PersonEditor(id: PersonId, person: Person, old_wishes: Str, on.close) {
  var name = copy person.name
  var household: HouseholdId? = person.household
  var is_taking_part = person.is_taking_part
  var typed_wishes: Text = old_wishes
  var problem = ""
  var is_asking = false

  fn save() {
    is_new_name = state.family.is_new_name(id, @name) catch e {
      @problem = e.advice()
      return
    }

    if checked_wishes() is none { return }
    @is_asking = is_new_name and @is_taking_part and state.current.has_slips_out()
    if not @is_asking { save_as(:same_person) }
  }

  fn checked_wishes() -> Wishes? {
    parse_wishes(@typed_wishes) catch e {
      @problem = e.advice()
      return none
    }
  }

  fn save_as(who: NewName) {
    wishes = checked_wishes() else return
    state.change(it => {
      home = @household else it.plan.family.add_household("")
      match who {
        :same_person => {
          updated = Person { name: @name, household: home, is_taking_part: @is_taking_part }
          it.update_person(id, updated)
          it.set_wishes(id, wishes)
        }
        :someone_else => {
          stand_in = it.bring_in_stand_in(id, @name, home)

          // If the field was left alone, it holds the old person's.
          if wishes != old_wishes { it.set_wishes(stand_in, wishes) }
        }
      }
    }) catch e {
      @problem = e.advice()
      return
    }

    on.close()
  }

  fn remove() {
    toasts.show("{person.name} was removed. Undo brings them back.")
    state.change(it => it.remove_person(id))
    on.close()
  }

  <dialog.Dialog aria-label="Edit a person" on.close={on.close()}>
    <form class="stack" on.submit={save()}>
      <h2>{person.name}</h2>
      <label>"Name" <input value={edit @name} on.input={@problem = ""}/></label>
      <label>
        "Lives in"
        <select value={edit @household}>
          for choice in state.households { <option value="{choice.id}">{describe(choice)}</option> }
          <option value="">"A new household"</option>
        </select>
      </label>
      <label>
        "Wishes"
        <input
          dir="auto"
          placeholder="Ideas and sizes for their giver"
          value={edit @typed_wishes}
          on.input={@problem = ""}
        />
      </label>
      <label>
        <input type="checkbox" role="switch" checked={edit @is_taking_part}/>
        "Taking part this year"
      </label>
      <Problem text={@problem}/>
      <footer>
        <button type="button" class="ghost danger" on.click={remove()}>"Remove for good"</button>
        <button type="button" class="end" on.click={on.close()}>"Cancel"</button>
        <button class="primary">"Save"</button>
      </footer>
    </form>
  </dialog.Dialog>
  if @is_asking {
    <NewNameQuestion
      old_name={person.name}
      new_name={tidy(@name)}
      has_new_wishes={unicode.trim(@typed_wishes) != old_wishes}
      on.answer={save_as(value)}
      on.close={@is_asking = false}
    />
  }
}

// Relatives often share a surname, so a household's name alone may not say which one it is.
fn describe(household: Household) -> Text {
  "{household.title} ({household.members.map(id => state.family.name(id)).join(", ")})"
}

pub view HouseholdEditor(household: Household, on.close) {
  var name: Text = state.family.household_names.get(household.id) else ""
  var newcomers = ""
  var problem = ""

  fn save() {
    state.change(it => {
      it.plan.family.rename_household(household.id, @name)
      for newcomer in roster.split_names(@newcomers) {
        it.plan.family.add_person(newcomer, household.id)
      }
    }) catch e {
      @problem = e.advice()
      return
    }

    on.close()
  }

  <dialog.Dialog aria-label="Edit a household" on.close={on.close()}>
    <form class="stack" on.submit={save()}>
      <h2>{household.title}</h2>
      <label>"Household name" <input value={edit @name}/></label>
      <label>
        "Add people"
        <input
          placeholder="Names, with commas between"
          value={edit @newcomers}
          on.input={@problem = ""}
        />
      </label>
      <Problem text={@problem}/>
      <footer>
        <button type="button" on.click={on.close()}>"Cancel"</button>
        <button class="primary">"Save"</button>
      </footer>
    </form>
  </dialog.Dialog>
}
