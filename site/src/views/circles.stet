// The circles that draw among themselves, and the dialog for making or changing one.
import icons { Icon }
import widgets/dialog
import ../rules/draws { CircleId, PersonId }
import ../state
import ./people_picker { PeoplePicker }
import ./problem_alert { Problem }

pub view Circles() {
  var is_adding = false

  <section class="stack" tabindex="-1">
    <hgroup>
      <h3>"Circles"</h3>
      <p>"Gifts stay inside a circle, so that the children, say, draw among themselves."</p>
    </hgroup>
    if state.family.has_circles() {
      <div class="circles">
        for circle, _ in state.family.circle_names { <CircleCard circle={circle}/> }
        <CircleCard circle={none}/>
      </div>
    }
    <div class="row">
      <button on.click={@is_adding = true}><Icon name={icons.circle_plus}/>"New circle"</button>
    </div>
    if @is_adding { <CircleEditor on.close={@is_adding = false}/> }
  </section>
}

view CircleCard(circle: CircleId?) {
  var is_editing = false
  live name = state.family.circle_name(circle)
  live members = state.family.members_of(circle)

  <article class="circle">
    <header>
      <h4>{@name}</h4>
      if circle is not none {
        <button class="ghost icon small" aria-label="Edit {@name}" on.click={@is_editing = true}>
          <Icon name={icons.pencil}/>
        </button>
      }
    </header>
    <p>
      if @members.is_empty() { "Nobody" } else { {@members.map(describe).join(", ")} }
    </p>
    if @is_editing {
      // The key starts it afresh if another tab changes what it shows.
      <CircleEditor
        key="{@name} {@members.map(id => "{id}").join(" ")}"
        circle={circle}
        old_name={@name}
        old_members={@members}
        on.close={@is_editing = false}
      />
    }
  </article>
}

fn describe(member: PersonId) -> Text {
  name = state.family.name(member)
  if state.family.takes_part(member) { name } else { "{name} (sitting out)" }
}

// With no `circle`, this makes a new one. Nothing changes until Save.
view CircleEditor(
  circle: CircleId? = none,
  old_name: Str = "",
  old_members: [PersonId] = [],
  on.close,
) {
  var name: Text = old_name
  var picked: List<PersonId> = old_members
  var problem = ""

  // Another tab may have removed someone who was picked.
  live members = @picked.filter(id => state.family.people.has(id))

  fn save() {
    state.change(it => match circle {
      some(id) => it.plan.family.update_circle(id, @name, @members)
      none => it.plan.family.add_circle(@name, @members)
    }) catch e {
      @problem = e.advice()
      return
    }

    on.close()
  }

  <dialog.Dialog aria-label="Edit a circle" on.close={on.close()}>
    <form class="stack" on.submit={save()}>
      <h2>
        if circle is none { "A new circle" } else { {old_name} }
      </h2>
      <label>
        "Circle name"
        <input placeholder="Such as Children" value={edit @name} on.input={@problem = ""}/>
      </label>
      <div class="picker">
        <label for="circle-members">"Members"</label>
        <PeoplePicker
          id="circle-members"
          offered={state.alphabetical}
          chosen={@members}
          on.choose={@picked = value}
        />
        <small class="muted">
          "Those you add leave their old circle. Those you take out join Everyone else."
        </small>
      </div>
      <Problem text={@problem}/>
      <footer>
        if circle is some(id) {
          <button
            type="button"
            class="ghost danger"
            on.click={state.change(it => it.plan.family.delete_circle(id))}
          >
            "Delete circle"
          </button>
        }
        <button type="button" class="end" on.click={on.close()}>"Cancel"</button>
        <button class="primary">"Save"</button>
      </footer>
    </form>
  </dialog.Dialog>
}
