// The step in which the organizer lists the family.
import icons { Icon }
import ../rules/draws { PersonId }
import ../rules/family { Household, Person }
import ../rules/roster
import ../state
import ./colors { color_in }
import ./editors { HouseholdEditor, PersonEditor }
import ./problem_alert { Problem }

pub view People() {
  live sitting_out = state.family.people.size - state.participants.size

  <section class="stack">
    <hgroup>
      <h2>"Who’s taking part?"</h2>
      <p id="head-count">
        if state.households.is_empty() {
          "List each household. Nobody will draw a person that they live with."
        } else {
          {state.family.people.size.with_noun("person", "people")}
          " in {state.households.size.with_noun("household", "households")}"
          if @sitting_out > 0 { ", with {@sitting_out} sitting out" }
          ". Choose a name to change it."
        }
      </p>
    </hgroup>
    if not state.households.is_empty() {
      <div class="households" tabindex="-1">
        for household in state.households { <HouseholdCard household={household}/> }
      </div>
    }
    <NewHouseholds/>
  </section>
}

view HouseholdCard(household: Household) {
  var is_editing = false

  <article class="household color-{color_in(state.family, household.members[0])}">
    <header>
      <h3>{household.title}</h3>
      <button
        class="ghost icon small"
        aria-label="Edit {household.title}"
        on.click={@is_editing = true}
      >
        <Icon name={icons.pencil}/>
      </button>
    </header>
    <ul>
      for id in household.members {
        person = state.family.people.get(id) else continue
        <Member id={id} person={person}/>
      }
    </ul>
    if @is_editing {
      <HouseholdEditor key={household.title} household={household} on.close={@is_editing = false}/>
    }
  </article>
}

view Member(id: PersonId, person: Person) {
  var is_editing = false

  <li>
    <button
      class="plain person"
      class.away={not person.is_taking_part}
      on.click={@is_editing = true}
    >
      {person.name}
      if not person.is_taking_part { " (sitting out)" }
    </button>
    if @is_editing {
      wishes = state.current.wishes_of(id)
      <PersonEditor
        key="{person.name} {person.is_taking_part} {wishes}"
        id={id}
        person={person}
        old_wishes={wishes}
        on.close={@is_editing = false}
      />
    }
  </li>
}

view NewHouseholds() {
  var problem = ""

  fn add() {
    state.change(it => roster.add_households(edit it.plan.family, state.typed_households)) catch e {
      @problem = e.advice()
      return
    }

    state.set_typed_households("")
  }

  <form class="stack" on.submit={add()}>
    <label>
      "New households"
      <textarea
        rows="3"
        placeholder={"The Okafors: Ada, Ben, Chidi\nGrandma Rose, Grandpa Joe"}
        value={state.typed_households}
        on.input={
          state.set_typed_households(value)
          @problem = ""
        }
      ></textarea>
    </label>
    <Problem text={@problem}/>
    <div class="row">
      <button><Icon name={icons.house_plus}/>"Add households"</button>
      <small class="muted">"One household to a line, with commas between the names."</small>
    </div>
  </form>
}
