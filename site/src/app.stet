import icons { Icon }
import widgets/dialog
import widgets/tabs
import widgets/toasts
import ./rules/exchange { Exchange }
import ./rules/family { Family }
import ./rules/sealed { Sealed }
import ./secrets
import ./state
import ./views/by_hand { ByHand }
import ./views/draw { Draw }
import ./views/envelopes
import ./views/extra_rules { ExtraRules }
import ./views/masthead { Masthead }
import ./views/overview { Overview }
import ./views/past_years { PastYears }
import ./views/people { People }
import ./views/printing
import ./views/questions
import ./views/sheets
import ./views/verdict { Verdict }
import ./views/welcome { SampleWreath, Welcome }
import ./views/years { NewYearReminder }

// The whole draw is never shown unless someone has just said yes to that.
claim before secrets.reveal_all() { questions.confirm returned true }
claim before state.start_next_year() { questions.confirm returned true }
claim never uses Sealed.open_all except [secrets.reveal_all]
claim never uses Exchange.start_next_year except [state.start_next_year]

// Otherwise a drawn name is read only for Open my slip, and for the sheets that go to the printer.
claim never uses Sealed.open_one except [secrets.open_slip, sheets.Sheets]
claim never uses secrets.open_slip except [envelopes.Opening]
claim never uses sheets.Sheets except [printing.PrintDialog]

// No view can seal a guess of its own, to compare with the draw.
claim never uses Sealed.new except [Exchange.finished_draw]

// Only a new draw is left to chance. If anything else could be undone and tried again for another
// outcome, what the two had in common would give the draw away.
claim never uses Random except [state.draw_names]

// Only the exchange knows whether slips are out, so no view can take a name away behind its back.
claim never uses Family.update_person except [Exchange.update_person]
claim never uses Family.remove_person except [Exchange.remove_person]
claim never uses Family.release_names except [Exchange.draw, Exchange.start_next_year]

// Start over erases the family's past years too, so it also needs a yes.
claim before state.start_over() { questions.confirm returned true }

// Every yes is checked to be about the exchange as it now stands.
claim never uses dialog.confirm except [questions.confirm]

table Step   | title: Str {
  people     | "People"
  past_years | "Past years"
  rules      | "Rules"
  by_hand    | "By hand"
  draw       | "Draw"
}

var step: Step = if state.stage == :planning { :people } else { :draw }

task go_back_when_nobody_is_left {
  run while state.households.is_empty()

  @step = :people
}

view Page() {
  <div class="page">
    <Masthead/>
    <main>
      <Steps/>
      <aside aria-label="How the draw stands">
        if state.households.is_empty() {
          <SampleWreath/>
        } else {
          <Verdict is_passed_round={@step == :draw}/>
          <Overview
            choosing_for={if @step == :by_hand { by_hand.choosing_for } else { none }}
            is_passed_round={@step == :draw}
          />
        }
      </aside>
    </main>
    <dialog.ConfirmDialog/>
    <toasts.ToastList/>
  </div>
}

view Steps() {
  fn go_to(chosen: Step) {
    @step = chosen
    secrets.hide_all()
    Window.scroll("html", 0, 0)
  }

  <div class="steps">
    if state.households.is_empty() { <Welcome/> }
    <NewYearReminder/>
    <tabs.Tabs
      id="steps"
      aria-label="Steps"
      items={Step.all}
      selected={@step}
      on.select={go_to(value)}
    >
      view label(each) {
        <span class="step-number" aria-hidden="true">"{Int(each) + 1}"</span>{each.title}
      }
    </tabs.Tabs>
    <tabs.Panel id="steps">
      match @step {
        :people => <People/>
        :past_years => <PastYears/>
        :rules => <ExtraRules/>
        :by_hand => <ByHand/>
        :draw => <Draw/>
      }
    </tabs.Panel>
    if Step.all.get(Int(@step) + 1) is some(next) and not state.households.is_empty() {
      <button class="primary next" on.click={go_to(next)}>
        "Next: {next.title}"<Icon name={icons.arrow_right}/>
      </button>
    }
  </div>
}
