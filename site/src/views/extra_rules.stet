// The step for the rules that most families can skip.
import ./circles { Circles }
import ./keep_apart { KeepApart }

pub view ExtraRules() {
  <section class="stack" style.--gap="1.75rem">
    <hgroup>
      <h2>"Any other rules?"</h2>
      <p>"If households and past years are enough, skip this step."</p>
    </hgroup>
    <KeepApart/>
    <Circles/>
  </section>
}
