// What goes on paper: a cover, and then a strip for each giver.
import unicode
import ../rules/sealed { Sealed }
import ../state

// As in a bank's envelope, a pattern makes the name hard to read through the paper. CSS gradients
// would do, but they make the print job many megabytes.
const crosshatch =
  List.filled_by(101, line => "M{line * 5 - 100} 0l100 100m0 -100l-100 100").join("")

// Even the widest letters fit this many to a line of the flap.
const characters_per_line = 15

// sheets.css keeps all of this off the screen.
pub view Sheets(gifts: Sealed) {
  // Every slip has room for the longest wishes, or a folded one's height would say whose it has.
  live longest =
    state.participants.map(id => unicode.grapheme_count(state.current.wishes_of(id))).max() else 0

  <div class="sheets">
    <Cover count={gifts.size()}/>
    <div class="real-slips" style.--wish-lines={@longest.ceil_div(characters_per_line)}>
      <p class="stop">"Stop here. The drawn names are below."</p>
      for giver in state.participants {
        secret = gifts.open_one(giver) else continue
        <Slip
          giver={state.family.name(giver)}
          recipient={state.family.name(secret.recipient)}
          wishes={secret.wishes}
        />
      }
    </div>
  </div>
}

view Cover(count: Int) {
  <div class="cover">
    <img src="/icon.svg" alt="" width="80" height="80"/>
    <h2>"No peeking"</h2>
    <p>
      "This cover hides {count.with_noun("slip", "slips")} for the {state.current.plan.year} gift exchange."
    </p>
    <ol>
      <li>
        "With this cover on top, turn the whole pile over, as you’d turn the page of a book. The drawn names are now face down, along the left edge."
      </li>
      <li>"One sheet at a time, tuck the left third underneath and crease it."</li>
      <li>"Turn the sheet back over. Only the givers’ names show."</li>
      <li>"Tape each slip’s flap shut, and then cut along the dashed lines."</li>
    </ol>
    <p>"Practice on this page first. Its slip is laid out like the real ones."</p>
    <PracticeSlip/>
  </div>
}

pub view PracticeSlip() { <Slip giver="Santa" recipient="Rudolph"/> }

view Slip(giver: Str, recipient: Str, wishes: Str = "") {
  <div class="slip">
    <div class="outside">
      <small>"Gift exchange {state.current.plan.year}, only for"</small>
      <strong>{giver}</strong>
      <small>{state.current.note}</small>
    </div>
    <svg
      class="lining"
      viewBox="0 0 400 100"
      preserveAspectRatio="xMidYMid slice"
      aria-hidden="true"
    >
      <path d={crosshatch}/>
    </svg>
    <div class="flap">
      <small>"You’re giving to"</small>
      <strong>{recipient}</strong>
      if not wishes.is_empty() {
        <div class="wishes">
          <small>"Their wishes"</small>
          <div dir="auto">{wishes}</div>
        </div>
      }
    </div>
  </div>
}
