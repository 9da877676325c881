// What goes on paper: a cover, and then a strip for each giver.
import ../rules/sealed { Sealed }
import ../state

// As in a bank's envelope, a pattern makes the name hard to read through the paper. CSS gradients
// would do, but they make the print job many megabytes.
const crosshatch =
  List.filled_by(101, line => "M{line * 5 - 100} 0l100 100m0 -100l-100 100").join("")

// sheets.css keeps all of this off the screen.
pub view Sheets(gifts: Sealed) {
  <div class="sheets">
    <Cover count={gifts.size()}/>
    <p class="stop">"Stop here. The drawn names are below."</p>
    <div class="even-rows">
      <Gauge/>
      <div class="real-slips">
        for giver in state.participants {
          secret = gifts.open_one(giver) else continue
          <Slip
            giver={state.family.name(giver)}
            recipient={state.family.name(secret.recipient)}
            wishes={secret.wishes}
          />
        }
      </div>
    </div>
  </div>
}

// An unseen slip with everyone's flap on it, which no real slip is shorter than. Otherwise a folded
// one's height would say whom it names. It has those who aren't in this batch too.
view Gauge() {
  <div class="slip gauge">
    for id in state.participants {
      <Flap recipient={state.family.name(id)} wishes={state.current.wishes_of(id)}/>
    }
  </div>
}

view Cover(count: Int) {
  <div class="cover">
    <img src="/icon.svg" alt="" width="80" height="80"/>
    <h2>"No peeking"</h2>
    <p>
      "This cover hides {count.with_noun("slip", "slips")} for the {state.current.plan.year} gift exchange."
    </p>
    <ol>
      <li>
        "With this cover on top, turn the whole pile over, as you’d turn the page of a book. The drawn names are now face down, along the left edge."
      </li>
      <li>"One sheet at a time, tuck the left third underneath and crease it."</li>
      <li>"Turn the sheet back over. Only the givers’ names show."</li>
      <li>"Tape each slip’s flap shut, and then cut along the dashed lines."</li>
    </ol>
    <p>"Practice on this page first. Its slip is laid out like the real ones."</p>
    <PracticeSlip/>
  </div>
}

pub view PracticeSlip() { <Slip giver="Santa" recipient="Rudolph"/> }

view Slip(giver: Str, recipient: Str, wishes: Str = "") {
  <div class="slip">
    <div class="outside">
      <small>"Gift exchange {state.current.plan.year}, only for"</small>
      <strong>{giver}</strong>
      <small>{state.current.note}</small>
    </div>
    <svg
      class="lining"
      viewBox="0 0 400 100"
      preserveAspectRatio="xMidYMid slice"
      aria-hidden="true"
    >
      <path d={crosshatch}/>
    </svg>
    <Flap recipient={recipient} wishes={wishes}/>
  </div>
}

view Flap(recipient: Str, wishes: Str) {
  <div class="flap">
    <small>"You’re giving to"</small>
    <strong>{recipient}</strong>
    if not wishes.is_empty() {
      <div class="wishes">
        <small>"Their wishes"</small>
        <div dir="auto">{wishes}</div>
      </div>
    }
  </div>
}
