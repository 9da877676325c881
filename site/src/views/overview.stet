// Chooses what the wreath shows of the present exchange.
import ../rules/draws { PersonId }
import ../secrets
import ../state
import ./wreath { Ribbon, RibbonKind, Wreath }

// `choosing_for` is the giver whose recipient is being picked by hand.
pub view Overview(choosing_for: PersonId?, is_passed_round: Bool) {
  live stuck: List<PersonId> = state.shortage?.givers else []
  live marked: List<PersonId> = if @stuck.is_empty() and choosing_for is some(giver) {
    [giver]
  } else {
    @stuck
  }

  live is_sealed = state.stage == :finished and secrets.revealed is none

  // Even a pairing by hand is a surprise to whoever comes to open their slip.
  live ribbons = if is_passed_round and @is_sealed {
    List<Ribbon>()
  } else {
    open_ribbons(@marked, if @stuck.is_empty() { :possible } else { :scarce }) + known_ribbons()
  }

  <Wreath family={state.family} ribbons={@ribbons} marked={@marked} is_sealed={@is_sealed}/>
}

// Every gift that these givers could still draw. That follows from the plan alone, so it gives
// nothing away.
fn open_ribbons(givers: [PersonId], kind: RibbonKind) -> List<Ribbon> {
  options = state.current.plan.options()
  givers.flat_map(giver => options[giver].map(recipient => Ribbon { giver, recipient, kind }))
}

// The pairings by hand, and the rest only once they've been revealed.
fn known_ribbons() -> List<Ribbon> {
  by_hand = state.current.plan.by_hand
  (secrets.revealed else by_hand).map((giver, recipient) => Ribbon {
    giver,
    recipient,
    kind: if by_hand.has(giver) { :by_hand } else { :drawn },
  })
}
