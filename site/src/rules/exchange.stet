// One year's exchange: its plan, its secret draw, and the slips that have gone out. This file has
// the form in which it's saved, and each part in exchange/ has one of the things that it does.
import json { Json }
import random
import xxh
import ./chance
import ./closest { changes, is_closest }
import ./draws {
  CircleId, Gifts, Membership, Options, PersonId, allows, check_complete, is_closed, is_complete,
  shortage_rules_out,
}
import ./family {
  HouseholdId, Person, changes_only, differs_only_in_reserved_names, keeps_pairs_and_circles,
  names_keep_their_meaning,
}
import ./plan { Plan, Year, has_dropped_out, has_stand_in }
import ./promises {
  are_options_of, can_finish, is_finished_draw, may_draw, may_give, options_say_it_all,
}
import ./sealed { Sealed }
import ./search { Outcome, is_right }
import ./wishes { WishBook, Wishes }

part exchange/stage
part exchange/drawing
part exchange/slips
part exchange/people
part exchange/wishes
part exchange/mend
part exchange/decoys
part exchange/mend_decoys
part exchange/wish_decoys
part exchange/past_lists
part exchange/undo
part exchange/next_year
part exchange/first_version
part proofs/other_circles
part proofs/wish_decoys

// The slip that someone was last given. It's `perhaps_naming` if it went to the printer, and nobody
// has said whether it came out. One that's `recalled` has to be replaced because wishes have
// changed, but a mend still goes by the name on it.
type HeldSlip = naming(PersonId) | perhaps_naming(PersonId) | recalled(PersonId) | withdrawn

// A giver, and then their recipient.
type Gift = (PersonId, PersonId)

pub type Exchange {
  pub plan: Plan,
  pub note: Text = "",
  gifts: Gifts = Map(),
  slips: Map<PersonId, HeldSlip> = Map(),
  // What the plan allowed at the last draw or mend, which is no secret. It's empty if that isn't on
  // record, so only `gifts` says whether the names have been drawn.
  drawn_from: Options = Map(),
  // Those whom each mend of this draw, or change of wishes, has asked to take a new slip. That
  // includes any who may have been asked before an Undo, or would have been if they'd had a slip.
  earlier_lists: List<List<PersonId>> = [],
  // For each gift whose wishes have changed, those who were listed for new slips, from the first
  // time on. past_lists.stet says why there are two such records.
  listed_for_gift: Map<Gift, List<PersonId>> = Map(),
  // These are kept out of the plan, so they have no say in the draw.
  wishes: WishBook = Map(),
}
  // allow(slow-guard): a family is small, and `stage` makes the same test after every change.
  claim @drawn_from.is_empty() or is_complete(@drawn_from, @gifts)

pub Exchange is Json {
  is_saved = true
  removed = ["once_paired"]
  listed_for_gift as "picked_for"
}

pub fn Exchange.new(take plan: Plan) -> Exchange { Exchange { plan } }

// Reads a saved exchange or a backup, from any version of the page.
pub fn Exchange.read(text: Str) -> Exchange? {
  var exchange = try json.try_decode<Exchange>(text)
  exchange.recover_drawn_from()
  exchange
}
