// What Undo goes back to.
part of exchange

// The exchange is as it was, slips included, but the same change of wishes would list the same
// people. past_lists.stet says why that record is kept, and `earlier_lists` isn't.
pub fn Exchange.undone_to(self, earlier: Exchange) -> Exchange {
  claim identical(result, Exchange { ..earlier, listed_for_gift: result.listed_for_gift })

  var restored = copy earlier
  for gift, givers in @listed_for_gift { restored.remember_list_for_gift(gift, givers) }
  restored
}
