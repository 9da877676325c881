// Drawn names, in a form that a view can hold, divide and compare without reading them. The claims
// in app.stet say which code may open one.
import ./draws { Gifts, PersonId }
import ./wishes { WishBook }

// With the wishes in it, a slip that's open or at the printer no longer equals one with newer ones.
// Even a single slip keeps everyone's, or comparing it would show whose are on it.
pub type Sealed { gifts: Gifts, wishes: WishBook }

// What's inside one slip.
pub data Secret { recipient: PersonId, wishes: Text }

pub spec fn Sealed.holds(self, gifts: Gifts, wishes: WishBook) -> Bool {
  identical(@gifts, gifts) and identical(@wishes, wishes)
}

pub fn Sealed.new(take gifts: Gifts, take wishes: WishBook) -> Sealed {
  claim result.holds(old gifts, old wishes)

  Sealed { gifts, wishes }
}

pub fn Sealed.size(self) -> Int { @gifts.size }

pub fn Sealed.givers(self) -> List<PersonId> { @gifts.keys().sorted() }

pub fn Sealed.slips_for(self, givers: [PersonId]) -> Sealed {
  claim every giver: PersonId {
    result.gifts.get(giver) == if givers.has(giver) { @gifts.get(giver) } else { none }
  }

  Sealed { ..self, gifts: @gifts.filter((giver, _) => givers.has(giver)) }
}

pub fn Sealed.open_one(self, giver: PersonId) -> Secret? {
  claim result?.recipient == @gifts.get(giver)

  recipient = try @gifts.get(giver)
  Secret { recipient, wishes: @wishes.get(recipient) else "" }
}

pub fn Sealed.open_all(self) -> Gifts {
  claim @holds(result, @wishes)

  @gifts
}
