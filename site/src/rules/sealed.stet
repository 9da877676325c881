// Drawn names, in a form that a view can hold, divide and compare without reading them. The claims
// in app.stet say which code may open one.
import ./draws { Gifts, PersonId }

pub type Sealed { gifts: Gifts }

pub spec fn Sealed.holds(self, gifts: Gifts) -> Bool { identical(@gifts, gifts) }

pub fn Sealed.new(take gifts: Gifts) -> Sealed {
  claim result.holds(old gifts)

  Sealed { gifts }
}

pub fn Sealed.size(self) -> Int { @gifts.size }

pub fn Sealed.givers(self) -> List<PersonId> { @gifts.keys().sorted() }

pub fn Sealed.slips_for(self, givers: [PersonId]) -> Sealed {
  claim every giver: PersonId {
    result.gifts.get(giver) == if givers.has(giver) { @gifts.get(giver) } else { none }
  }

  Sealed { gifts: @gifts.filter((giver, _) => givers.has(giver)) }
}

pub fn Sealed.open_one(self, giver: PersonId) -> PersonId? {
  claim result == @gifts.get(giver)

  @gifts.get(giver)
}

pub fn Sealed.open_all(self) -> Gifts {
  claim @holds(result)

  @gifts
}
