// Pairs of relatives who mustn't give to each other, such as a divorced couple. A "pair" is
// always two who are kept apart. A gift that's set by hand is a "pairing", and is in plan.stet.
part of family

// The lower id comes first, so there's just one way to write a pair.
pub type Pair = (PersonId, PersonId)

fn pair_of(a: PersonId, b: PersonId) -> Pair { (min(a, b), max(a, b)) }

pub fn Family.are_apart(self, a: PersonId, b: PersonId) -> Bool {
  claim result == (@apart.has((a, b)) or @apart.has((b, a)))

  not @apart.is_empty() and @apart.has(pair_of(a, b))
}

// Each of the others makes a pair with this person, and not with the rest.
pub fn Family.keep_apart(edit self, person: PersonId, others: [PersonId]) {
  require @people.has(person) and others.all(other => other != person and @people.has(other))
  claim identical(self, Family { ..old self, apart: @apart })
  claim every a: PersonId {
    every b: PersonId {
      @are_apart(a, b)
        == (old @are_apart(a, b)
          or (a == person and others.has(b))
          or (b == person and others.has(a)))
    }
  }

  for other in others { @apart.add(pair_of(person, other)) }
}

pub fn Family.remove_pair(edit self, removed: Pair) {
  claim identical(self, Family { ..old self, apart: @apart })
  claim every pair: Pair {
    @apart.has(pair) == ((old @apart).has(pair) and pair != removed)
  }

  @apart.retain(pair => pair != removed)
}
