// Puts a shortage into words, and looks for ways out of it.
import ./draws { CircleId, PersonId, Shortage }
import ./family { Family }
import ./plan { Objection, Plan, YearsBack }

pub type Remedy =
  | clear_pairing(giver: PersonId, recipient: PersonId)
  | delete_circle(CircleId)
  | look_back(years: YearsBack)

// The single changes that would make a draw possible.
pub fn remedies(plan: Plan) -> List<Remedy> {
  var found = plan.by_hand.map((giver, recipient) => Remedy.clear_pairing(giver, recipient))
  found += plan.family.circle_names.keys().map(circle => Remedy.delete_circle(circle))
  found.retain(remedy => remedy.rescues(copy plan))
  for years in reverse 0..plan.years_back {
    if Remedy.look_back(years).rescues(copy plan) {
      found.push(:look_back(years))
      break
    }
  }

  found
}

fn Remedy.rescues(self, take plan: Plan) -> Bool {
  @apply(edit plan)
  plan.shortage() is none
}

pub fn Remedy.apply(self, edit plan: Plan) {
  // No way out removes a pair.
  claim identical(plan.family.apart, (old plan).family.apart)

  match self {
    :clear_pairing(giver, _) => plan.clear_pairing(giver)
    :delete_circle(circle) => plan.family.delete_circle(circle)
    :look_back(years) => plan.years_back = years
  }
}

pub fn Remedy.label(self, family: Family) -> Text {
  match self {
    :clear_pairing(giver, recipient) => "Unpair {family.name(giver)} → {family.name(recipient)}"
    :delete_circle(circle) => "Delete the circle {family.circle_name(circle)}"
    :look_back(0) => "Allow repeats"
    :look_back(years) => "Look back only {years.with_noun("year", "years")}"
  }
}

// What to say when no single change is enough. It mustn't read as a hint to remove a pair.
pub fn last_resort(family: Family) -> Text {
  loosening = if family.apart.is_empty() {
    "loosening several rules"
  } else {
    "making several changes to past years, circles or pairings by hand"
  }

  "Try bringing in someone from another household, or {loosening}."
}

pub fn stuck_circle(family: Family, group: Shortage) -> CircleId? {
  family.circle_of(group.givers[0])
}

pub fn describe_shortage(family: Family, group: Shortage) -> Text {
  var givers = list_names(family, group.givers)
  if family.has_circles() {
    givers = "In the circle {family.circle_name(stuck_circle(family, group))}, {givers}"
  }

  if group.recipients.is_empty() { return "{givers} has nobody to give to." }
  few = group.recipients.size.with_noun("person", "people")
  "{givers} need {group.givers.size} recipients, but between them they may give to only {few}: "
    + "{list_names(family, group.recipients)}."
}

// Causes that the stuck group doesn't make plain. If nobody may give to one person, for instance,
// that group can be its whole circle.
pub fn clues(plan: Plan, circle: CircleId?) -> List<Text> {
  var found = plan.by_hand.filter_map((giver, recipient) => {
    objection = try plan.objection(giver, recipient)
    "{plan.family.name(giver)} → {plan.family.name(recipient)} is set by hand, but isn’t allowed ({describe_objection(objection)})."
  })

  options = plan.options()
  unreached = plan.family.participants_in(circle)
    .filter(id => not options.any((_, allowed) => allowed.has(id)))
  if found.is_empty() and not unreached.is_empty() {
    found.push("Nobody is free to give to {list_names(plan.family, unreached)}.")
  }

  if majority_household(plan.family, circle) is some(members) {
    found.push(describe_majority(plan.family, circle, members))
  }

  found
}

// Those from one household, if they're more than half of all who take part in the circle.
fn majority_household(family: Family, circle: CircleId?) -> List<PersonId>? {
  everyone = family.participants_in(circle)
  for person in everyone {
    members = everyone.filter(other => family.live_together(person, other))
    if 2 * members.size > everyone.size { return members }
  }

  none
}

fn describe_majority(family: Family, circle: CircleId?, members: [PersonId]) -> Text {
  share = "{members.size} of the {family.participants_in(circle).size} taking part"
  place: Text = if family.has_circles() { " in {family.circle_name(circle)}" } else { "" }
  "One household ({list_names(family, members)}) is {share}{place}, which is more than half."
}

// Whether a clue, and perhaps a remedy, would show two people who are kept apart.
pub fn would_name_a_pair(plan: Plan) -> Bool {
  plan.by_hand.any((giver, recipient) => plan.objection(giver, recipient) == :kept_apart)
}

// Among two or three, a person's own slip tells them who has them.
pub fn small_circles(family: Family) -> List<CircleId?> {
  if not family.has_circles() { return [] }
  family.circles().filter(circle => family.participants_in(circle).size is 2 | 3)
}

pub fn describe_small_circle(family: Family, circle: CircleId?) -> Text {
  size = family.participants_in(circle).size
  "The circle {family.circle_name(circle)} has only {size} taking part, so they can work out who has them."
}

pub fn describe_objection(objection: Objection) -> Text {
  match objection {
    :same_person => "same person"
    :same_household => "same household"
    :kept_apart => "kept apart"
    :different_circle => "different circle"
    :repeat(year) => "repeats {year}"
  }
}

pub fn list_names(family: Family, ids: [PersonId]) -> Text {
  var names = family.in_order(ids).map(id => family.name(id))
  last = names.pop() else return "nobody"
  if names.is_empty() { last } else { "{names.join(", ")} and {last}" }
}
