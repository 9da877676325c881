// When someone's wishes change, the slip that has them on it is recalled. So are two decoys' slips,
// which hide who has drawn that person. decoys.stet explains the words.
part of exchange

// Those who had a slip, and might have drawn this person for all that the organizer knows.
spec fn wish_suspects(before: Exchange, person: PersonId) -> [PersonId] {
  before.gifts.keys().filter(giver => before.slips.has(giver) and is_suspect(before, giver, person))
}

spec fn is_suspect(before: Exchange, giver: PersonId, person: PersonId) -> Bool {
  if before.drawn_from.is_empty() {
    giver != person
  } else {
    allows(before.drawn_from, giver, person)
  }
}

spec fn unlisted_wish_suspects(before: Exchange, person: PersonId) -> [PersonId] {
  wish_suspects(before, person).filter(giver => before.holds_right_slip(giver))
}

spec fn is_newly_listed(before: Exchange, after: Exchange, giver: PersonId) -> Bool {
  before.holds_right_slip(giver) and after.slip_state(giver) == :outdated
}

// Three of the suspects need a new slip. If any is new to the list, three of those whose slips were
// good are. Nobody else is added.
spec fn hides_giver(before: Exchange, after: Exchange, person: PersonId) -> Bool {
  suspects = wish_suspects(before, person)
  adds_nobody = every giver in suspects { not is_newly_listed(before, after, giver) }
  hides_among(after, suspects)
    and (adds_nobody or hides_among(after, unlisted_wish_suspects(before, person)))
    and every giver, recipient in before.gifts {
      if is_newly_listed(before, after, giver) { recipient == person or suspects.has(giver) }
    }
}

fn Exchange.recall_slips(edit self, person: PersonId) {
  if not @has_slips_out() { return }
  var rng = random.stream(repeatable_seed(@gifts, @drawn_from), person)
  preferred = @giver_and_decoys(person, edit rng)
  chosen = @choose_recalls(person, preferred, edit rng)

  // If no slip is good, the list can't change, and so shows her nothing.
  is_shown = @gifts.keys().any(giver => @has_good_slip(giver))
  @mark_recalled(person, chosen)
  if is_shown and @gift_to(person) is some(gift) {
    @remember_list_for_gift(gift, preferred + chosen.keys())
  }

  if not chosen.is_empty() and not @earlier_lists.has(preferred) { @earlier_lists.push(preferred) }
}

// The slip is recalled with its name, or is left as it was if that isn't this person's.
spec fn recalls_or_keeps(
  before: Exchange,
  after: Exchange,
  person: PersonId,
  giver: PersonId,
) -> Bool {
  slip = after.slips.get(giver)
  match before.slips.get(giver) {
    some(:naming(name) | :perhaps_naming(name)) =>
      slip == :recalled(name) or (name != person and slip == before.slips.get(giver))
    else => slip == before.slips.get(giver)
  }
}

fn Exchange.mark_recalled(edit self, person: PersonId, chosen: Set<PersonId>) {
  proved require recalls_enough(self, person, chosen)
  claim identical(self, Exchange { ..old self, slips: @slips })
  claim every giver: PersonId { recalls_or_keeps(old self, self, person, giver) }
  claim hides_giver(old self, self, person)

  // A slip that isn't part of the draw comes right again if its holder comes back. It's recalled
  // whoever it names, or their needing a new one would say whom they have.
  due = @slips.keys()
    .filter(giver => chosen.has(giver) or not @has_good_slip(giver) or @gifts.get(giver) == person)
  for done, giver in due {
    invariant identical(self, Exchange { ..old self, slips: @slips })
    invariant every id: PersonId {
      if due[..done].has(id)
          and (old @slips).get(id) is some(:naming(name) | :perhaps_naming(name)) {
        @slips.get(id) == :recalled(name)
      } else {
        @slips.get(id) == (old @slips).get(id)
      }
    }

    if @slips[giver] is :naming(name) | :perhaps_naming(name) { @slips[giver] = :recalled(name) }
  }

  proof recalls_hide_giver(old self, self, person, chosen)
}

// `preferred` has the real giver and two decoys. They're treated alike, so the list doesn't tell
// them apart.
fn Exchange.choose_recalls(
  self,
  person: PersonId,
  preferred: [PersonId],
  edit rng: random.Rng,
) -> Set<PersonId> {
  claim recalls_enough(self, person, result)

  suspects = @gifts.keys().filter(giver => @slips.has(giver) and @may_have_drawn(giver, person))
  prove suspects == wish_suspects(self, person)
  unlisted = suspects.filter(giver => @has_good_slip(giver))
  prove unlisted == unlisted_wish_suspects(self, person)
  var chosen = Set.of(unlisted.filter(giver => @gifts.get(giver) == person or preferred.has(giver)))

  // A second change before the reprint costs nothing more.
  if chosen.is_empty() and lists_enough(self, suspects, chosen) { return chosen }

  // If some of the preferred have no good slip, those who made up the number before do so again.
  listed_before = @listed_for_wishes_of(person)
  add_decoys(self, unlisted.filter(giver => listed_before.has(giver)), edit chosen, edit rng)
  prove every giver in chosen { unlisted.has(giver) }
  prove every giver in unlisted {
    if @gifts.get(giver) == person { chosen.has(giver) }
  }

  add_decoys(self, unlisted, edit chosen, edit rng)
  proof the_rest_are_listed_already(self, suspects, chosen)
  chosen
}

// This person's giver, and two others who might be. Those who were listed for this gift before go
// first, and then those who have been listed with the giver, from the earliest list on. Otherwise
// the giver would be the one name on both lists.
fn Exchange.giver_and_decoys(self, person: PersonId, edit rng: random.Rng) -> List<PersonId> {
  var givers = @gifts.keys().filter(giver => @may_have_drawn(giver, person))
  (real, _) = @gift_to(person) else return []

  // Unlike a stand-in's, these decoys have to be the same each time, so they can't depend on who
  // has a slip just now.
  var with_every_slip_out = copy self
  for giver in @gifts.keys() { with_every_slip_out.hand_out(giver) }
  lists = lists_after_dropout(with_every_slip_out, person).filter(list => list.has(real))

  rng.shuffle(edit givers)
  listed_before = @listed_for_wishes_of(person)
  givers.sort_by(
    giver => (
      giver != real,
      listed_before.find(giver) else listed_before.size,
      lists.map(list => not list.has(giver)),
    )
  )
  givers[..min(list_size, givers.size)].sorted()
}
