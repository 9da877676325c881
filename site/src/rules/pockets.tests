// Follows the paper that's really in each pocket, which the exchange can only infer.
import json
import ./brute_force { Member }
import ./draws { PersonId }
import ./examples { id_of, plan_of, reloaded, set_taking_part }
import ./exchange { Exchange }
import ./family { Person }
import ./roster
import ./sealed { Secret }
import ./wishes { Wishes }

table Wish | text: Str {
  nothing  | ""
  socks    | "Socks"
  tea      | "Tea"
}

type Step =
  | toggle_and_mend(Member)
  | set_pairing_and_mend(Member, Member)
  | replace_and_mend(Member)
  | keep_apart_and_mend(Member, Member)
  | circle_and_mend(Member, Member)
  | toggle(Member)
  | wish(Member, Wish)
  | delete_circles
  | clear_pairing(Member)
  | draw_again
  | hand_out(Member)
  | print_all(comes_out: Bool)

type Steps = List<Step> where it.size <= 20

test "nobody is left with the wrong name or old wishes in their pocket" (steps: Steps, seed: u32) {
  var exchange = Exchange(plan_of("Ada, Ben\nCleo\nDev\nEve\nFinn"))
  var pockets = Map<PersonId, Secret>(), served = Set<PersonId>()
  var ids = exchange.plan.family.participants()
  exchange.draw(seed)
  for count, step in steps {
    match step {
      :toggle_and_mend(member) | :toggle(member) => {
        set_taking_part(
          edit exchange,
          ids[member],
          not exchange.plan.family.takes_part(ids[member]),
        )
        if step is :toggle_and_mend(_) { exchange.mend() }
      }
      :wish(member, wish) => exchange.set_wishes(ids[member], Wishes(wish.text))
      :set_pairing_and_mend(giver, recipient) => {
        exchange.plan.set_pairing(ids[giver], ids[recipient])
        exchange.mend()
      }
      :replace_and_mend(member) => {
        household = exchange.plan.family.people[ids[member]].household
        exchange.bring_in_stand_in(ids[member], "Zed {count}", household)
        ids[member] = id_of(exchange.plan, "Zed {count}")
        exchange.mend()
      }
      :keep_apart_and_mend(a, b) => if a != b {
        exchange.plan.family.keep_apart(ids[a], [ids[b]])
        exchange.mend()
      }
      :circle_and_mend(a, b) => {
        exchange.plan.family.add_circle("Circle {count}", [ids[a], ids[b]])
        exchange.mend()
      }
      :delete_circles => for circle in exchange.plan.family.circle_names.keys() {
        exchange.plan.family.delete_circle(circle)
      }
      :clear_pairing(giver) => exchange.plan.clear_pairing(ids[giver])
      :draw_again => exchange.draw(u64(seed) + u64(count))
      :hand_out(member) => if slip_for(exchange, ids[member]) is some(slip) {
        exchange.hand_out(ids[member])
        pockets[ids[member]] = slip
        served.add(ids[member])
      }
      :print_all(comes_out) => for giver in ids {
        slip = slip_for(exchange, giver) else continue
        exchange.send_to_printer(giver)
        if comes_out { pockets[giver] = slip }
        served.add(giver)
      }
    }

    for giver in ids {
      slip = slip_for(exchange, giver) else continue
      match exchange.slip_state(giver) {
        :handed_out => expect pockets.get(giver) == slip
        :waiting => expect not pockets.has(giver) or pockets[giver] == slip
        :outdated => expect served.has(giver)
      }
    }
  }
}

fn slip_for(exchange: Exchange, giver: PersonId) -> Secret? {
  draw = try exchange.finished_draw()
  draw.open_one(giver)
}

table Name | typed: Str {
  ben      | "Ben"
  shouted  | " BEN "
  ben_o    | "Ben O."
  cleo     | "Cleo"
  zed      | "Zed"
}

type NameChange =
  | rename(Name)
  | add_household(Name)
  | replace(Name)
  | remove
  | toggle
  | mend
  | draw_again
  | print
  | reload

type NameChanges = List<(Member, NameChange)> where it.size <= 20

test "a name that's on paper for this draw never becomes someone else's" (
  changes: NameChanges,
  seed: u32,
) {
  var exchange = Exchange(plan_of("Ada\nBen\nCleo\nDev\nEve\nZed"))
  var printed = Set<(Text, PersonId)>()
  exchange.draw(seed)
  print_all(edit exchange, edit printed)
  for count, (member, change) in changes {
    family = copy exchange.plan.family
    if family.people.is_empty() { return }
    id = family.people.keys()[member % family.people.size]
    person = family.people[id]

    // Whether a name is refused is up to the rules. What matters is who has it afterward.
    match change {
      :rename(name) => exchange.update_person(id, Person { ..person, name: name.typed })
      :add_household(name) => roster.add_households(edit exchange.plan.family, name.typed)
      :replace(name) => exchange.bring_in_stand_in(id, name.typed, person.household)
      :remove => exchange.remove_person(id)
      :toggle => set_taking_part(edit exchange, id, not person.is_taking_part)
      :mend => exchange.mend()
      :draw_again => {
        exchange.draw(u64(seed) + u64(count))
        if exchange.plan.shortage() is none { printed.clear() }
      }
      :print => print_all(edit exchange, edit printed)
      :reload => exchange = reloaded(exchange)
    } catch _ {}

    for (name, recipient) in printed {
      expect exchange.plan.family.people.all(
        (other, relative) => other == recipient or relative.name.lower_ascii() != name
      )
    }
  }
}

// Notes each name that goes on paper, and whom it stands for.
fn print_all(edit exchange: Exchange, edit printed: Set<(Text, PersonId)>) {
  for giver in exchange.plan.family.participants() {
    slip = slip_for(exchange, giver) else continue
    exchange.send_to_printer(giver)
    printed.add((exchange.plan.family.name(slip.recipient).lower_ascii(), slip.recipient))
  }
}
