// Follows the paper that's really in each pocket, which the exchange can only infer.
import ./brute_force { Member }
import ./draws { Gifts, PersonId }
import ./examples { id_of, plan_of }
import ./exchange { Exchange }
import ./family { Person }

type Step =
  | toggle_and_mend(Member)
  | pair_and_mend(Member, Member)
  | replace_and_mend(Member)
  | part_and_mend(Member, Member)
  | circle_and_mend(Member, Member)
  | delete_circles
  | unpair(Member)
  | draw_again
  | hand_out(Member)
  | print_all(comes_out: Bool)

type Steps = List<Step> where it.size <= 20

test "nobody is left with the wrong name in their pocket" (steps: Steps, seed: u32) {
  var exchange = Exchange(plan_of("Ada, Ben\nCleo\nDev\nEve\nFinn"))
  var pockets = Gifts(), served = Set<PersonId>()
  var ids = exchange.plan.family.participants()
  exchange.draw(seed)
  for count, step in steps {
    match step {
      :toggle_and_mend(member) => {
        person = exchange.plan.family.people[ids[member]]
        toggled = Person { ..person, is_taking_part: not person.is_taking_part }
        exchange.plan.update_person(ids[member], toggled)
        exchange.mend()
      }
      :pair_and_mend(giver, recipient) => {
        exchange.plan.pair_by_hand(ids[giver], ids[recipient])
        exchange.mend()
      }
      :replace_and_mend(member) => {
        household = exchange.plan.family.people[ids[member]].household
        exchange.bring_in_stand_in(ids[member], "Zed {count}", household)
        ids[member] = id_of(exchange.plan, "Zed {count}")
        exchange.mend()
      }
      :part_and_mend(a, b) => if a != b {
        exchange.plan.family.keep_apart(ids[a], [ids[b]])
        exchange.mend()
      }
      :circle_and_mend(a, b) => {
        exchange.plan.family.add_circle("Circle {count}", [ids[a], ids[b]])
        exchange.mend()
      }
      :delete_circles => for circle in exchange.plan.family.circle_names.keys() {
        exchange.plan.family.delete_circle(circle)
      }
      :unpair(giver) => exchange.plan.unpair(ids[giver])
      :draw_again => exchange.draw(u64(seed) + u64(count))
      :hand_out(member) => if recipient_of(exchange, ids[member]) is some(recipient) {
        exchange.hand_out(ids[member])
        pockets[ids[member]] = recipient
        served.add(ids[member])
      }
      :print_all(comes_out) => for giver in ids {
        recipient = recipient_of(exchange, giver) else continue
        exchange.send_to_printer(giver)
        if comes_out { pockets[giver] = recipient }
        served.add(giver)
      }
    }

    for giver in ids {
      recipient = recipient_of(exchange, giver) else continue
      match exchange.slip_state(giver) {
        :handed_out => expect pockets.get(giver) == recipient
        :waiting => expect not pockets.has(giver) or pockets[giver] == recipient
        :outdated => expect served.has(giver)
      }
    }
  }
}

fn recipient_of(exchange: Exchange, giver: PersonId) -> PersonId? {
  draw = try exchange.finished_draw()
  draw.open_one(giver)?.recipient
}
