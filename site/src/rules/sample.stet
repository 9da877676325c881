// A made-up family of thirty, for trying the page out.
import ./exchange { Exchange }
import ./plan { Plan, Year }
import ./roster

const households = """
  The Grandparents: Nana Rose, Grandpa Joe
  The Okafors: Ada, Ben, Chidi, Zara
  Maple Street: Carol, Doug, Emily, Finn, Lucy
  The Lindqvists: Greta, Hans, Ingrid
  The Cottage: Aunt Bea
  The Riveras: Marco, Nina, Oscar, Paloma
  The City Flat: Quinn, Ravi
  The Farm: Sam, Tess, Ursula, Victor
  The Chens: Wen, Xander, Yumi
  By the Sea: Jack, Kate
  """

pub fn sample_exchange(year: Year) -> Exchange {
  var plan = Plan { year }
  roster.add_households(edit plan.family, households) catch _ {
    panic("the sample's names all differ")
  }

  // Every household is smaller than these steps, so each of the gifts leaves its own.
  people = plan.family.participants()
  for position, giver in people {
    plan.set_past_gift(year - 1, giver, people[(position + 7) % people.size])
    plan.set_past_gift(year - 2, giver, people[(position + 19) % people.size])
  }

  plan.set_pairing(people[0], people[10])
  plan.set_pairing(people[19], people[1])

  var exchange = Exchange(plan)
  exchange.note = "About $25. Bring it wrapped to Nana’s on the 24th."
  exchange
}
