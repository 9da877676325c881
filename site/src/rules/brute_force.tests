// A slow and obvious way to list every draw of a small group, for tests to compare with.
import ./draws { Gifts, Options }

pub type GroupSize = Int where 0 <= it <= 6
pub type Member = Int where 0 <= it < 6

// People 0 to size - 1, who may give to anyone but themselves and those in `barred`.
pub fn options_without(size: Int, barred: [(Member, Member)]) -> Options {
  everyone = List.filled_by(size, person => Int(person))
  Map.of(
    everyone,
    giver => (
      giver,
      everyone.filter(
        other => other != giver and not barred.any(((a, b)) => a == giver and b == other)
      ),
    ),
  )
}

pub fn all_draws(options: Options) -> List<Gifts> {
  var found: List<Gifts> = [Gifts()]
  for giver, allowed in options {
    var longer = List<Gifts>()
    for gifts in found {
      for recipient in allowed {
        if gifts.values().has(recipient) { continue }
        var next = copy gifts
        next[giver] = recipient
        longer.push(next)
      }
    }

    found = longer
  }

  found
}

// These are the numbers of derangements.
expect [2, 3, 4, 5].map(size => all_draws(options_without(size, [])).size) == [1, 2, 9, 44]
