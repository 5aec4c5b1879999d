// Suggests which villages to ask for the fuel that's missing, and for how much.
import ./supply
import ./supply { Liters, Passage, Stretch }

// A shortage is dealt out this many liters at a time, so that it's shared in round numbers.
const portion = 5

// Returns the liters to ask for at the start of each stretch. `balances` says how far ahead of its
// share the village there is, and has none where there's nobody to ask.
//
// Each portion goes to whichever village is then farthest behind, of those whose fuel would help.
pub fn suggest(capacity: Liters, take stretches: List<Stretch>, balances: [Int?]) -> List<Int> {
  require balances.size == stretches.size
  claim result.size == balances.size
  claim every i in 0..result.size {
    if balances[i] is none { result[i] == 0 }
  }

  var asked = List.filled(stretches.size, 0)
  loop {
    useful = useful_liters(capacity, supply.follow(capacity, stretches))
    at = farthest_behind(balances, asked, useful) else return asked
    more = min(portion, useful[at])
    asked[at] += more
    stretches[at].waiting += more
  }
}

// Returns how many more liters would do some good at the start of each stretch. They have to fit in
// the boat all the way to where they're missing.
fn useful_liters(capacity: Liters, passages: [Passage]) -> List<Int> {
  var useful = List.filled(passages.size, 0), useful_next = 0
  for at, passage in reverse passages {
    useful[at] = min(capacity - passage.aboard, passage.missing + useful_next)
    useful_next = useful[at]
  }

  useful
}

// A tie goes to the earlier stop, since fuel is safer aboard than on a bank farther on.
fn farthest_behind(balances: [Int?], asked: [Int], useful: [Int]) -> Int? {
  claim if result is some(at) { 0 <= at < balances.size and balances[at] is not none }

  var chosen: Int? = none, lowest = 0
  for at, balance in balances {
    ahead = (balance else continue) + asked[at]
    if useful[at] > 0 and (chosen is none or ahead < lowest) { (chosen, lowest) = (at, ahead) }
  }

  chosen
}
