// Suggests which villages to ask for the fuel that's missing, and for how much.
import ./supply
import ./supply { Liters, Passage, Stretch }
import ./what_if
import ./what_if { WhatIf }

part proofs/asks

// A shortage is dealt out this many liters at a time, so that it's shared in round numbers.
const portion = 5

// Returns the liters to ask for at the start of each stretch. `balances` says how far ahead of its
// share the village there is, and has none where there's nobody to ask.
//
// Each portion goes to whichever village is then farthest behind, of those whose fuel would help.
pub fn suggest(capacity: Liters, take stretches: List<Stretch>, balances: [Int?]) -> List<Int> {
  require balances.size == stretches.size
  claim result.size == balances.size
  claim every i in 0..result.size {
    if balances[i] is none { result[i] == 0 }
  }

  spec unasked = WhatIf { capacity, stretches: old stretches, extra: [] }

  // All that's asked for would go aboard, and would crowd out nobody else's fuel.
  claim every i in 0..result.size {
    result[i] >= 0 and unasked.given(result).loaded(i) == unasked.loaded(i) + result[i]
  }

  // Each liter makes up one that's missing.
  claim unasked.given(result).total_missing() == unasked.total_missing() - result.sum()

  // Whatever else those villages gave, no less would be missing.
  claim every other: List<Int> {
    if every i in 0..balances.size { balances[i] is not none or (other.get(i) else 0) == 0 } {
      unasked.given(result).total_missing() <= unasked.given(other).total_missing()
    }
  }

  // Nobody is asked for a liter that could come from a village that ends up over 5 L behind them.
  claim every i in 0..result.size {
    every j in 0..result.size {
      if result[i] > 0 and is_far_ahead(balances, result, i, j) {
        unasked.given(result).plus(i, -1).plus(j, 1).total_missing()
          >= unasked.given(result).plus(i, -1).total_missing()
      }
    }
  }

  claim terminates

  var asked = List.filled(stretches.size, 0)
  loop {
    invariant asked.size == balances.size and unasked.given(asked).comes_to(stretches)
    invariant every i in 0..asked.size {
      if balances[i] is none { asked[i] == 0 }
    }

    invariant every i in 0..asked.size {
      asked[i] >= 0 and unasked.given(asked).loaded(i) == unasked.loaded(i) + asked[i]
    }

    invariant unasked.given(asked).total_missing() == unasked.total_missing() - asked.sum()
    invariant is_fair(unasked.given(asked), balances)
    decreases unasked.given(asked).total_missing()

    spec so_far = unasked.given(asked)
    passages = supply.follow(capacity, stretches)
    useful = useful_liters(capacity, passages)
    proof what_if.follow_agrees(so_far, stretches, passages)
    prove every i in 0..useful.size { useful[i] == useful_at(so_far, i) } by {
      useful_agrees(so_far, passages, useful, i)
    }

    at = farthest_behind(balances, asked, useful) else {
      proof is_best(unasked, asked, balances)
      prove every i in 0..asked.size {
        every j in 0..asked.size {
          if asked[i] > 0 and is_far_ahead(balances, asked, i, j) {
            so_far.plus(i, -1).plus(j, 1).total_missing() >= so_far.plus(i, -1).total_missing()
          }
        }
      } by {
        nothing_does_better(so_far.plus(i, -1), so_far.plus(i, -1).plus(j, 1), asked.size)
      }

      return asked
    }

    more = min(portion, useful[at])
    asked[at] += more
    stretches[at].waiting += more
    proof portion_helps(so_far, unasked.given(asked), at, more)
    proof stays_fair(so_far, unasked.given(asked), balances, at, more)
  }
}

spec fn is_far_ahead(balances: [Int?], asked: [Int], one: Int, other: Int) -> Bool {
  balances.get(one) is some(some(ahead))
    and balances.get(other) is some(some(behind))
    and ahead + (asked.get(one) else 0) > behind + (asked.get(other) else 0) + 5
}

// Returns how many more liters would do some good at the start of each stretch. They have to fit in
// the boat all the way to where they're missing.
fn useful_liters(capacity: Liters, passages: [Passage]) -> List<Int> {
  claim are_useful(result, capacity, passages)

  var useful = List.filled(passages.size, 0), useful_next = 0
  for at, passage in reverse passages {
    invariant useful.size == passages.size and useful_next == (useful.get(at) else 0)

    useful[at] = min(capacity - passage.aboard, passage.missing + useful_next)
    useful_next = useful[at]
  }

  useful
}

spec fn are_useful(useful: [Int], capacity: Int, passages: [Passage]) -> Bool {
  useful.size == passages.size and every i in 0..passages.size {
    useful[i]
      == min(capacity - passages[i].aboard, passages[i].missing + (useful.get(i + 1) else 0))
  }
}

// A tie goes to the earlier stop, since fuel is safer aboard than on a bank farther on.
fn farthest_behind(balances: [Int?], asked: [Int], useful: [Int]) -> Int? {
  require asked.size == balances.size and useful.size == balances.size
  claim if result is some(at) {
    0 <= at < balances.size and balances[at] is not none and useful[at] > 0
  }

  claim if result is none {
    every i in 0..balances.size { balances[i] is none or useful[i] <= 0 }
  }

  // No village that could help is farther behind.
  claim if result is some(at) and balances[at] is some(least) {
    every i in 0..balances.size {
      if balances[i] is some(balance) and useful[i] > 0 { least + asked[at] <= balance + asked[i] }
    }
  }

  var chosen: Int? = none, lowest = 0
  for at, balance in balances {
    invariant if chosen is some(it) {
      0 <= it < at and balances[it] is some(least) and lowest == least + asked[it]
    }

    ahead = (balance else continue) + asked[at]
    if useful[at] > 0 and (chosen is none or ahead < lowest) { (chosen, lowest) = (at, ahead) }
  }

  chosen
}
