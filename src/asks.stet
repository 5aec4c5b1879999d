// Suggests which villages to ask for the fuel that's missing, and for how much.
import ../share/units { Liters }
import ./supply
import ./supply { Passage, Stretch }
import ./what_if
import ./what_if { WhatIf }

part proofs/asks

// A shortage is dealt out this many liters at a time, so that it's shared in round numbers.
const portion = 5

// Returns the liters to ask for at the start of each stretch. `balances` says how far ahead of its
// share each village is. `givers` has the position in that list of the village at each stretch's
// start, or none where there's nobody to ask.
//
// Each portion goes to whichever village is then farthest behind, of those whose fuel would help,
// and to its earliest stop where it would.
pub fn suggest(
  capacity: Liters,
  take stretches: List<Stretch>,
  givers: [Size?],
  take balances: List<Int>,
) -> List<Int> {
  require givers.size == stretches.size
  require every giver in givers {
    if giver is some(village) { village < balances.size }
  }

  claim result.size == givers.size
  claim every i in 0..result.size {
    if givers[i] is none { result[i] == 0 }
  }

  spec unasked = WhatIf { capacity, stretches: old stretches, extra: [] }
  spec villages = Villages { givers, balances: old balances }

  // All that's asked for would go aboard, and would crowd out nobody else's fuel.
  claim every i in 0..result.size {
    result[i] >= 0 and unasked.given(result).loaded(i) == unasked.loaded(i) + result[i]
  }

  // Each liter makes up one that's missing.
  claim unasked.given(result).total_missing() == unasked.total_missing() - result.sum()

  // Whatever else those villages gave, no less would be missing.
  claim every other: List<Int> {
    if every i in 0..givers.size { givers[i] is not none or (other.get(i) else 0) == 0 } {
      unasked.given(result).total_missing() <= unasked.given(other).total_missing()
    }
  }

  // No liter that's asked for could come from that village's earlier stop, or from a village that
  // ends up over 5 L behind where this one stands as the boat leaves it.
  claim every i in 0..result.size {
    every j in 0..result.size {
      if result[i] > 0 and villages.would_rather_ask(result, i, j) {
        unasked.given(result).plus(i, -1).plus(j, 1).total_missing()
          >= unasked.given(result).plus(i, -1).total_missing()
      }
    }
  }

  claim terminates

  var asked = List.filled(stretches.size, 0)
  loop {
    invariant asked.size == givers.size and unasked.given(asked).comes_to(stretches)
    invariant every i in 0..asked.size {
      if givers[i] is none { asked[i] == 0 }
    }

    invariant every i in 0..asked.size {
      asked[i] >= 0 and unasked.given(asked).loaded(i) == unasked.loaded(i) + asked[i]
    }

    invariant unasked.given(asked).total_missing() == unasked.total_missing() - asked.sum()
    invariant balances.size == villages.balances.size and every village in 0..balances.size {
      balances[village] == villages.standing(asked, village, asked.size)
    }

    invariant is_fair(unasked.given(asked), villages)
    decreases unasked.given(asked).total_missing()

    spec so_far = unasked.given(asked)
    passages = supply.follow(capacity, stretches)
    useful = useful_liters(capacity, passages)
    proof what_if.follow_agrees(so_far, stretches, passages)
    prove every i in 0..useful.size { useful[i] == useful_at(so_far, i) } by {
      useful_agrees(so_far, passages, useful, i)
    }

    (at, village) = farthest_behind(givers, balances, useful) else {
      proof is_best(unasked, asked, givers)
      prove every i in 0..asked.size {
        every j in 0..asked.size {
          if asked[i] > 0 and villages.would_rather_ask(asked, i, j) {
            so_far.plus(i, -1).plus(j, 1).total_missing() >= so_far.plus(i, -1).total_missing()
          }
        }
      } by {
        nothing_does_better(so_far.plus(i, -1), so_far.plus(i, -1).plus(j, 1), asked.size)
      }

      return asked
    }

    more = min(portion, useful[at])
    asked[at] += more
    stretches[at].waiting += more
    balances[village] += more
    proof portion_helps(so_far, unasked.given(asked), at, more)
    proof portion_counts_once(villages, so_far.extra, at, more, asked.size)
    proof stays_fair(so_far, unasked.given(asked), villages, at, more)
  }
}

spec data Villages { givers: [Size?], balances: [Int] }

// A village's balance once it has given what's asked of it before the first `count` stretches.
spec fn Villages.standing(self, asked: [Int], village: Int, count: Int) -> Int {
  if count <= 0 { return @balances.get(village) else 0 }
  is_giver = @givers.get(count - 1) is some(some(giver)) and giver == village
  @standing(asked, village, count - 1) + if is_giver { asked.get(count - 1) else 0 } else { 0 }
}

// Whether a liter should come from the start of stretch `other` if it can, in place of `one`.
spec fn Villages.would_rather_ask(self, asked: [Int], one: Int, other: Int) -> Bool {
  some(some(giver)) = @givers.get(one) else return false
  some(some(rival)) = @givers.get(other) else return false
  if giver == rival { return other < one }
  @standing(asked, giver, one + 1) > @standing(asked, rival, asked.size) + 5
}

// Returns how many more liters would do some good at the start of each stretch. They have to fit in
// the boat all the way to where they're missing.
fn useful_liters(capacity: Liters, passages: [Passage]) -> List<Int> {
  claim are_useful(result, capacity, passages)

  var useful = List.filled(passages.size, 0), useful_next = 0
  for at, passage in reverse passages {
    invariant useful.size == passages.size and useful_next == (useful.get(at) else 0)

    useful[at] = min(capacity - passage.aboard, passage.missing + useful_next)
    useful_next = useful[at]
  }

  useful
}

spec fn are_useful(useful: [Int], capacity: Int, passages: [Passage]) -> Bool {
  useful.size == passages.size and every i in 0..passages.size {
    useful[i]
      == min(capacity - passages[i].aboard, passages[i].missing + (useful.get(i + 1) else 0))
  }
}

// Returns a stretch, and the village at its start. A tie goes to the earlier stop, since fuel is
// safer aboard than on a bank farther on.
fn farthest_behind(givers: [Size?], balances: [Int], useful: [Int]) -> (Size, Size)? {
  require useful.size == givers.size
  require every giver in givers {
    if giver is some(village) { village < balances.size }
  }

  claim if result is some((at, village)) {
    at < givers.size and givers[at] == village and useful[at] > 0
  }

  claim if result is none {
    every i in 0..givers.size { givers[i] is none or useful[i] <= 0 }
  }

  // No village that could help is farther behind, or as far behind at an earlier stop.
  claim if result is some((at, village)) {
    every i in 0..givers.size {
      if givers[i] is some(other) and useful[i] > 0 {
        balances[village] < balances[other] or (balances[village] == balances[other] and at <= i)
      }
    }
  }

  var chosen: (Size, Size)? = none
  for at, giver in givers {
    village = giver else continue
    if useful[at] <= 0 { continue }
    if chosen is some((_, lowest)) and balances[lowest] <= balances[village] { continue }
    chosen = (at, village)
  }

  chosen
}
