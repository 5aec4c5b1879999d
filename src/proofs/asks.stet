// Why `suggest` keeps its claims. Each lemma goes along the river a stretch at a time.
part of asks

// What `useful_liters` works out.
spec fn useful_at(trip: WhatIf, at: Int) -> Int {
  decreases trip.stretches.size - at
  claim result >= 0

  if at >= trip.stretches.size { return 0 }
  min(trip.capacity - trip.aboard(at), trip.missing(at) + useful_at(trip, at + 1))
}

proof fn useful_agrees(trip: WhatIf, passages: [Passage], useful: [Int], at: Int) {
  require trip.is_shown_by(passages) and 0 <= at < passages.size
  require are_useful(useful, trip.capacity, passages)
  decreases passages.size - at
  claim useful[at] == useful_at(trip, at)

  if at + 1 < passages.size { useful_agrees(trip, passages, useful, at + 1) }
}

spec fn adds_portion(was: WhatIf, now: WhatIf, at: Int, more: Int) -> Bool {
  now.capacity == was.capacity
    and now.stretches == was.stretches
    and 0 <= at < was.extra.size
    and now.extra == was.extra.with_item_at(at, was.extra[at] + more)
    and 0 < more <= useful_at(was, at)
}

// Each liter of a portion has either made up a missing liter, or is still aboard and still useful.
proof fn portion_is_not_wasted(was: WhatIf, now: WhatIf, at: Int, more: Int, reached: Int) {
  require adds_portion(was, now, at, more) and 0 <= reached <= was.stretches.size

  spec unburned = now.carried(reached) - was.carried(reached)
  spec made_up = was.missing_before(reached) - now.missing_before(reached)
  claim if reached <= at {
    unburned == 0 and made_up == 0
  } else {
    0 <= unburned <= useful_at(was, reached) and unburned + made_up == more
  }

  if reached > 0 { portion_is_not_wasted(was, now, at, more, reached - 1) }
}

proof fn portion_helps(was: WhatIf, now: WhatIf, at: Int, more: Int) {
  require adds_portion(was, now, at, more)
  claim now.total_missing() == was.total_missing() - more by {
    portion_is_not_wasted(was, now, at, more, was.stretches.size)
  }

  claim every i in 0..was.stretches.size {
    now.loaded(i) == was.loaded(i) + if i == at { more } else { 0 }
  } by {
    portion_is_not_wasted(was, now, at, more, i)
  }
}

// If `other` has more fuel only where more is of no use, it never gets ahead, even counting the
// good that its surplus aboard could still do.
proof fn nothing_does_better(best: WhatIf, other: WhatIf, reached: Int) {
  require other.capacity == best.capacity and other.stretches == best.stretches
  require 0 <= reached <= best.stretches.size
  require every i in 0..reached {
    useful_at(best, i) == 0 or other.waiting(i) <= best.waiting(i)
  }

  spec surplus = max(0, other.carried(reached) - best.carried(reached))
  claim best.missing_before(reached) + min(surplus, useful_at(best, reached))
    <= other.missing_before(reached)

  if reached > 0 { nothing_does_better(best, other, reached - 1) }
}

// Once more fuel would be of no use from any village that may be asked, no other asking does
// better.
proof fn is_best(unasked: WhatIf, asked: [Int], givers: [Size?]) {
  require asked.size == givers.size and unasked.stretches.size == givers.size
  require every i in 0..givers.size {
    if givers[i] is none { asked[i] == 0 } else { useful_at(unasked.given(asked), i) == 0 }
  }

  claim every other: List<Int> {
    if every i in 0..givers.size { givers[i] is not none or (other.get(i) else 0) == 0 } {
      unasked.given(asked).total_missing() <= unasked.given(other).total_missing()
    }
  } by {
    nothing_does_better(unasked.given(asked), unasked.given(other), givers.size)
  }
}

// ## Those behind are asked first

spec fn has_no_less(less: WhatIf, more: WhatIf) -> Bool {
  more.capacity == less.capacity
    and more.stretches == less.stretches
    and every i in 0..less.stretches.size { less.waiting(i) <= more.waiting(i) }
}

proof fn carries_no_less(less: WhatIf, more: WhatIf, at: Int) {
  require has_no_less(less, more) and 0 <= at <= less.stretches.size
  claim less.carried(at) <= more.carried(at)

  if at > 0 { carries_no_less(less, more, at - 1) }
}

// Once more fuel from a village would be of no use, asking others for more doesn't change that.
proof fn has_no_more_use(less: WhatIf, more: WhatIf, at: Int) {
  require has_no_less(less, more) and 0 <= at <= less.stretches.size
  decreases less.stretches.size - at
  claim useful_at(more, at) <= useful_at(less, at)

  // A fuller boat has less room, and is missing less.
  carries_no_less(less, more, at)
  if at < less.stretches.size { has_no_more_use(less, more, at + 1) }
}

// A stop that should be asked first couldn't help even if one that's been asked gave a liter less.
spec fn is_fair(trip: WhatIf, villages: Villages) -> Bool {
  every i in 0..trip.extra.size {
    every j in 0..trip.extra.size {
      if trip.extra[i] > 0 and villages.would_rather_ask(trip.extra, i, j) {
        useful_at(trip.plus(i, -1), j) == 0
      }
    }
  }
}

// A portion counts toward its own village's standing, from its stop onward.
proof fn portion_counts_once(villages: Villages, was: [Int], at: Int, more: Int, count: Int) {
  require 0 <= at < was.size and 0 <= count <= was.size and villages.givers.size == was.size
  claim every village: Int {
    villages.standing(was.with_item_at(at, was[at] + more), village, count)
      == villages.standing(was, village, count)
        + if at < count and villages.givers[at] is some(giver) and giver == village {
          more
        } else {
          0
        }
  }

  if count > 0 { portion_counts_once(villages, was, at, more, count - 1) }
}

proof fn standing_only_grows(villages: Villages, asked: [Int], earlier: Int, later: Int) {
  require 0 <= earlier <= later and every liters in asked { liters >= 0 }
  claim every village: Int {
    villages.standing(asked, village, earlier) <= villages.standing(asked, village, later)
  }

  if earlier < later { standing_only_grows(villages, asked, earlier, later - 1) }
}

proof fn stays_fair(was: WhatIf, now: WhatIf, villages: Villages, at: Int, more: Int) {
  spec (givers, size) = (villages.givers, was.extra.size)

  require givers.size == size and was.stretches.size == size
  require every liters in was.extra { liters >= 0 }
  require is_fair(was, villages) and adds_portion(was, now, at, more) and more <= portion
  require givers[at] is some(chosen) and every j in 0..size {
    if givers[j] is some(other) and useful_at(was, j) > 0 {
      villages.standing(was.extra, chosen, size) <= villages.standing(was.extra, other, size)
        and (other != chosen or at <= j)
    }
  }

  claim is_fair(now, villages)

  prove every i in 0..size {
    every j in 0..size {
      if now.extra[i] > 0 and villages.would_rather_ask(now.extra, i, j) {
        useful_at(now.plus(i, -1), j) == 0
      }
    }
  } by {
    portion_counts_once(villages, was.extra, at, more, size)
    portion_counts_once(villages, was.extra, at, more, i + 1)
    standing_only_grows(villages, was.extra, i + 1, size)

    // This portion's stop could still help, so its village hasn't been asked at a later one.
    if was.extra[i] > 0 { has_no_more_use(was.plus(i, -1), was, at) }
    has_no_more_use(if i == at { was } else { was.plus(i, -1) }, now.plus(i, -1), j)
  }
}
