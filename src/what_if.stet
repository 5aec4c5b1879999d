// How the boat would fare if the villages gave more. The claims about asking are stated in these
// terms. It's for proofs only, and shares no code with what it judges.
import ./supply
import ./supply { Passage, Stretch }

// `extra[i]` more liters are waiting where stretch `i` begins, and none beyond that list's end.
pub spec data WhatIf { capacity: Int, stretches: [Stretch], extra: [Int] }

pub spec fn WhatIf.given(self, extra: [Int]) -> WhatIf { WhatIf { ..self, extra } }

pub spec fn WhatIf.plus(self, at: Int, liters: Int) -> WhatIf {
  if 0 <= at < @extra.size { @given(@extra.with_item_at(at, @extra[at] + liters)) } else { self }
}

pub spec fn WhatIf.waiting(self, at: Int) -> Int {
  Int(@stretches.get(at)?.waiting else 0) + (@extra.get(at) else 0)
}

pub spec fn WhatIf.needed(self, at: Int) -> Int { Int(@stretches.get(at)?.needed else 0) }

// What's left in the boat when it comes to the start of a stretch.
pub spec fn WhatIf.carried(self, at: Int) -> Int {
  if at <= 0 { return 0 }
  max(0, min(@capacity, @carried(at - 1) + @waiting(at - 1)) - @needed(at - 1))
}

pub spec fn WhatIf.aboard(self, at: Int) -> Int { min(@capacity, @carried(at) + @waiting(at)) }
pub spec fn WhatIf.loaded(self, at: Int) -> Int { @aboard(at) - @carried(at) }
pub spec fn WhatIf.missing(self, at: Int) -> Int { max(0, @needed(at) - @aboard(at)) }

pub spec fn WhatIf.missing_before(self, at: Int) -> Int {
  claim result >= 0

  if at <= 0 { 0 } else { @missing_before(at - 1) + @missing(at - 1) }
}

pub spec fn WhatIf.total_missing(self) -> Int { @missing_before(@stretches.size) }

// ## It agrees with supply.follow

pub spec fn WhatIf.is_shown_by(self, passages: [Passage]) -> Bool {
  passages.size == @stretches.size and every i, passage in passages { @has_passage(i, passage) }
}

pub spec fn WhatIf.has_passage(self, at: Int, passage: Passage) -> Bool {
  passage.loaded == @loaded(at)
    and passage.aboard == @aboard(at)
    and passage.missing == @missing(at)
    and passage.left == @carried(at + 1)
}

// Whether these stretches are the trip's, with its extra fuel added in.
pub spec fn WhatIf.comes_to(self, stretches: [Stretch]) -> Bool {
  stretches.size == @stretches.size and every i in 0..stretches.size {
    stretches[i].waiting == @waiting(i) and stretches[i].needed == @needed(i)
  }
}

pub proof fn follow_agrees(trip: WhatIf, stretches: [Stretch], passages: [Passage]) {
  require trip.comes_to(stretches) and supply.are_passages(passages, trip.capacity, stretches)
  claim trip.is_shown_by(passages)
  claim passages.sum(it => Int(it.missing)) == trip.total_missing()
}
