// Follows the boat's fuel from stop to stop. This knows only liters, and nothing of villages.
import ../share/units { Liters }

// A stretch of river, with the fuel that's waiting at the place where it begins. That can be a gift
// and a purchase together, so it may be more than Liters allows.
pub data Stretch { waiting: Size, needed: Liters }

// How the boat fares on one stretch.
pub data Passage {
  loaded: Liters,   // What it takes on before it sets out.
  aboard: Liters,   // What it sets out with.
  missing: Liters,  // How much more it would need to get there.
  left: Liters,     // What it arrives with.
}

// Returns a passage for each stretch. After one that's short, it goes on as if just the missing
// liters had been found, so that a later shortage shows too and no liter is counted twice.
pub fn follow(capacity: Liters, stretches: [Stretch]) -> List<Passage> {
  claim result.size == stretches.size
  claim are_passages(result, capacity, stretches)

  // The boat never takes on more than it can hold, or more than is there.
  claim every i in 0..result.size {
    result[i].aboard <= capacity and result[i].loaded <= stretches[i].waiting
  }

  var passages = List<Passage>()
  for stretch in stretches {
    carried = passages.last()?.left else 0
    passages.push(travel(capacity, carried, stretch))
  }

  passages
}

fn travel(capacity: Liters, carried: Liters, stretch: Stretch) -> Passage {
  proved require carried <= capacity

  loaded = min(stretch.waiting, capacity - carried)
  aboard = carried + loaded
  burned = min(aboard, stretch.needed)
  Passage { loaded, aboard, missing: stretch.needed - burned, left: aboard - burned }
}

// Returns the position of the first stretch on which the boat would run short, starting at `from`.
pub fn first_short(passages: [Passage], from: Size = 0) -> Size? {
  claim if result is some(at) { from <= at < passages.size and passages[at].missing > 0 }
  claim every i in from..(result else passages.size) { passages[i].missing == 0 }

  from + (try passages[from..].find_where(passage => passage.missing > 0))
}

// ## What's proved

pub spec fn are_passages(passages: [Passage], capacity: Int, stretches: [Stretch]) -> Bool {
  passages.size == stretches.size and every i in 0..passages.size {
    is_passage(passages[i], capacity, carried_to(passages, i), stretches[i])
  }
}

pub spec fn carried_to(passages: [Passage], at: Int) -> Int {
  if 0 < at <= passages.size { passages[at - 1].left } else { 0 }
}

spec fn is_passage(passage: Passage, capacity: Int, carried: Int, stretch: Stretch) -> Bool {
  passage.aboard == min(capacity, carried + stretch.waiting)
    and passage.loaded == passage.aboard - carried
    and passage.missing == max(0, stretch.needed - passage.aboard)
    and passage.left == max(0, passage.aboard - stretch.needed)
}

// Fuel that's waiting farther on makes no difference to a stretch: two rounds that are alike as far
// as that stretch fare alike on it.
pub proof fn later_fuel_is_no_help(capacity: Liters, one: [Stretch], other: [Stretch], at: Size) {
  require at < one.size and at < other.size
  require every i in 0..=at { one[i] == other[i] }
  claim follow(capacity, one)[at] == follow(capacity, other)[at]

  if at > 0 { later_fuel_is_no_help(capacity, one, other, at - 1) }
}

// Nobody is told that the boat will get somewhere on fuel that isn't there by then.
pub proof fn no_fuel_from_nowhere(capacity: Liters, stretches: [Stretch], count: Size) {
  require count <= stretches.size
  require every i in 0..count { follow(capacity, stretches)[i].missing == 0 }
  claim stretches[..count].sum(it => Int(it.needed))
      + carried_to(follow(capacity, stretches), count)
    <= stretches[..count].sum(it => Int(it.waiting))

  if count > 0 { no_fuel_from_nowhere(capacity, stretches, count - 1) }
}
