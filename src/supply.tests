// Each pair is the liters waiting where a stretch begins, and the liters that it needs.
fn trip(capacity: Liters, pairs: [(Int, Int)]) -> List<Passage> {
  follow(capacity, pairs.map(((waiting, needed)) => Stretch { waiting, needed }))
}

test "fuel that comes too late doesn't help, though there's enough in all" {
  passages = trip(100, [(20, 15), (0, 10), (80, 30)])
  expect first_short(passages) == 1
  expect passages[1] == Passage { loaded: 0, aboard: 5, missing: 5, left: 0 }
  expect passages[2] == Passage { loaded: 80, aboard: 80, missing: 0, left: 50 }
}

test "fuel that doesn't fit stays on the bank" {
  passages = trip(50, [(50, 10), (100, 30), (0, 30)])
  expect passages[1].loaded == 10
  expect first_short(passages) == 2 and passages[2].missing == 10
}

test "arriving empty isn't running short, but one liter less is" {
  expect first_short(trip(50, [(30, 30)])) is none
  expect first_short(trip(50, [(29, 30)])) == 0
}

test "a stretch that needs more than the boat holds is short whatever is waiting" {
  expect trip(50, [(9_999, 60)])[0].missing == 10
}

test "a second shortage doesn't include the first" {
  expect trip(50, [(0, 10), (5, 20)]).map(it => it.missing) == [10, 15]
}

expect first_short(trip(50, [])) is none

test "it agrees with pouring and burning a liter at a time" (capacity: u8, pairs: List<(u8, u8)>) {
  passages = trip(Int(capacity), pairs.map(((waiting, needed)) => (Int(waiting), Int(needed))))
  var tank = 0
  for at, pair in pairs {
    var missing = 0
    for _ in 0..pair.0 {
      if tank < capacity { tank += 1 }
    }

    for _ in 0..pair.1 {
      if tank > 0 { tank -= 1 } else { missing += 1 }
    }

    expect passages[at].left == tank and passages[at].missing == missing
  }
}
