// Each row is a stretch: the liters waiting where it begins, the liters that it needs, and the
// balance of the village there.
fn asks_for(capacity: Liters, rows: [(Int, Int, Int?)]) -> List<Int> {
  suggest(capacity, rows.map(it => Stretch { waiting: it.0, needed: it.1 }), rows.map(it => it.2))
}

test "a village after the shortage isn't asked, however far behind it is" {
  expect asks_for(60, [(10, 10, none), (0, 20, 50), (30, 30, -500)]) == [0, 20, 0]
}

test "a village isn't asked if the boat will be full between there and the shortage" {
  expect asks_for(40, [(10, 5, -500), (35, 30, -500), (0, 25, 50)]) == [0, 0, 15]
}

test "the village that's farthest behind is asked until it has caught up, and then they share" {
  expect asks_for(60, [(0, 0, -10), (0, 30, -30)]) == [5, 25]
}

test "a tie goes to the earlier stop" { expect asks_for(60, [(0, 0, 0), (0, 3, 0)]) == [3, 0] }

test "a village isn't asked for more than there's room for, though more is missing" {
  expect asks_for(60, [(50, 7, none), (0, 100, 0)]) == [0, 17]
}

test "a village isn't asked for fuel that would crowd out the next one's pledge" {
  expect asks_for(60, [(0, 0, -500), (52, 30, none), (0, 50, 500)]) == [8, 0, 20]
}

test "nobody is asked when there's enough" { expect asks_for(60, [(20, 20, -500)]) == [0] }

fn missing(capacity: Liters, stretches: [Stretch], more: [Int]) -> Int {
  topped_up = List.filled_by(more.size, i => Stretch {
    ..stretches[i],
    waiting: stretches[i].waiting + more[i],
  })

  supply.follow(capacity, topped_up).sum(it => Int(it.missing))
}

type Few = Int where 0 <= it <= 80

test "every liter that's asked for is needed, and no other asking would leave less missing" (
  capacity: Few,
  rows: List<(Few, Few, i8?)>,
) {
  stretches = rows.map(it => Stretch { waiting: it.0, needed: it.1 })
  balances = rows.map(it => it.2.map(balance => Int(balance)))
  asked = suggest(capacity, stretches, balances)
  (nothing, the_most) =
    (List.filled(rows.size, 0), balances.map(it => if it is none { 0 } else { 80 }))
  expect missing(capacity, stretches, asked) == missing(capacity, stretches, nothing) - asked.sum()
  expect missing(capacity, stretches, asked) == missing(capacity, stretches, the_most)
}

test "a long round with the largest boat and no fuel at all is dealt out in full" {
  expect asks_for(9_999, List.filled(20, (0, 9_999, some(0)))).all(it => it == 9_999)
}
