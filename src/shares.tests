import ./parish { day, lent_plan, up }
import ./plan { Plan }
import ./round { SavedReceipt }

fn villages_of(sizes: [Int]) -> List<(Text, Village)> {
  List.filled_by(sizes.size, i => (Text("{i}"), Village { name: "Village", households: sizes[i] }))
}

fn round_on(leaves: Str, gifts: [Int]) -> Round {
  var round = Round { plan: Plan { ..lent_plan(), leaves: day(leaves) } }
  for i, liters in gifts { round.receipts[up("{i}")] = SavedReceipt { given: liters } }
  round
}

test "a year has the rounds that leave in it, and shares go by households" {
  rounds = [
    round_on("2026-12-31", [99, 0, 0]),
    round_on("2027-01-01", [30, 10]),
    round_on("2027-12-31", [20, 0, 40]),
    round_on("2028-01-01", [0, 99, 0]),
  ]

  found = standings(villages_of([10, 20, 30]), rounds, 2027)
  expect found.map(it => (it.given, it.share, it.balance()))
    == [(50, 17, 33), (10, 33, -23), (40, 50, -10)]
}

test "villages of the same size have the same share" {
  expect standings(villages_of([7, 7, 7]), [round_on("2027-03-01", [10])], 2027).map(it => it.share)
    == [3, 3, 3]
}

test "nobody is behind before anything is given" {
  expect standings(villages_of([1, 9_999]), [], 2027).all(it => it.balance() == 0)
  expect standings([], [], 2027).is_empty()
}
