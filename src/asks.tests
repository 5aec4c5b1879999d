// How what's missing is dealt out among the villages.
import ../share/visit { Visit }
import ./forecast { Forecast }
import ./parish { down, lent_plan, up }
import ./plan { Plan, Stop }
import ./round { Round, SavedReceipt }
import ./shares
import ./village { Households, Village }

// Each row is a stretch: the liters waiting where it begins, the liters that it needs, and the
// balance of the village there, which has no other stop.
fn asks_for(capacity: Liters, rows: [(Int, Int, Int?)]) -> List<Int> {
  stretches = rows.map(it => Stretch { waiting: it.0, needed: it.1 })
  givers = List.filled_by(rows.size, i => rows[i].2.map(_ => Size(i)))
  suggest(capacity, stretches, givers, rows.map(it => it.2 else 0))
}

test "a village after the shortage isn't asked, however far behind it is" {
  expect asks_for(60, [(10, 10, none), (0, 20, 50), (30, 30, -500)]) == [0, 20, 0]
}

test "a village isn't asked if the boat will be full between there and the shortage" {
  expect asks_for(40, [(10, 5, -500), (35, 30, -500), (0, 25, 50)]) == [0, 0, 15]
}

test "the village that's farthest behind is asked until it has caught up, and then they share" {
  expect asks_for(60, [(0, 0, -10), (0, 30, -30)]) == [5, 25]
}

test "a tie goes to the earlier stop" { expect asks_for(60, [(0, 0, 0), (0, 3, 0)]) == [3, 0] }

test "a village isn't asked for more than there's room for, though more is missing" {
  expect asks_for(60, [(50, 7, none), (0, 100, 0)]) == [0, 17]
}

test "a village isn't asked for fuel that would crowd out the next one's pledge" {
  expect asks_for(60, [(0, 0, -500), (52, 30, none), (0, 50, 500)]) == [8, 0, 20]
}

test "nobody is asked when there's enough" { expect asks_for(60, [(20, 20, -500)]) == [0] }

test "a long round with the largest boat and no fuel at all is dealt out in full" {
  expect asks_for(9_999, List.filled(20, (0, 9_999, some(0)))).all(it => it == 9_999)
}

fn missing(capacity: Liters, stretches: [Stretch], more: [Int]) -> Int {
  topped_up = List.filled_by(more.size, i => Stretch {
    ..stretches[i],
    waiting: stretches[i].waiting + more[i],
  })

  supply.follow(capacity, topped_up).sum(it => Int(it.missing))
}

type Few = Int where 0 <= it <= 80

test "every liter that's asked for is needed, and no other asking would leave less missing" (
  capacity: Few,
  rows: List<(Few, Few, i8?)>,
) {
  stretches = rows.map(it => Stretch { waiting: it.0, needed: it.1 })
  balances = rows.map(it => it.2.map(balance => Int(balance)))
  asked = asks_for(capacity, List.filled_by(rows.size, i => (rows[i].0, rows[i].1, balances[i])))
  (nothing, the_most) =
    (List.filled(rows.size, 0), balances.map(it => if it is none { 0 } else { 80 }))
  expect missing(capacity, stretches, asked) == missing(capacity, stretches, nothing) - asked.sum()
  expect missing(capacity, stretches, asked) == missing(capacity, stretches, the_most)
}

// ## A village with two stops

fn stretches_needing(liters: [Liters]) -> List<Stretch> {
  liters.map(needed => Stretch { waiting: 0, needed })
}

test "a village that's called at twice is asked for no more than one that's called at once" {
  expect suggest(60, stretches_needing([0, 0, 40]), [0, 1, 0], [0, 0]) == [20, 20, 0]
}

// The owner has settled this (NOTES.md). Only the first village can help with the last stretch.
test "an ask going up isn't taken back when the village is then asked coming down" {
  expect suggest(20, stretches_needing([0, 20, 20]), [0, 1, 0], [0, 0]) == [10, 10, 20]
}

// ## Judged by the year's giving, once everyone has done as they were asked

// `given` is from an earlier round, and `needed` is none if this round doesn't stop there.
data DrawnVillage { households: Households, given: Few, needed: Few?, pledge: Few? }

data DrawnYear {
  villages: List<(Text, Village)> = [],
  earlier: Round,
  round: Round,
  pledged: Map<Visit, Liters> = Map(),
}

fn DrawnYear.new(drawn: [DrawnVillage]) -> DrawnYear {
  plan = Plan { ..lent_plan(), capacity: 120, stops: [], needed_home: 80 }
  var year = DrawnYear { earlier: Round { plan }, round: Round { plan } }
  for i, village in drawn {
    id: Text = "{i}"
    year.villages.push((id, Village { name: id, households: village.households }))
    year.earlier.receipts[up(id)] = SavedReceipt { given: village.given }
    if village.needed is some(needed) {
      year.round.plan.stops.push(Stop { village_id: id, needed })
    }

    if village.pledge is some(liters) { year.pledged[up(id)] = liters }
  }

  year
}

// The boat comes to the first `count` stops, where it's given what fits of each pledge, and `more`.
fn after_stops(forecast: Forecast, count: Int, more: [Int]) -> Round {
  var round = copy forecast.round
  for at, stop in forecast.round.plan.stops[..count] {
    given = forecast.passages[at + 1].loaded + (more.get(at) else 0)
    round.receipts[stop.visit()] = SavedReceipt { given }
  }

  round
}

test "nobody is asked for fuel that could come from a village that ends up much farther behind" (
  drawn: List<DrawnVillage>,
  progress: u8,
) {
  DrawnYear { villages, earlier, round, pledged } = DrawnYear(drawn)
  stops = round.plan.stops
  passed = progress % (stops.size + 1)
  forecast = Forecast(after_stops(Forecast(round, pledged), passed, []), pledged)
  asked = forecast.asks(shares.standings(villages, [earlier, forecast.round], 2027))

  at_the_end = shares.standings(villages, [earlier, after_stops(forecast, stops.size, asked)], 2027)
  balances = stops.map(it => shares.balance_of(at_the_end, it.village_id))
  for giver in 0..stops.size {
    for other in passed..stops.size {
      if asked[giver] == 0 or pledged.get(stops[other].visit()) == 0 { continue }
      var swapped: List<Int> = [0] + asked
      swapped[giver + 1] -= 1
      swapped[other + 1] += 1
      still_missing = missing(round.plan.capacity, forecast.stretches, swapped)
      if still_missing == forecast.missing() - asked.sum() {
        expect balances[giver] <= balances[other] + 5
      }
    }
  }
}

// ## Beside a slow model

// Either stop may be left out. `hands_over` and `bought` are marked if the boat has got that far,
// and they fit.
data DrawnStop { needed: Few, pledge: Few?, hands_over: Few?, bought: Few? }
data TwoWayVillage { households: Households, given: Few, up: DrawnStop?, down: DrawnStop? }

fn DrawnYear.both_ways(drawn: [TwoWayVillage], progress: u8) -> DrawnYear {
  var year = DrawnYear(drawn.map(it => DrawnVillage {
    households: it.households,
    given: it.given,
    needed: none,
    pledge: none,
  }))

  var calls = List<(Visit, DrawnStop?)>()
  for i, village in drawn { calls.push((up("{i}"), village.up)) }
  for i, village in reverse drawn { calls.push((down("{i}"), village.down)) }
  for at, (visit, call) in calls {
    stop = call else continue
    year.round.plan.stops.push(Stop {
      village_id: visit.village_id,
      way: visit.way,
      needed: stop.needed,
    })

    if stop.pledge is some(liters) { year.pledged[visit] = liters }
    if at < progress % (calls.size + 1) and stop.hands_over is some(liters) {
      year.round.receipts[visit] = SavedReceipt { given: liters, bought: stop.bought else 0 }
      if year.round.first_overflow() is not none {
        year.round.receipts[visit] = SavedReceipt { given: 0 }
      }
    }
  }

  year
}

// Deals the asks as NOTES.md says to, and finds what would help by trying it. What was bought is
// aboard, but adds to no village's balance and to no share.
fn slow_asks(year: DrawnYear) -> List<Int> {
  forecast = Forecast(year.round, year.pledged)
  stops = year.round.plan.stops
  open = List.filled_by(stops.size, at => at).filter(at => {
    stops[at..].all(it => not year.round.receipts.has(it.visit()))
      and year.pledged.get(stops[at].visit()) != 0
  })

  var asked = List.filled(stops.size, 0), the_most = List.filled(stops.size, 0)
  for at in open { the_most[at] = year.round.plan.capacity }
  standings = shares.standings(year.villages, [year.earlier], 2027)
  gifts = gifts_by_stop(forecast)
  in_all = gifts.sum() + forecast.missing() - still_missing(forecast, the_most)
  after = shares.with_shares_after(standings, in_all)
  loop {
    helpful = open.filter(at => made_up(forecast, asked, at, 1) > 0)
    next = helpful.min_by(at => {
      var balance = shares.balance_of(after, stops[at].village_id)
      for i, stop in stops {
        if stop.village_id == stops[at].village_id { balance += gifts[i] + asked[i] }
      }

      (balance, at)
    }) else return asked

    asked[next] += made_up(forecast, asked, next, 5)
  }
}

// What the village gave at each stop, or else what fits of its pledge.
fn gifts_by_stop(forecast: Forecast) -> List<Int> {
  stops = forecast.round.plan.stops
  List.filled_by(stops.size, at => {
    Int(forecast.round.receipts.get(stops[at].visit())?.given else forecast.passages[at + 1].loaded)
  })
}

fn still_missing(forecast: Forecast, asked: [Int]) -> Int {
  missing(forecast.round.plan.capacity, forecast.stretches, [0] + asked)
}

fn made_up(forecast: Forecast, asked: [Int], at: Int, liters: Int) -> Int {
  var more: List<Int> = asked
  more[at] += liters
  still_missing(forecast, asked) - still_missing(forecast, more)
}

test "the asks are dealt as the slow model deals them, at any point of a round that comes back" (
  drawn: [TwoWayVillage; 6],
  progress: u8,
) {
  year = DrawnYear.both_ways(drawn, progress)
  standings = shares.standings(year.villages, [year.earlier, year.round], 2027)
  expect Forecast(year.round, year.pledged).asks(standings) == slow_asks(year)
}

test "what comes from the villages is their gifts and pledges, whatever was bought" (
  drawn: [TwoWayVillage; 6],
  progress: u8,
) {
  year = DrawnYear.both_ways(drawn, progress)
  forecast = Forecast(year.round, year.pledged)
  expect forecast.from_villages() == gifts_by_stop(forecast).sum()
}
