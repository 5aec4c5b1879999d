// What a report has to say, given the saved rows. It's for proofs only, and is written from
// NOTES.md without the code's helpers, so that a mistake in one of those can't change both.
import ./reports { Report }
import ./round { Round }
import ./state { State }
import ./supply { Liters, Stretch }
import ./what_if { WhatIf }

pub spec fn is_true(report: Report, db: State) -> Bool {
  round = db.rounds.row(report.id) else return false
  trip = saved_trip(db, report.id, round)
  report.plan == round.plan
    and report.status == round.status
    and shows_the_fuel(report, trip)
    and marks_first_short(report, trip)
}

spec fn shows_the_fuel(report: Report, trip: WhatIf) -> Bool {
  report.missing == trip.total_missing()
    and report.stretches.size == trip.stretches.size
    and every i, stretch in report.stretches {
      stretch.needed == trip.needed(i) and trip.has_passage(i, stretch.passage)
    }
}

// Rule 3. If no stretch is marked, none is short.
spec fn marks_first_short(report: Report, trip: WhatIf) -> Bool {
  is_short = if report.first_short is some(at) {
    0 <= at < trip.stretches.size and trip.missing(at) > 0
  }

  is_short and every i in 0..(report.first_short else trip.stretches.size) { trip.missing(i) == 0 }
}

// ## The fuel that counts

// Rule 1. Stretch `at` leaves stop `at - 1`, with that village's fuel, and ends at stop `at`.
pub spec fn saved_trip(db: State, id: Str, round: Round) -> WhatIf {
  plan = round.plan
  stretches = range_list(0, plan.stops.size + 1).map(at => Stretch {
    waiting: if at == 0 { plan.starting_fuel } else { fuel_at(db, id, round, at - 1) },
    needed: plan.stops.get(at)?.needed else plan.needed_home,
  })

  WhatIf { capacity: plan.capacity, stretches, extra: [] }
}

spec fn fuel_at(db: State, id: Str, round: Round, at: Int) -> Liters {
  stop = round.plan.stops.get(at) else return 0
  if is_passed(round, at) {
    round.received.get(stop.village_id) else 0
  } else {
    db.pledges.row((id, stop.village_id))?.liters else 0
  }
}

pub spec fn is_passed(round: Round, at: Int) -> Bool {
  round.status is not :open
    or any i, stop in round.plan.stops { i >= at and round.received.has(stop.village_id) }
}
