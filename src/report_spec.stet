// What a report has to say, given the saved rows. It's for proofs only, and is written from
// NOTES.md without the code's helpers, so that a mistake in one of those can't change both.
import ../share/units { Liters }
import ../share/visit { Visit, Way }
import ./plan { Plan, Stop }
import ./reports { Report, StopReport, Summary }
import ./round { Round, SavedReceipt }
import ./state { State }
import ./supply { Stretch }
import ./what_if { WhatIf }

pub spec fn is_true(report: Report, db: State) -> Bool {
  round = db.rounds.row(report.id) else return false
  trip = saved_trip(db, report.id, round)
  report.plan == round.plan
    and report.status == round.status
    and shows_the_fuel(report, trip)
    and tells_gifts_from_bought(report, round)
    and marks_first_short(report, trip)
    and names_next_short(report, trip)
    and shows_the_stops(report.stops, db, report.id, round)
    and names_the_stretches(report)
    and asks_what_helps(report.stops.map(it => it.asked), db, report.id, round)
    and report.beyond_help == trip.given([0] + report.stops.map(it => it.asked)).total_missing()
}

pub spec fn is_true_summary(summary: Summary, db: State) -> Bool {
  round = db.rounds.row(summary.id) else return false
  summary.name == round.plan.name
    and summary.status == round.status
    and summary.received == round.receipts.values().sum(it => Int(it.given))
    and summary.missing == saved_trip(db, summary.id, round).total_missing()
}

spec fn shows_the_fuel(report: Report, trip: WhatIf) -> Bool {
  report.missing == trip.total_missing()
    and report.stretches.size == trip.stretches.size
    and every i, stretch in report.stretches {
      stretch.needed == trip.needed(i) and trip.has_passage(i, stretch.passage)
    }
}

// Rule 14, in a round's totals.
spec fn tells_gifts_from_bought(report: Report, round: Round) -> Bool {
  report.received == round.receipts.values().sum(it => Int(it.given))
    and report.bought == round.receipts.values().sum(it => Int(it.bought))
    and report.from_villages + report.bought
      == report.stretches[1..].sum(it => Int(it.passage.loaded))
}

// Rule 3. If no stretch is marked, none is short.
spec fn marks_first_short(report: Report, trip: WhatIf) -> Bool {
  is_short = if report.first_short is some(at) {
    0 <= at < trip.stretches.size and trip.missing(at) > 0
  }

  is_short and every i in 0..(report.first_short else trip.stretches.size) { trip.missing(i) == 0 }
}

// A shortage that's behind the boat doesn't hide one that's still to come.
spec fn names_next_short(report: Report, trip: WhatIf) -> Bool {
  is_short = if report.next_short is some(at) { is_short_ahead(report, trip, at) }
  is_short and every i in 0..(report.next_short else trip.stretches.size) {
    not is_short_ahead(report, trip, i)
  }
}

spec fn is_short_ahead(report: Report, trip: WhatIf, at: Int) -> Bool {
  0 <= at < trip.stretches.size and trip.missing(at) > 0 and report.stops.get(at)?.is_passed != true
}

pub spec fn shows_the_stops(stops: [StopReport], db: State, id: Str, round: Round) -> Bool {
  trip = saved_trip(db, id, round)
  stops.size == round.plan.stops.size and every i, stop in stops {
    stop.visit.village_id == round.plan.stops[i].village_id
      and stop.visit.way == round.plan.stops[i].way
      and db.villages.row(stop.visit.village_id)?.name == stop.name
      and stop.shown_way == shown_way(round.plan, round.plan.stops[i].way)
      and stop.day == round.plan.stops[i].day
      and stop.pledge?.offer.liters == pledged_at(db, id, round.plan.stops[i])
      and stop.receipt?.given == saved_at(round, round.plan.stops[i])?.given
      and stop.receipt?.bought == shown_as_bought(round, round.plan.stops[i])
      and stop.is_passed == is_passed(round, i)
      and stop.room == trip.capacity - trip.carried(i + 1)
      and stop.left_behind == trip.waiting(i + 1) - trip.loaded(i + 1)
  }
}

// Nothing is shown where nothing was bought.
spec fn shown_as_bought(round: Round, stop: Stop) -> Liters? {
  receipt = try saved_at(round, stop)
  if receipt.bought == 0 { none } else { receipt.bought }
}

spec fn names_the_stretches(report: Report) -> Bool {
  report.stretches.size == report.stops.size + 1
    and report.stretches[0].from == report.plan.home
    and report.stretches[report.stops.size].to == report.plan.home
    and report.stretches[report.stops.size].shown_way == shown_way(report.plan, :down)
    and every i, stop in report.stops {
      report.stretches[i].to == stop.name
        and report.stretches[i + 1].from == stop.name
        and report.stretches[i].shown_way == stop.shown_way
    }
}

spec fn shown_way(plan: Plan, way: Way) -> Way? {
  if every stop in plan.stops { stop.way is :up } { none } else { way }
}

// Rule 11. `asked` is by stop.
pub spec fn asks_what_helps(asked: [Int], db: State, id: Str, round: Round) -> Bool {
  trip = saved_trip(db, id, round)
  as_asked = trip.given([0] + asked)
  all_fits = every i, liters in asked {
    liters >= 0 and as_asked.loaded(i + 1) == trip.loaded(i + 1) + liters
  }

  all_is_needed = as_asked.total_missing() == trip.total_missing() - asked.sum()
  covers_most = every other: List<Int> {
    if could_be_asked(other, db, id, round) {
      as_asked.total_missing() <= trip.given(other).total_missing()
    }
  }

  could_be_asked([0] + asked, db, id, round) and all_fits and all_is_needed and covers_most
}

// `extra` is by stretch. None can come from home, a stop that's passed, or one that pledged 0.
spec fn could_be_asked(extra: [Int], db: State, id: Str, round: Round) -> Bool {
  extra.size == round.plan.stops.size + 1 and extra[0] == 0 and every i, stop in round.plan.stops {
    if is_passed(round, i) or pledged_at(db, id, stop) == 0 { extra[i + 1] == 0 }
  }
}

// ## The fuel that counts

// Rule 1. Stretch `at` leaves stop `at - 1`, with that stop's fuel, and ends at stop `at`.
pub spec fn saved_trip(db: State, id: Str, round: Round) -> WhatIf {
  plan = round.plan
  stretches = range_list(0, plan.stops.size + 1).map(at => Stretch {
    waiting: if at == 0 { plan.starting_fuel } else { fuel_at(db, id, round, at - 1) },
    needed: plan.stops.get(at)?.needed else plan.needed_home,
  })

  WhatIf { capacity: plan.capacity, stretches, extra: [] }
}

spec fn fuel_at(db: State, id: Str, round: Round, at: Int) -> Size {
  stop = round.plan.stops.get(at) else return 0
  if is_passed(round, at) {
    receipt = saved_at(round, stop) else return 0
    Size(receipt.given) + receipt.bought
  } else {
    pledged_at(db, id, stop) else 0
  }
}

spec fn pledged_at(db: State, id: Str, stop: Stop) -> Liters? {
  db.pledges.row((id, stop.village_id, stop.way.name))?.liters
}

spec fn saved_at(round: Round, stop: Stop) -> SavedReceipt? {
  round.receipts.get(Visit { village_id: stop.village_id, way: stop.way })
}

pub spec fn is_passed(round: Round, at: Int) -> Bool {
  round.status is not :open
    or any i, stop in round.plan.stops { i >= at and saved_at(round, stop) is not none }
}
