// What everyone is shown about the rounds.
import fields
import time { Date }
import server/backend { User }
import ../share/receipt { Receipt }
import ../share/units { Liters }
import ../share/visit { Visit, Way, shown_way_home }
import ./access
import ./account
import ./entered_plan { EnteredPlan }
import ./forecast { Forecast }
import ./giving
import ./plan { Plan }
import ./pledges { Offer }
import ./report_spec
import ./round { Round, Status }
import ./shares
import ./state { State, pledge_key }
import ./supply
import ./supply { Passage }
import ./what_if

part proofs/reports

// Here and in a stop, `shown_way` is none on a round that only stops going up.
pub data StretchReport { from: Text, to: Text, shown_way: Way?, needed: Liters, passage: Passage }

pub data ShownPledge { offer: Offer, author: Text, at: Moment }

pub data StopReport {
  key visit: Visit,
  name: Text,
  shown_way: Way?,
  day: Date?,
  room: Int,         // How much more the boat could hold when it arrives.
  left_behind: Int,  // How much of what's waiting won't fit.
  pledge: ShownPledge?,
  receipt: Receipt?,
  balance: Int,  // How far ahead of its share the village is, in the round's year.
  asked: Int,    // How many more liters it might be asked for.
  is_passed: Bool,
  may_pledge: Bool,
}

pub data Report {
  id: Text,
  plan: Plan,
  status: Status,
  stops: List<StopReport>,
  stretches: List<StretchReport>,  // Stretch `i` ends at stop `i`, and the last at home.
  first_short: Int?,               // A position in `stretches`.
  next_short: Int?,                // The first of those that the boat hasn't finished.
  needed: Int,
  from_villages: Int,  // What they gave, and what fits of the pledges that still count.
  received: Int,       // Just what they gave.
  bought: Int,
  missing: Int,
  beyond_help: Int,  // How much of that no village could make up.
}

pub data Summary {
  key id: Text,
  name: Text,
  leaves: Date,
  status: Status,
  needed: Int,
  received: Int,
  missing: Int,
}

pub Summary is fields.Fields

export query one(user: User, db: State, id: Text) -> Report {
  claim succeeds == (db.rounds.row(id) is not none)
  claim if succeeds { result.id == id and report_spec.is_true(result, db) }

  report(db, user, id, access.one_round(db, user, id))
}

// The open rounds, with the first to leave first.
export query upcoming(user: User, db: State) -> List<Report> {
  claim succeeds
    and every shown in result { shown.status is :open and report_spec.is_true(shown, db) }
  claim succeeds and every id: Text {
    if db.rounds.row(id)?.status == Status.open {
      any shown in result { shown.id == id }
    }
  }

  claim succeeds
    and every i in 1..result.size { result[i - 1].plan.leaves <= result[i].plan.leaves }

  open = access.all_rounds(db, user).filter(((_, round)) => round.status is :open)

  // No open round is lost on the way to `open`.
  prove every id: Text {
    if db.rounds.row(id)?.status == Status.open {
      any row in open { row.0 == id }
    }
  }

  reports = open.map(((id, round)) => report(db, user, id, round))
  prove every i in 0..open.size { reports[i].id == open[i].0 }
  reports.sorted_by(it => it.plan.leaves)
}

// The latest to leave comes first.
export query list(user: User, db: State) -> List<Summary> {
  claim succeeds and every shown in result { report_spec.is_true_summary(shown, db) }

  summaries = access.all_rounds(db, user).map(((id, round)) => summary(db, id, round))
  summaries.sorted_by(it => it.leaves).reversed()
}

export query plan_to_edit(user: User, db: State, id: Text) -> EnteredPlan {
  EnteredPlan(access.one_round(db, user, id).plan)
}

// The plan that was made most recently, for the next one to begin from.
export query last_plan(user: User, db: State) -> EnteredPlan? {
  access.all_rounds(db, user).last().map(((_, round)) => EnteredPlan(round.plan))
}

fn summary(db: State, id: Str, round: Round) -> Summary {
  claim if identical(db.rounds.row(id), some(round)) { report_spec.is_true_summary(result, db) }

  forecast = Forecast(round, db.pledged(id))
  proof follows_saved_rows(forecast, db, id)
  Summary {
    id,
    name: round.plan.name,
    leaves: round.plan.leaves,
    status: round.status,
    needed: forecast.needed(),
    received: round.total_received(),
    missing: forecast.missing(),
  }
}

fn report(db: State, user: User, id: Str, round: Round) -> Report {
  claim result.id == id and result.status == round.status
  claim if identical(db.rounds.row(id), some(round)) { report_spec.is_true(result, db) }

  forecast = Forecast(round, db.pledged(id))
  proof follows_saved_rows(forecast, db, id)
  stops = stop_reports(db, user, id, forecast)
  Report {
    id,
    plan: round.plan,
    status: round.status,
    stops,
    stretches: stretch_reports(forecast, stops),
    first_short: supply.first_short(forecast.passages),
    next_short: supply.first_short(forecast.passages, from: round.stops_passed()),
    needed: forecast.needed(),
    from_villages: forecast.from_villages(),
    received: round.total_received(),
    bought: round.total_bought(),
    missing: forecast.missing(),
    beyond_help: forecast.missing() - stops.sum(it => it.asked),
  }
}

fn stop_reports(db: State, user: User, id: Str, forecast: Forecast) -> List<StopReport> {
  proved require is_forecast_of(forecast, db, id)
  claim report_spec.shows_the_stops(result, db, id, forecast.round)
  claim report_spec.asks_what_helps(result.map(it => it.asked), db, id, forecast.round)

  proof follows_saved_rows(forecast, db, id)
  round = forecast.round
  standings = giving.standings_in(db, user, round.plan.leaves.year)
  asks = forecast.asks(standings)
  prove report_spec.asks_what_helps(asks, db, id, round)
  stops = List.filled_by(round.plan.stops.size, at => {
    stop = round.plan.stops[at]
    visit = stop.visit()
    StopReport {
      visit,
      name: db.village_name(stop.village_id),
      shown_way: round.plan.shown_way(stop.way),
      day: stop.day,
      room: forecast.room_at(at),
      left_behind: forecast.left_behind_at(at),
      pledge: shown_pledge(db, id, visit),
      receipt: round.receipt_at(visit),
      balance: shares.balance_of(standings, stop.village_id),
      asked: asks[at],
      is_passed: at < round.stops_passed(),
      may_pledge: access.pledge_refusal(db, user.id, id, visit) is none,
    }
  })

  prove stops.map(it => it.asked) == asks
  stops
}

fn shown_pledge(db: State, round_id: Str, visit: Visit) -> ShownPledge? {
  pledge = try db.pledges.get(pledge_key(round_id, visit))
  ShownPledge { offer: Offer(pledge), author: account.name_of(db, pledge.author_id), at: pledge.at }
}

fn stretch_reports(forecast: Forecast, stops: [StopReport]) -> List<StretchReport> {
  home = forecast.round.plan.home
  way_home = shown_way_home(forecast.round.plan.comes_back())
  List.filled_by(forecast.stretches.size, at => StretchReport {
    from: if at == 0 { home } else { stops[at - 1].name },
    to: if at == stops.size { home } else { stops[at].name },
    shown_way: if at == stops.size { way_home } else { stops[at].shown_way },
    needed: forecast.stretches[at].needed,
    passage: forecast.passages[at],
  })
}
