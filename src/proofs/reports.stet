// Why the reports meet report_spec.stet.
part of reports

spec fn is_forecast_of(forecast: Forecast, db: State, id: Str) -> Bool {
  every visit: Visit {
    forecast.pledged.get(visit) == db.pledges.row((id, visit.village_id, visit.way.name))?.liters
  }
}

proof fn follows_saved_rows(forecast: Forecast, db: State, id: Str) {
  require is_forecast_of(forecast, db, id)

  spec round = forecast.round
  claim every i in 0..round.plan.stops.size {
    report_spec.is_passed(round, i) == (i < round.stops_passed())
  }

  claim forecast.as_pledged() == report_spec.saved_trip(db, id, round)
  claim forecast.as_pledged().is_shown_by(forecast.passages)

  // The passages come from supply.follow, which agrees with the model.
  what_if.follow_agrees(forecast.as_pledged(), forecast.stretches, forecast.passages)
}
