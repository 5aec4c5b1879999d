// What everyone is shown about the rounds. All the sums are done here, and none on the page.
import fields
import time { Date }
import server/backend { User }
import ./access
import ./account
import ./plan { Plan, Stop }
import ./pledges { Offer }
import ./round { Round, Status }
import ./state { State }
import ./supply
import ./supply { Liters, Passage, Stretch }

pub data StretchReport { from: Text, to: Text, needed: Liters, passage: Passage }

pub data ShownPledge { offer: Offer, author: Text, at: Moment }

pub data StopReport {
  key village_id: Text,
  name: Text,
  day: Date?,
  room: Int,         // How much more the boat could hold when it arrives.
  left_behind: Int,  // How much of what's waiting won't fit.
  pledge: ShownPledge?,
  received: Liters?,
  is_passed: Bool,
  may_pledge: Bool,
}

pub data Report {
  id: Text,
  plan: Plan,
  status: Status,
  stops: List<StopReport>,
  stretches: List<StretchReport>,  // Stretch `i` ends at stop `i`, and the last at home.
  first_short: Int?,               // A position in `stretches`.
  needed: Int,
  loaded_on_the_way: Int,
  received: Int,
  missing: Int,
}

pub data Summary {
  key id: Text,
  name: Text,
  leaves: Date,
  status: Status,
  needed: Int,
  received: Int,
  missing: Int,
}

pub Summary is fields.Fields

export query one(user: User, db: State, id: Text) -> Report {
  report(db, user, id, access.one_round(db, user, id))
}

// The open rounds, with the first to leave first.
export query upcoming(user: User, db: State) -> List<Report> {
  open = access.all_rounds(db, user).filter(((_, round)) => round.status is :open)
  open.map(((id, round)) => report(db, user, id, round)).sorted_by(it => it.plan.leaves)
}

// The latest to leave comes first.
export query list(user: User, db: State) -> List<Summary> {
  summaries = access.all_rounds(db, user).map(((id, round)) => {
    Report { plan, status, needed, received, missing, .. } = report(db, user, id, round)
    Summary { id, name: plan.name, leaves: plan.leaves, status, needed, received, missing }
  })

  summaries.sorted_by(it => it.leaves).reversed()
}

// The plan that was made most recently, for the next one to begin from.
export query last_plan(user: User, db: State) -> Plan? {
  access.all_rounds(db, user).last().map(((_, round)) => copy round.plan)
}

data Forecast { id: Text, round: Round, stretches: List<Stretch>, passages: List<Passage> }

fn Forecast.new(db: State, id: Str, round: Round) -> Forecast {
  stretches = round.stretches(db.pledged(id))
  Forecast { id, round, stretches, passages: supply.follow(round.plan.capacity, stretches) }
}

fn report(db: State, user: User, id: Str, round: Round) -> Report {
  forecast = Forecast(db, id, round)
  Forecast { stretches, passages, .. } = forecast
  places = place_names(db, round.plan)
  Report {
    id,
    plan: round.plan,
    status: round.status,
    stops: List.filled_by(round.plan.stops.size, at => stop_report(db, user, forecast, at)),
    stretches: List.filled_by(stretches.size, at => StretchReport {
      from: places[at],
      to: places[at + 1],
      needed: stretches[at].needed,
      passage: passages[at],
    }),
    first_short: supply.first_short(passages),
    needed: stretches.sum(it => Int(it.needed)),
    loaded_on_the_way: passages[1..].sum(it => Int(it.loaded)),
    received: round.total_received(),
    missing: passages.sum(it => Int(it.missing)),
  }
}

fn stop_report(db: State, user: User, forecast: Forecast, at: Int) -> StopReport {
  Forecast { id, round, stretches, passages } = forecast
  Stop { village_id, day, .. } = round.plan.stops[at]
  StopReport {
    village_id,
    name: db.village_name(village_id),
    day,
    room: round.plan.capacity - passages[at].left,
    left_behind: stretches[at + 1].waiting - passages[at + 1].loaded,
    pledge: db.pledges.get((id, village_id)).map(it => ShownPledge {
      offer: Offer(it),
      author: account.name_of(db, it.author_id),
      at: it.at,
    }),
    received: round.received.get(village_id),
    is_passed: at < round.stops_passed(),
    may_pledge: access.pledge_refusal(db, user.id, id, village_id) is none,
  }
}

// Home, each stop, and home again.
fn place_names(db: State, plan: Plan) -> List<Text> {
  var names: List<Text> = [plan.home]
  for stop in plan.stops { names.push(db.village_name(stop.village_id)) }
  names.push(plan.home)
  names
}
