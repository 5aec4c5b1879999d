// What everyone is shown about the rounds. All the sums are done here, and none on the page.
import fields
import time { Date }
import server/backend { User }
import ./access
import ./plan { Plan }
import ./round { Round }
import ./state { State }
import ./supply
import ./supply { Liters, Passage }

pub data StretchReport { from: Text, to: Text, waiting: Liters, needed: Liters, passage: Passage }

pub data Report {
  id: Text,
  plan: Plan,
  stretches: List<StretchReport>,
  first_short: Int?,  // A position in `stretches`.
  needed: Int,
  missing: Int,
}

pub data Summary { key id: Text, name: Text, leaves: Date, needed: Int, missing: Int }
pub Summary is fields.Fields

export query one(user: User, db: State, id: Text) -> Report {
  report(db, id, access.one_round(db, user, id))
}

// The latest to leave comes first.
export query list(user: User, db: State) -> List<Summary> {
  summaries = access.all_rounds(db, user).map(((id, round)) => {
    Report { plan, needed, missing, .. } = report(db, id, round)
    Summary { id, name: plan.name, leaves: plan.leaves, needed, missing }
  })

  summaries.sorted_by(it => it.leaves).reversed()
}

// The plan that was made most recently, for the next one to begin from.
export query last_plan(user: User, db: State) -> Plan? {
  access.all_rounds(db, user).last().map(((_, round)) => copy round.plan)
}

fn report(db: State, id: Str, round: Round) -> Report {
  stretches = round.stretches()
  passages = supply.follow(round.plan.capacity, stretches)
  places = place_names(db, round.plan)
  Report {
    id,
    plan: round.plan,
    stretches: List.filled_by(stretches.size, at => StretchReport {
      from: places[at],
      to: places[at + 1],
      waiting: stretches[at].waiting,
      needed: stretches[at].needed,
      passage: passages[at],
    }),
    first_short: supply.first_short(passages),
    needed: stretches.sum(it => Int(it.needed)),
    missing: passages.sum(it => Int(it.missing)),
  }
}

// Home, each stop, and home again.
fn place_names(db: State, plan: Plan) -> List<Text> {
  var names: List<Text> = [plan.home]
  for stop in plan.stops { names.push(db.village_name(stop.village_id)) }
  names.push(plan.home)
  names
}
