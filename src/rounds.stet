// What the priest does to a round.
import calls { Edit }
import server/backend { Tx }
import ./access
import ./plan { Plan }
import ./round { Round }
import ./state { State }

export mutation add(edit db: State, edit tx: Tx, plan: Plan) -> Text {
  access.check_priest(tx, "plan a round")
  check_plan(db, plan)
  id = tx.new_id()
  db.rounds.insert(id, Round { plan })
  id
}

export mutation replan(edit db: State, edit tx: Tx, id: Text, change: Edit<Plan>) -> Plan {
  var round = access.round_to_change(db, tx, id, "change a round's route")
  round.plan = change.over(round.plan)
  check_plan(db, round.plan)
  db.rounds.put(id, round)
  round.plan
}

fn check_plan(db: State, plan: Plan) {
  if not db.has_villages_of(plan) {
    fail calls.invalid("A village on this route has been removed. Take it off the route.")
  }

  plan.check()
}
