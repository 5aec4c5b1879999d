// What the priest does to a round.
import calls { Edit }
import server/backend { Tx }
import ./access
import ./plan { Plan }
import ./receipts { save_round }
import ./round { Round }
import ./state { State }

export mutation add(edit db: State, edit tx: Tx, plan: Plan) -> Text {
  access.check_priest(tx, "plan a round")
  check_plan(db, plan)
  id = tx.new_id()
  save_round(edit db, id, Round { plan })
  id
}

export mutation replan(edit db: State, edit tx: Tx, id: Text, change: Edit<Plan>) -> Plan {
  var round = access.round_to_change(db, tx, id, "change a round's route")
  round.plan = change.over(round.plan)
  check_plan(db, round.plan)
  save_round(edit db, id, round)
  round.plan
}

fn check_plan(db: State, plan: Plan) {
  if not db.has_villages_of(plan) {
    fail calls.invalid("A village on this route has been removed. Take it off the route.")
  }

  plan.check()
}
