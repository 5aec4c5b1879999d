// What the priest does to a round.
import calls { Edit, Seen }
import server/backend { Tx }
import ../share/visit { with_way }
import ./access
import ./entered_plan { EnteredPlan, is_same_plan }
import ./plan { Plan }
import ./round { Round, Status }
import ./state { State }

export mutation add(edit db: State, edit tx: Tx, entered: EnteredPlan) -> Text {
  claim if succeeds {
    db.rounds.row(result) is some(now)
      and is_same_plan(now.plan, entered)
      and identical(now, Round { plan: now.plan, status: :open, receipts: Map() })
      and (old db).rounds.row(result) is none
      and db.rounds.differs_only_at((old db).rounds, result)
  }

  access.check_priest(tx, "plan a round")
  plan = checked_plan(db, entered)
  (id, round) = (tx.new_id(), Round { plan })
  check_receipts(db, round)
  db.rounds.insert(id, round)
  id
}

export mutation replan(
  edit db: State,
  edit tx: Tx,
  id: Text,
  change: Edit<EnteredPlan>,
) -> EnteredPlan {
  // No village gains or loses received fuel by a change of plan.
  claim every seen: EnteredPlan, entered: EnteredPlan {
    if succeeds and identical(change, Edit.of(seen, entered)) {
      (old db).rounds.row(id) is some(was)
        and db.rounds.row(id) is some(now)
        and is_same_plan(now.plan, entered)
        and now == Round { ..was, plan: now.plan }
    }
  }

  claim db.rounds.differs_only_at((old db).rounds, id)

  var round = access.round_to_change(db, tx, id, "change a round's route")
  round.plan = checked_plan(db, change.over(EnteredPlan(round.plan)))
  save_round(edit db, id, round)
  EnteredPlan(round.plan)
}

// What the priest saw of a round when he chose to close or reopen it.
pub data Progress { id: Text, status: Status, received: Int, bought: Int }

export mutation set_status(edit db: State, edit tx: Tx, seen: Seen<Progress>, status: Status) {
  claim if succeeds {
    (old db).rounds.row(seen.value.id) is some(was)
      and identical(db.rounds.row(seen.value.id), some(Round { ..was, status }))
  }

  claim db.rounds.differs_only_at((old db).rounds, seen.value.id)

  id = seen.value.id
  round = access.round_to_open_or_close(db, tx, id)
  seen.check_unchanged(Progress {
    id,
    status: round.status,
    received: round.total_received(),
    bought: round.total_bought(),
  })

  if status is not :open and status != round.status { access.check_open(round) }
  save_round(edit db, id, Round { ..round, status })
}

fn checked_plan(db: State, entered: EnteredPlan) -> Plan {
  plan = entered.to_plan()
  if not db.has_villages_of(plan) {
    fail calls.invalid("A village on this route has been removed. Take it off the route.")
  }

  plan.check()
  entered.check_days()
  plan
}

pub fn save_round(edit db: State, id: Str, round: Round) {
  check_receipts(db, round)
  db.rounds.put(id, round)
}

// Refuses a round that disagrees with the fuel that's been received or bought on it.
fn check_receipts(db: State, round: Round) {
  if round.status is :canceled and round.total_received() > 0 {
    fail calls.invalid("Fuel has been received on this round, so finish it instead.")
  }

  if round.status is :canceled and round.total_bought() > 0 {
    fail calls.invalid("Fuel has been bought on this round, so finish it instead.")
  }

  if round.receipt_off_route() is some(visit) {
    way = round.plan.shown_way(visit.way)
    stop = if way is none { "A village" } else { with_way(db.village_name(visit.village_id), way) }
    fail calls.invalid("{stop} has to stay on the route once its fuel is marked as received.")
  }

  if round.first_overflow() is some(overflow) {
    visit = overflow.visit
    name = with_way(db.village_name(visit.village_id), round.plan.shown_way(visit.way))
    marked = if round.total_bought() > 0 { "received and bought" } else { "received" }
    fail calls.invalid(
      "That would overfill the boat at {name}, where it has room for {overflow.room} L. Check the liters {marked}, and those in the plan."
    )
  }
}
