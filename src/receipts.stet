// The priest marks the fuel that a village has really handed over, with or without a pledge.
import calls { Edit, Seen }
import server/backend { Tx }
import ../share/visit { Visit }
import ./access
import ./round { Receipt, Round }
import ./rounds { save_round }
import ./state { State }
import ./supply { Liters }

// The liters are none until the fuel has first been marked. Marking it again corrects them.
export mutation mark(
  edit db: State,
  edit tx: Tx,
  round_id: Text,
  visit: Visit,
  change: Edit<Liters?>,
) -> Liters? {
  // The village is credited with just the liters that the priest entered.
  claim every seen: Liters?, entered: Liters? {
    if succeeds and identical(change, Edit.of(seen, entered)) {
      is_marked(old db, db, round_id, visit, entered)
    }
  }

  var round = access.round_to_change(db, tx, round_id, "mark fuel as received")
  if not round.plan.makes(visit) { fail calls.invalid("This round doesn't stop there.") }
  liters = change.over(round.received.get(visit)?.given)
    else fail calls.invalid("Enter the liters, or 0 if there were none.")
  round.received[visit] = Receipt { given: liters }
  save_round(edit db, round_id, round)
  liters
}

// This is for fuel that was marked by mistake. The stop's pledge then counts again.
export mutation unmark(
  edit db: State,
  edit tx: Tx,
  round_id: Text,
  visit: Visit,
  seen: Seen<Liters?>,
) {
  claim if succeeds { is_marked(old db, db, round_id, visit, none) }

  var round = access.round_to_change(db, tx, round_id, "mark fuel as received")
  seen.check_unchanged(round.received.swap_remove(visit)?.given)
  save_round(edit db, round_id, round)
}

// This stop's fuel on this round is now `liters`, and nothing else about any round has changed.
spec fn is_marked(
  before: State,
  after: State,
  round_id: Str,
  visit: Visit,
  liters: Liters?,
) -> Bool {
  was = before.rounds.row(round_id) else return false
  now = after.rounds.row(round_id) else return false
  after.rounds.differs_only_at(before.rounds, round_id)
    and identical(now, Round { ..was, received: now.received })
    and every other: Visit {
      now.received.get(other)
        == if other == visit {
          liters.map(given => Receipt { given })
        } else {
          was.received.get(other)
        }
    }
}
