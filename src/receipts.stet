// The priest marks the fuel that a village has really handed over, with or without a pledge, and
// any that he bought there.
import calls { Edit, Seen }
import server/backend { Tx }
import ../share/receipt { Marking, Receipt }
import ../share/visit { Visit }
import ./access
import ./round { Round, SavedReceipt }
import ./rounds { save_round }
import ./state { State }

// Marking a stop again corrects it.
export mutation mark(
  edit db: State,
  edit tx: Tx,
  round_id: Text,
  visit: Visit,
  change: Edit<Marking>,
) -> Marking {
  // The village is credited with just the liters that the priest entered as its own.
  claim every seen: Marking, sent: Marking {
    if succeeds and identical(change, Edit.of(seen, sent)) {
      sent is :entered(entered) and is_marked(old db, db, round_id, visit, entered)
    }
  }

  var round = access.round_to_change(db, tx, round_id, "mark fuel as received")
  if not round.plan.makes(visit) { fail calls.invalid("This round doesn't stop there.") }
  :entered(receipt) = change.over(Marking(round.receipt_at(visit)))
    else fail calls.invalid("Enter the liters, or 0 if there were none.")
  round.receipts[visit] = SavedReceipt(receipt)
  save_round(edit db, round_id, round)
  Marking(round.receipt_at(visit))
}

// This is for fuel that was marked by mistake. The stop's pledge then counts again.
export mutation unmark(
  edit db: State,
  edit tx: Tx,
  round_id: Text,
  visit: Visit,
  seen: Seen<Receipt?>,
) {
  claim if succeeds { is_marked(old db, db, round_id, visit, none) }

  var round = access.round_to_change(db, tx, round_id, "mark fuel as received")
  seen.check_unchanged(round.receipt_at(visit))
  _ = round.receipts.swap_remove(visit)
  save_round(edit db, round_id, round)
}

// This stop's fuel on this round is now as `entered`, and nothing else about any round has changed.
spec fn is_marked(
  before: State,
  after: State,
  round_id: Str,
  visit: Visit,
  entered: Receipt?,
) -> Bool {
  was = before.rounds.row(round_id) else return false
  now = after.rounds.row(round_id) else return false
  saved = entered.map(it => SavedReceipt { given: it.given, bought: it.bought else 0 })
  after.rounds.differs_only_at(before.rounds, round_id)
    and identical(now, Round { ..was, receipts: now.receipts })
    and every other: Visit {
      now.receipts.get(other) == if other == visit { saved } else { was.receipts.get(other) }
    }
}
