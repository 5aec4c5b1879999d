// A village's pledge for one stop of a round, which only its coordinator sets.
import calls { Edit }
import server/backend { Tx }
import ../share/units { Liters }
import ../share/visit { Visit }
import ./access
import ./state { Note, Pledge, State, pledge_key }

// What a coordinator enters. An offer of 0 liters says that the village can't give at this stop.
pub data Offer { liters: Liters, note: Note = "" }

pub fn Offer.new(pledge: Pledge) -> Offer { Offer { liters: pledge.liters, note: pledge.note } }

// A save may arrive late over a poor connection, and the Edit keeps it from undoing a newer one.
// The offer is none until the village has answered.
export mutation set(
  edit db: State,
  edit tx: Tx,
  round_id: Text,
  visit: Visit,
  change: Edit<Offer?>,
) -> Offer? {
  // The saved rules would hold if every pledge were refused, or saved with the wrong liters.
  spec own_key = (round_id, visit.village_id, Text(visit.way.name))
  spec saved = (old db).pledges.row(own_key).map(it => Offer { liters: it.liters, note: it.note })
  spec is_allowed = access.pledge_refusal(old db, (old tx).user_id, round_id, visit) is none
  claim every offer: Offer {
    if is_allowed and identical(change, Edit.of(saved, some(offer))) {
      succeeds
        and db.pledges.row(own_key) is some(it)
        and it.liters == offer.liters
        and it.note == offer.note
    }
  }

  claim db.pledges.differs_only_at((old db).pledges, own_key)

  access.check_may_pledge(db, tx.user_id, round_id, visit)
  key = pledge_key(round_id, visit)
  offer = change.over(db.pledges.get(key).map(it => Offer(it)))
    else fail calls.invalid("Enter the liters, or 0 if there are none to give.", field: "liters")
  db.pledges.put(key, Pledge {
    liters: offer.liters,
    note: offer.note,
    author_id: tx.user_id,
    at: tx.now,
  })

  offer
}
