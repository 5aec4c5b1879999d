// Who may see and do what. Queries and mutations get their rows from these functions, and don't
// test the user themselves.
import calls
import server/backend { Tx, User }
import server/private_rows
import ../share/visit { Visit, with_way }
import ./roles
import ./round { Round }
import ./state { Phone, State }
import ./village { Village }

// `task` finishes the sentence "Only the priest can…".
pub fn check_priest(tx: Tx, task: Str) {
  if not roles.is_priest(tx.role) { fail calls.forbidden("Only the priest can {task}.") }
}

// ## People

// Returns none if they have no number, or if the user may not see it.
pub fn phone_of(db: State, user: User, owner_id: Str) -> Phone? {
  claim if result is not none {
    db.phones.get(owner_id)?.owner == user.id or roles.is_priest(user.role)
  }

  stored = try db.phones.get(owner_id)
  if stored.owner != user.id and not roles.is_priest(user.role) { return none }
  copy (try stored.read(private_rows.read_as(stored.owner)))
}

// ## Villages

// Everyone who is signed in may see them. They're in the order that they were added, with their
// ids.
pub fn all_villages(db: State, _user: User) -> List<(Text, Village)> { db.villages.all().to_list() }

pub fn village_to_change(db: State, tx: Tx, id: Str) -> Village {
  check_priest(tx, "change a village")
  db.villages.get(id) else fail calls.not_found("That village has been removed.")
}

// ## Rounds
// Everyone who is signed in may see them.

pub fn all_rounds(db: State, _user: User) -> List<(Text, Round)> {
  claim every (id, round) in result { identical(db.rounds.row(id), some(round)) }
  claim every id: Text {
    if db.rounds.row(id) is not none {
      any row in result { row.0 == id }
    }
  }

  db.rounds.all().to_list()
}

pub fn one_round(db: State, _user: User, id: Str) -> Round { find_round(db, id) }

pub fn round_to_change(db: State, tx: Tx, id: Str, task: Str) -> Round {
  check_priest(tx, task)
  round = find_round(db, id)
  check_open(round)
  round
}

pub fn round_to_open_or_close(db: State, tx: Tx, id: Str) -> Round {
  check_priest(tx, "finish, cancel or reopen a round")
  find_round(db, id)
}

pub fn check_open(round: Round) {
  if round.status is not :open {
    fail calls.invalid("This round is {round.status.name}. Reopen it to change it.")
  }
}

fn find_round(db: State, id: Str) -> Round {
  db.rounds.get(id) else fail calls.not_found("There's no such round.")
}

// ## Pledges

// Returns why the user may not set this pledge, or none if they may. The reports ask this too, so
// the page offers only what the server would allow.
pub fn pledge_refusal(db: State, user_id: Str, round_id: Str, visit: Visit) -> Text? {
  // The rules would hold if every pledge were refused, so this says exactly when one is accepted.
  claim (result is none)
    == (db.coordinators.get(user_id) == visit.village_id
      and db.rounds.get(round_id) is some(it)
      and it.is_coming_to(visit))

  if db.coordinators.get(user_id) != visit.village_id {
    return "Only a village's own coordinator can change its pledge."
  }

  round = db.rounds.get(round_id) else return "There's no such round."
  if round.status is :canceled { return "This round has been canceled." }
  if round.status is :finished { return "This round is over." }
  village = with_way("your village", round.plan.shown_way(visit.way))
  if not round.plan.makes(visit) { return "This round doesn't stop at {village}." }
  if not round.is_coming_to(visit) {
    return "The boat has already been to {village}, so its pledge can't change."
  }

  none
}

pub fn check_may_pledge(db: State, user_id: Str, round_id: Str, visit: Visit) {
  if pledge_refusal(db, user_id, round_id, visit) is some(reason) { fail calls.forbidden(reason) }
}
