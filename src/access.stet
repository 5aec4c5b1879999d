// Who may see and do what. Queries and mutations get their rows from these functions, and don't
// test the user themselves.
import calls
import server/backend { Tx, User }
import ./roles
import ./round { Round }
import ./state { State }
import ./village { Village }

// `task` finishes the sentence "Only the priest can…".
pub fn check_priest(tx: Tx, task: Str) {
  if not roles.is_priest(tx.role) { fail calls.forbidden("Only the priest can {task}.") }
}

// ## Villages

// Everyone who is signed in may see them. They're in the order that they were added, with their
// ids.
pub fn all_villages(db: State, _user: User) -> List<(Text, Village)> { db.villages.all().to_list() }

pub fn village_to_change(db: State, tx: Tx, id: Str) -> Village {
  check_priest(tx, "change a village")
  db.villages.get(id) else fail calls.not_found("That village has been removed.")
}

// ## Rounds
// Everyone who is signed in may see them.

pub fn all_rounds(db: State, _user: User) -> List<(Text, Round)> { db.rounds.all().to_list() }

pub fn one_round(db: State, _user: User, id: Str) -> Round { find_round(db, id) }

pub fn round_to_change(db: State, tx: Tx, id: Str, task: Str) -> Round {
  check_priest(tx, task)
  find_round(db, id)
}

fn find_round(db: State, id: Str) -> Round {
  db.rounds.get(id) else fail calls.not_found("There's no such round.")
}
