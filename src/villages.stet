// The list of villages, which the priest keeps.
import calls { Edit, Seen }
import fields
import unicode
import server/backend { Tx, User }
import ./access
import ./account
import ./name { Name }
import ./state { State }
import ./village { Households, Village }

// What the priest enters about a village.
pub data Details { name: Name, households: Households }
pub Details is fields.Fields

pub data ListedVillage { key id: Text, details: Details, coordinators: List<Text> }
pub ListedVillage is fields.Fields

fn Details.new(saved: Village) -> Details {
  Details { name: saved.name, households: saved.households }
}

fn listed(db: State, id: Str, saved: Village) -> ListedVillage {
  user_ids = db.coordinators.all_with_key(it => it.village, id).keys()
  coordinators = user_ids.map(user_id => Text(account.name_of(db, user_id)))
  ListedVillage { id, details: Details(saved), coordinators: coordinators.sorted() }
}

export query list(user: User, db: State) -> List<ListedVillage> {
  access.all_villages(db, user).map(((id, saved)) => listed(db, id, saved))
}

export mutation add(edit db: State, edit tx: Tx, details: Details) -> Text {
  access.check_priest(tx, "add a village")
  id = tx.new_id()
  save(edit db, id, details)
  id
}

export mutation update(edit db: State, edit tx: Tx, id: Text, change: Edit<Details>) -> Details {
  details = change.over(Details(access.village_to_change(db, tx, id)))
  save(edit db, id, details)
  details
}

// This is for a village that was added by mistake.
export mutation remove(edit db: State, edit tx: Tx, seen: Seen<ListedVillage>) {
  id = seen.value.id
  seen.check_unchanged(listed(db, id, access.village_to_change(db, tx, id)))
  if db.uses_village(id) {
    fail calls.invalid(
      "A village can't be removed while it has a coordinator or is on a round's route."
    )
  }

  db.villages.remove(id)
}

fn save(edit db: State, id: Str, details: Details) {
  Details { name, households } = details
  if db.villages.find(it => it.name, unicode.name_key(name)) is some((other, _)) and other != id {
    fail calls.invalid("There's already a village with that name.", field: "name")
  }

  db.villages.put(id, Village { name, households })
}
