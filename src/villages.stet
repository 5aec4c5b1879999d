// The list of villages, which the priest keeps.
import calls { Edit }
import fields
import unicode
import server/backend { Tx, User }
import ./access
import ./state { State }
import ./village { Households, Name, Village }

// What the priest enters about a village.
pub data Details { name: Name, households: Households }
pub Details is fields.Fields

pub data ListedVillage { key id: Text, details: Details }
pub ListedVillage is fields.Fields

fn Details.new(saved: Village) -> Details {
  Details { name: saved.name, households: saved.households }
}

export query list(user: User, db: State) -> List<ListedVillage> {
  access.all_villages(db, user).map(((id, saved)) => ListedVillage { id, details: Details(saved) })
}

export mutation add(edit db: State, edit tx: Tx, details: Details) -> Text {
  access.check_priest(tx, "add a village")
  id = tx.new_id()
  save(edit db, id, details)
  id
}

export mutation update(edit db: State, edit tx: Tx, id: Text, change: Edit<Details>) -> Details {
  details = change.over(Details(access.village_to_change(db, tx, id)))
  save(edit db, id, details)
  details
}

fn save(edit db: State, id: Str, details: Details) {
  Details { name, households } = details
  if db.villages.find(it => it.name, unicode.name_key(name)) is some((other, _)) and other != id {
    fail calls.invalid("There's already a village with that name.", field: "name")
  }

  db.villages.put(id, Village { name, households })
}
