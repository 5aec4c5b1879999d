// The coordinators' phone numbers, by which the priest asks for fuel.
import server/backend { User }
import ./access
import ./account
import ./state { State }

pub data Contact { key user_id: Text, name: Text, village_id: Text, phone: Text }

// This has only the numbers that the user may see.
export query list(user: User, db: State) -> List<Contact> {
  // The proof in privacy.stet can follow the numbers through a `map`, but not a `filter_map`.
  contacts = db.coordinators.all().to_list().map(((user_id, village_id)) => {
    phone = try access.phone_of(db, user, user_id)
    some(Contact { user_id, name: account.name_of(db, user_id), village_id, phone })
  })

  contacts.filter_map(it => it)
}
