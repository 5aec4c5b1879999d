// Signing in, and a user's own account.
import calls { Edit }
import server/backend { Password, Session, Tx, User }
import server/private_rows { Private }
import ./access
import ./name { Name }
import ./roles
import ./state { database, Phone, State }

pub data Me { name: Name, is_priest: Bool }

pub fn name_of(db: State, user_id: Str) -> Name { db.names.get(user_id) else "Someone" }

export query me(user: User, db: State) -> Me {
  Me { name: name_of(db, user.id), is_priest: roles.is_priest(user.role) }
}

pub data Profile { name: Name, phone: Phone? }

fn own_profile(db: State, user: User) -> Profile {
  Profile { name: name_of(db, user.id), phone: access.phone_of(db, user, user.id) }
}

export query profile(user: User, db: State) -> Profile { own_profile(db, user) }

export mutation update(user: User, edit db: State, edit tx: Tx, change: Edit<Profile>) -> Profile {
  edited = change.over(own_profile(db, user))
  if edited.phone is some(number) and Href.tel(number) is none {
    fail calls.invalid("Enter a phone number, such as +51 965 555 010.", field: "phone")
  }

  db.names.put(tx.user_id, edited.name)
  match edited.phone {
    some(phone) => db.phones.put(tx.user_id, Private<Phone>(tx.user_id, phone))
    none => db.phones.remove(tx.user_id)
  }

  edited
}

export mutation sign_in(edit session: Session, email: Text, password: Password) by anyone {
  safe to repeat

  backend.sign_in(edit session, email, password, database)
}

export mutation change_password(
  edit session: Session,
  user: User,
  old_password: Password,
  new_password: Password,
) {
  backend.change_password(edit session, user, old_password, new_password, database, (_, _) => {})
}
