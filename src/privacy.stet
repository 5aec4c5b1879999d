// Proves rule 12 of the two queries that read phone numbers. main.stet claims that there are no
// others. Nothing calls this code.
import server/backend { User }
import server/private_rows { Private }
import ./account
import ./contacts
import ./roles { Role }
import ./state { Phone, State }

// Setting, changing or clearing a number makes no difference to either reply, or to a refusal,
// unless the user is its owner or a priest.
pub fn hidden_phone_changes_no_reply(
  edit db: State,
  user: User,
  owner_id: Str,
  phone: Phone?,
) -> ProofOnly<Bool> fails nothing {
  claim result

  is_owner = owner_id == user.id or db.phones.get(owner_id)?.owner == user.id
  if is_owner or user.role >= Role.priest.rank() { return proof_only(true) }

  list_before = outcome(() => contacts.list(user, db))
  profile_before = outcome(() => account.profile(user, db))
  match phone {
    some(number) => db.phones.put(owner_id, Private<Phone>(owner_id, number))
    none => db.phones.remove(owner_id)
  }

  list_after = outcome(() => contacts.list(user, db))
  profile_after = outcome(() => account.profile(user, db))
  proof_only(identical(list_before, list_after) and identical(profile_before, profile_after))
}

type Outcome<T, E> = replied(T) | refused(E)

fn outcome<T, E>(ask: fn() -> T fails E) -> Outcome<T, E> {
  :replied(ask() catch refusal { return :refused(refusal) })
}
