// What a priest does to other people's accounts, including another priest's. Nobody can change
// their own, so a priest is always left.
//
// Nothing here sets a password or an address, since whoever can do that can sign in as anyone, and
// read what's private to them. People choose their own passwords, by a link that's mailed to them.
import calls { Edit }
import fields
import server/backend { After, Staff, Tx }
import server/members
import server/password_reset
import ./account
import ./account_mail
import ./name { Name }
import ./roles
import ./roles { Role }
import ./state { database, State }

// If no priest can sign in, a new ADMIN_EMAIL adds another, who can then disable the old ones.
pub fn add_first_priest() {
  members.add_admin_from_env_with(
    "ADMIN_EMAIL",
    "ADMIN_PASSWORD",
    database,
    Role.priest.rank(),
    (draft, priest) => { draft.state.names.insert(priest.id, "The priest") },
  )
}

// What someone does in the parish. A coordinator has their village's id.
pub type Duty = coordinator(Text) | onlooker | priest
pub Duty is fields.Fields

pub data Person {
  key id: Text,
  name: Text,
  email: Text,
  duty: Duty,
  is_invited: Bool,
  is_disabled: Bool,
  may_change: Bool,
}

pub Person is fields.Fields

export query list(staff: Staff) -> List<Person> {
  database.members().list().items.map(member => Person {
    id: member.id,
    name: account.name_of(database.state(), member.id),
    email: member.name,
    duty: duty_of(database.state(), member),
    is_invited: member.invited,
    is_disabled: member.disabled,
    may_change: member.id != staff.id,
  })
}

fn duty_of(db: State, member: members.Member) -> Duty {
  if roles.is_priest(member.role) { return :priest }
  if db.coordinators.get(member.id) is some(village_id) {
    :coordinator(village_id)
  } else {
    :onlooker
  }
}

// Adds a member, and mails them a link. Until they've used it, inviting them again sends a new one.
// Checking the mail settings needs a port, which a transaction can't use. So this returns `After`,
// and Invitation's `save` is the transaction.
export mutation invite(_: Staff, invitation: Invitation) -> After<Invitation, ()> {
  account_mail.check_can_send()
  After(invitation)
}

pub data Invitation { name: Name, email: Text, duty: Duty }

Invitation is backend.Change {
  fn save(self, staff: Staff, edit db: State, edit tx: Tx) {
    member = password_reset.invite(edit tx, @email, members.as_staff(staff), database)
    db.names.put(member.id, @name)
    assign(staff, edit db, edit tx, member.id, @duty)
  }
}

// Removes someone who hasn't accepted, which ends their link and frees their address.
export mutation withdraw(staff: Staff, edit db: State, edit tx: Tx, id: Text) {
  members.withdraw_invitation(edit tx, id, members.as_staff(staff), database)
  db.names.remove(id)
  db.coordinators.remove(id)
}

export mutation set_duty(
  staff: Staff,
  edit db: State,
  edit tx: Tx,
  id: Text,
  change: Edit<Duty>,
) -> Duty {
  member = tx.members.get(id) else fail calls.not_found("That person has been removed.")
  duty = change.over(duty_of(db, member))
  assign(staff, edit db, edit tx, id, duty)
  duty
}

fn assign(staff: Staff, edit db: State, edit tx: Tx, id: Str, duty: Duty) {
  role: Role = if duty is :priest { :priest } else { :member }
  members.set_role(edit tx, id, role.rank(), members.as_staff(staff), database)
  if duty is :coordinator(village_id) {
    if not db.villages.has(village_id) { fail calls.invalid("Choose one of the villages.") }
    if tx.members.get(id)?.disabled == true {
      fail calls.invalid("Enable their account before you give them a village.")
    }

    db.coordinators.put(id, village_id)
  } else {
    db.coordinators.remove(id)
  }
}

// For someone who has left. They're signed out and can't sign in. They lose their village, so
// that the priest isn't pointed to them, but its pledges stay.
export mutation set_disabled(
  staff: Staff,
  edit db: State,
  edit tx: Tx,
  id: Text,
  is_disabled: Bool,
) {
  if is_disabled {
    members.disable(edit tx, id, members.as_staff(staff), database)
    db.coordinators.remove(id)
  } else {
    members.enable(edit tx, id, members.as_staff(staff), database)
  }
}
