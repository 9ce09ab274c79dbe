// What officers and admins do to other people's accounts. Each can change those of a lower rank,
// and admins can also demote or disable each other. Nobody can change their own, so an admin is
// always left.
//
// Nothing here sets a password or an address, since whoever can do that can sign in as anyone, and
// read what's private to them. People choose their own passwords, by a link that's mailed to them.
import calls
import fields
import server/backend { After, Staff, Tx }
import server/members
import server/password_reset
import ./account
import ./account { UserName }
import ./account_mail
import ./roles
import ./roles { Role }
import ./state { database, State }

// If the role went to whoever joined first, a stranger could take over a new server. If no admin
// can sign in, a new ADMIN_EMAIL adds another, who can then disable the old ones.
pub fn add_first_admin() {
  members.add_admin_from_env_with(
    "ADMIN_EMAIL",
    "ADMIN_PASSWORD",
    database,
    Role.admin.rank(),
    (draft, admin) => { draft.state.names.insert(admin.id, "Admin") },
  )
}

pub data Person {
  key id: Text,
  name: Text,
  email: Text,
  role: Role,
  contractor_id: Text?,
  works_for: Text,
  is_waiting: Bool,
  is_invited: Bool,
  is_disabled: Bool,
  may_change: Bool,
}

pub Person is fields.Fields

export query list(staff: Staff) -> List<Person> {
  db = database.state()
  database.members().list().items.map(member => {
    (role, contractor_id) = (roles.with_rank(member.role), db.crews.get(member.id))
    Person {
      id: member.id,
      name: account.name_of(db, member.id),
      email: member.name,
      role,
      works_for: works_for(db, role, contractor_id),
      is_waiting: role is :contractor and contractor_id is none,
      contractor_id,
      is_invited: member.invited,
      is_disabled: member.disabled,
      may_change: member.role < staff.role
        or (member.role == staff.role and role is :admin and member.id != staff.id),
    }
  })
}

fn works_for(db: State, role: Role, contractor_id: Text?) -> Text {
  match role {
    :admin => "The program, as an admin"
    :officer => "The program, as an officer"
    :contractor => db.contractors.get(contractor_id else "")?.name else "Waiting to be let in"
  }
}

// Adds a member, and mails them a link. Until they've used it, inviting them again sends a new one.
// Checking the mail settings needs a port, which a transaction can't use. So this returns `After`,
// and Invitation's `save` is the transaction.
export mutation invite(
  _: Staff,
  role: Role,
  name: UserName,
  email: Text,
  contractor_id: Text?,
) -> After<Invitation, ()> {
  account_mail.check_can_send()
  After(Invitation { name, email, role, contractor_id })
}

data Invitation { name: UserName, email: Text, role: Role, contractor_id: Text? }

Invitation is backend.Change {
  fn save(self, staff: Staff, edit db: State, edit tx: Tx) {
    if @role is not :contractor { roles.check_at_least(staff.role, :admin) }
    member = password_reset.invite(edit tx, @email, members.as_staff(staff), database)
    members.set_role(edit tx, member.id, @role.rank(), members.as_staff(staff), database)
    db.names.put(member.id, @name)
    db.crews.remove(member.id)
    if @role is :contractor and @contractor_id is some(id) { employ(edit db, member.id, id) }
  }
}

// Lets a newcomer in, or moves someone to another contractor. The lines that they wrote stay with
// the old one, and they can no longer see them.
export mutation set_contractor(
  _: Staff,
  edit db: State,
  edit tx: Tx,
  id: Text,
  contractor_id: Text,
) {
  member = tx.members.get(id) else fail calls.not_found("There's no such person.")
  if roles.with_rank(member.role) is not :contractor {
    fail calls.invalid("An officer can't also work for a contractor.")
  }

  employ(edit db, id, contractor_id)
  tx.withhold_stored_responses(id)
}

fn employ(edit db: State, user_id: Str, contractor_id: Str) {
  if not db.contractors.has(contractor_id) { fail calls.not_found("There's no such contractor.") }
  db.crews.put(user_id, contractor_id)
}

// Removes someone who hasn't accepted, which ends their link and frees their address.
export mutation withdraw(staff: Staff, edit db: State, edit tx: Tx, id: Text) {
  members.withdraw_invitation(edit tx, id, members.as_staff(staff), database)
  db.names.remove(id)
  db.crews.remove(id)
}

export mutation set_role(staff: Staff, edit db: State, edit tx: Tx, id: Text, role: Role) {
  roles.check_at_least(staff.role, :admin)
  members.set_role(edit tx, id, role.rank(), members.as_staff(staff), database)
  if role is not :contractor { db.crews.remove(id) }
}

// For someone who has left. They're signed out and can't sign in, and their rows stay.
export mutation set_disabled(
  staff: Staff,
  edit _db: State,
  edit tx: Tx,
  id: Text,
  is_disabled: Bool,
) {
  if is_disabled {
    members.disable(edit tx, id, members.as_staff(staff), database)
  } else {
    members.enable(edit tx, id, members.as_staff(staff), database)
  }
}
