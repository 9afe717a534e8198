// What supervisors do to other people's accounts. They can demote or disable each other, but not
// themselves, so one is always left.
//
// Nothing here sets a password or an address, since whoever can do that can sign in as anyone, and
// read what's private to them. People choose their own passwords, by a link that's mailed to them.
import calls { Edit }
import server/backend { After, Staff, Tx }
import server/members
import server/password_reset
import ./access
import ./account { UserName }
import ./account_mail
import ./children
import ./roles
import ./roles { Role }
import ./state { database, State }

// If the role went to whoever joined first, a stranger could take over a new server. If no
// supervisor can sign in, a new ADMIN_EMAIL adds another, who can then disable the old ones.
pub fn add_first_supervisor() {
  members.add_admin_from_env_with(
    "ADMIN_EMAIL",
    "ADMIN_PASSWORD",
    database,
    Role.supervisor.rank(),
    (draft, added) => { draft.state.names.insert(added.id, "Supervisor") },
  )
}

pub data Person {
  key id: Text,
  name: UserName,
  email: Text,
  role: Role,
  is_invited: Bool,
  is_disabled: Bool,
  may_change: Bool,
}

export query list(staff: Staff) -> List<Person> {
  claim if succeeds { roles.is_supervisor(staff.role) }

  access.check_supervisor(staff.role)
  database.members().list().items.map(member => Person {
    id: member.id,
    name: database.state().names.get(member.id) else panic("an account is added with its name"),
    email: member.name,
    role: roles.with_rank(member.role),
    is_invited: member.invited,
    is_disabled: member.disabled,
    may_change: member.id != staff.id,
  })
}

// Adds a member, and mails them a link. Until they've used it, inviting them again sends a new one.
// Checking the mail settings needs a port, which a transaction can't use. So this returns `After`,
// and Invitation's `save` is the transaction.
export mutation invite(
  staff: Staff,
  name: UserName,
  email: Text,
  role: Role,
) -> After<Invitation, ()> {
  access.check_supervisor(staff.role)
  account_mail.check_can_send()
  After(Invitation { name, email, role })
}

data Invitation { name: UserName, email: Text, role: Role }

Invitation is backend.Change {
  fn save(self, staff: Staff, edit db: State, edit tx: Tx) {
    claim if succeeds { roles.is_supervisor(old tx.role) }

    access.check_supervisor(tx.role)
    member = password_reset.invite(edit tx, @email, members.as_staff(staff), database)
    members.set_role(edit tx, member.id, @role.rank(), members.as_staff(staff), database)
    db.names.put(member.id, @name)
  }
}

// Makes someone a child's guardian, and invites them unless they've accepted an invitation already.
export mutation invite_guardian(
  staff: Staff,
  child_id: Text,
  name: UserName,
  email: Text,
) -> After<NewGuardian, ()> {
  access.check_supervisor(staff.role)
  account_mail.check_can_send()
  After(NewGuardian { child_id, name, email })
}

data NewGuardian { child_id: Text, name: UserName, email: Text }

NewGuardian is backend.Change {
  fn save(self, staff: Staff, edit db: State, edit tx: Tx) {
    claim if succeeds { roles.is_supervisor(old tx.role) }

    access.check_supervisor(tx.role)
    if tx.members.by_name(@email) is some(known) {
      // Their earlier link may have expired, and they can't ask for another themselves.
      if known.invited { password_reset.queue_code(edit tx, known.id, database) }
      return children.add_guardian(staff, edit db, @child_id, known.id)
    }

    member = password_reset.invite(edit tx, @email, members.as_staff(staff), database)
    db.names.put(member.id, @name)
    children.add_guardian(staff, edit db, @child_id, member.id)
  }
}

// Removes someone who hasn't accepted, which ends their link and frees their address.
export mutation withdraw(staff: Staff, edit db: State, edit tx: Tx, id: Text) {
  claim if succeeds { roles.is_supervisor(old tx.role) }

  access.check_supervisor(tx.role)
  members.withdraw_invitation(edit tx, id, members.as_staff(staff), database)
  db.names.remove(id)
  children.forget_guardian(staff, edit db, id)
}

// Moments are signed with these names, so people can't change their own.
export mutation rename(
  _: Staff,
  edit db: State,
  edit tx: Tx,
  id: Text,
  name: Edit<UserName>,
) -> UserName {
  claim if succeeds { roles.is_supervisor(old tx.role) }

  access.check_supervisor(tx.role)
  new_name = name.over(db.names.get(id) else fail calls.not_found("That account has been removed."))
  db.names.put(id, new_name)
  new_name
}

export mutation set_role(staff: Staff, edit _db: State, edit tx: Tx, id: Text, role: Role) {
  claim if succeeds { roles.is_supervisor(old tx.role) }

  access.check_supervisor(tx.role)
  members.set_role(edit tx, id, role.rank(), members.as_staff(staff), database)
}

// For someone who has left. They're signed out and can't sign in, and their rows stay.
export mutation set_disabled(
  staff: Staff,
  edit _db: State,
  edit tx: Tx,
  id: Text,
  is_disabled: Bool,
) {
  claim if succeeds { roles.is_supervisor(old tx.role) }

  access.check_supervisor(tx.role)
  if is_disabled {
    members.disable(edit tx, id, members.as_staff(staff), database)
  } else {
    members.enable(edit tx, id, members.as_staff(staff), database)
  }
}
