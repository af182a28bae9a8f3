// What coordinators and directors do to other people's accounts. Each can change those of a lower
// rank, and directors can also demote or disable each other. Nobody can change their own, so a
// director is always left. Only a director can change an account that's disabled.
//
// Nothing here sets a password or an address, since whoever can do that can sign in as anyone, and
// read what's private to them. People choose their own passwords, by a link that's mailed to them.
import server/backend { After, Staff, Tx }
import server/members
import server/password_reset
import ./account
import ./account { UserName }
import ./account_mail
import ./roles
import ./roles { Role }
import ./state { database, State }

// If the role went to whoever joined first, a stranger could take over a new server. If no director
// can sign in, a new ADMIN_EMAIL adds another, who can then disable the old ones.
pub fn add_first_admin() {
  members.add_admin_from_env_with(
    "ADMIN_EMAIL",
    "ADMIN_PASSWORD",
    database,
    Role.director.rank(),
    (draft, admin) => { draft.state.names.insert(admin.id, "Director") },
  )
}

pub data Person {
  key id: Text,
  name: Text,
  email: Text,
  role: Role,
  is_invited: Bool,
  is_disabled: Bool,
  may_change: Bool,
}

export query list(staff: Staff) -> List<Person> {
  database.members().list().items.map(member => Person {
    id: member.id,
    name: account.name_of(database.state(), member.id),
    email: member.name,
    role: roles.with_rank(member.role),
    is_invited: member.invited,
    is_disabled: member.disabled,
    may_change: if staff.role >= Role.director.rank() {
      member.id != staff.id
    } else {
      member.role < staff.role and not member.disabled
    },
  })
}

// Adds a member, and mails them a link. Until they've used it, inviting them again sends a new one,
// unless they've been disabled, when their address counts as taken.
// Checking the mail settings needs a port, which a transaction can't use. So this returns `After`,
// and Invitation's `save` is the transaction.
export mutation invite(_: Staff, name: UserName, email: Text, role: Role) -> After<Invitation, ()> {
  account_mail.check_can_send()
  After(Invitation { name, email, role })
}

data Invitation { name: UserName, email: Text, role: Role }

Invitation is backend.Change {
  fn save(self, staff: Staff, edit db: State, edit tx: Tx) {
    roles.check_at_least(staff.role, @role.least_sender())
    member = password_reset.invite(edit tx, @email, members.as_staff(staff), database)
    members.set_role(edit tx, member.id, @role.rank(), members.as_staff(staff), database)
    db.names.put(member.id, @name)
    db.put_sender(tx, member.id)
  }
}

// Removes someone who hasn't accepted, which ends their link and frees their address.
export mutation withdraw(staff: Staff, edit db: State, edit tx: Tx, id: Text) {
  end_invitation(staff, edit db, edit tx, id)
}

export mutation set_role(staff: Staff, edit db: State, edit tx: Tx, id: Text, role: Role) {
  roles.check_at_least(staff.role, :director)
  members.set_role(edit tx, id, role.rank(), members.as_staff(staff), database)
  if tx.members.get(id)?.invited == true { db.put_sender(tx, id) }
  end_lapsed_invitations(staff, edit db, edit tx, sender_id: id)
}

// For someone who has left. They're signed out and can't sign in, and their rows stay.
export mutation set_disabled(
  staff: Staff,
  edit db: State,
  edit tx: Tx,
  id: Text,
  is_disabled: Bool,
) {
  if is_disabled {
    members.disable(edit tx, id, members.as_staff(staff), database)
    end_lapsed_invitations(staff, edit db, edit tx, sender_id: id)
  } else {
    enable(staff, edit tx, id)
  }
}

fn enable(staff: Staff, edit tx: Tx, id: Str) {
  claim before members.enable(_, _, _, _) { (old tx).role >= Role.director.rank() }

  roles.check_at_least(tx.role, :director)
  members.enable(edit tx, id, members.as_staff(staff), database)
}

// This is part of the change that takes the sender's right away, so nobody can accept in between.
fn end_lapsed_invitations(staff: Staff, edit db: State, edit tx: Tx, sender_id: Str) {
  for id in db.invitations_from(staff, sender_id) {
    if not state.could_send(tx.members, sender_id, id) {
      end_invitation(staff, edit db, edit tx, id)
    }
  }
}

fn end_invitation(staff: Staff, edit db: State, edit tx: Tx, id: Str) {
  claim before members.withdraw_invitation(_, _, _, _) {
    (old tx).role >= Role.director.rank() or (old tx).members.get(id)?.disabled != true
  }

  // Otherwise a coordinator could delete a disabled invitation, and send a new one.
  if tx.members.get(id)?.disabled == true { roles.check_at_least(tx.role, :director) }
  members.withdraw_invitation(edit tx, id, members.as_staff(staff), database)
  db.names.remove(id)
  db.remove_sender(id)
}
