// What producers and admins do to other people's accounts. Each can change those of a lower rank,
// and admins can also demote or disable each other. Nobody can change their own, so an admin is
// always left.
//
// Nothing here sets a password or an address, since whoever can do that can sign in as anyone, and
// read what's private to them. People choose their own passwords, by a link that's mailed to them.
import calls
import fields
import server/backend { After, Staff, Tx }
import server/members
import server/password_reset
import ./access
import ./account
import ./account { UserName }
import ./account_mail
import ./mail_settings { Delivery }
import ./roles
import ./roles { Role }
import ./state { database, State }

// If the role went to whoever joined first, a stranger could take over a new server. If no admin
// can sign in, a new ADMIN_EMAIL adds another, who can then disable the old ones.
pub fn add_first_admin() {
  members.add_admin_from_env_with(
    "ADMIN_EMAIL",
    "ADMIN_PASSWORD",
    database,
    Role.admin.rank(),
    (draft, admin) => { draft.state.names.insert(admin.id, "Admin") },
  )
}

pub data Person {
  key id: Text,
  name: Text,
  email: Text,
  role: Role,
  is_invited: Bool,
  is_disabled: Bool,
  may_change: Bool,
}

pub Person is fields.Fields

export query list(staff: Staff) -> List<Person> {
  database.members().list().items.map(member => Person {
    id: member.id,
    name: account.name_of(database.state(), member.id),
    email: member.name,
    role: roles.with_rank(member.role),
    is_invited: member.invited,
    is_disabled: member.disabled,
    may_change: member.role < staff.role
      or (member.role == staff.role and staff.role >= Role.admin.rank() and member.id != staff.id),
  })
}

export query roles_to_invite(staff: Staff) -> List<Role> { access.roles_to_invite(staff.role) }

// Adds a member, and mails them a link. Until they've used it, inviting them again sends a new one.
// Checking the mail settings needs a port, which a transaction can't use. So this returns `After`,
// and Invitation's `save` is the transaction.
export mutation invite(
  _: Staff,
  name: UserName,
  email: Text,
  role: Role,
) -> After<Invitation, Delivery> {
  account_mail.check_can_send()
  After(Invitation { name, email, role, delivery: mail_settings.delivery() })
}

data Invitation { name: UserName, email: Text, role: Role, delivery: Delivery }

Invitation is backend.Change {
  fn save(self, staff: Staff, edit db: State, edit tx: Tx) -> Delivery {
    if not access.roles_to_invite(staff.role).has(@role) {
      fail calls.forbidden("Only an admin can invite a producer or another admin.")
    }

    member = password_reset.invite(edit tx, @email, members.as_staff(staff), database)
    members.set_role(edit tx, member.id, @role.rank(), members.as_staff(staff), database)
    db.names.put(member.id, @name)
    db.inviters.put(member.id, tx.user_id)
    @delivery
  }
}

export mutation withdraw(staff: Staff, edit db: State, edit tx: Tx, id: Text) {
  remove_invitee(staff, edit db, edit tx, id)
}

export mutation set_role(staff: Staff, edit db: State, edit tx: Tx, id: Text, role: Role) {
  claim if succeeds and (old tx).members.get(id) is some(earlier) and role.rank() < earlier.role {
    withdraw_sent_by(sender_id: id) returned _
  }

  roles.check_at_least(staff.role, :admin)
  is_lower = tx.members.get(id) is some(member) and role.rank() < member.role
  members.set_role(edit tx, id, role.rank(), members.as_staff(staff), database)
  if is_lower { withdraw_sent_by(staff, edit db, edit tx, id) }
}

// For someone who has left. They're signed out and can't sign in, and their rows stay.
export mutation set_disabled(
  staff: Staff,
  edit db: State,
  edit tx: Tx,
  id: Text,
  is_disabled: Bool,
) {
  claim if succeeds and is_disabled { withdraw_sent_by(sender_id: id) returned _ }

  if is_disabled {
    members.disable(edit tx, id, members.as_staff(staff), database)
    withdraw_sent_by(staff, edit db, edit tx, id)
  } else {
    members.enable(edit tx, id, members.as_staff(staff), database)
  }
}

// Otherwise they could get their old role back, by a link that they'd sent to their own address.
fn withdraw_sent_by(staff: Staff, edit db: State, edit tx: Tx, sender_id: Str) {
  claim if succeeds {
    every id: Text {
      is_unused =
        (old db).inviters.row(id) == sender_id and (old tx).members.get(id)?.invited == true
      db.inviters.row(id) == if is_unused { none } else { (old db).inviters.row(id) }
    }
  }

  unused = db.inviters.all().to_list().filter(((id, inviter_id)) => {
    inviter_id == sender_id and tx.members.get(id)?.invited == true
  })

  for done, (invitee_id, _) in unused {
    invariant every id: Text {
      is_gone = any i in 0..done { unused[i].0 == id }
      db.inviters.row(id) == if is_gone { none } else { (old db).inviters.row(id) }
    }

    remove_invitee(staff, edit db, edit tx, invitee_id)
  }
}

// Removes someone who hasn't accepted, which ends their link and frees their address.
fn remove_invitee(staff: Staff, edit db: State, edit tx: Tx, id: Str) {
  claim if succeeds { members.withdraw_invitation(id: id) returned _ }

  members.withdraw_invitation(edit tx, id, members.as_staff(staff), database)
  db.names.remove(id)
  db.inviters.remove(id)
}
