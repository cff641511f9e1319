// What admins do to other people's accounts, which includes demoting or disabling each other.
// Nobody can change their own, so an admin is always left.
//
// Nothing here sets a password or an address, since whoever can do that can sign in as anyone, and
// read what's private to them. People choose their own passwords, by a link that's mailed to them.
import fields
import unicode
import server/backend { After, Staff, Tx }
import server/members
import server/password_reset
import ./access
import ./account
import ./account_mail
import ./book/blank { check_can_be_seen, looks_blank }
import ./book/contact { Name }
import ./roles { Role }
import ./state { database, State }

// If the role went to whoever joined first, a stranger could take over a new server. If no admin
// can sign in, a new ADMIN_EMAIL adds another, who can then disable the old ones.
pub fn add_first_admin() {
  members.add_admin_from_env_with(
    "ADMIN_EMAIL",
    "ADMIN_PASSWORD",
    database,
    Role.admin.rank(),
    (draft, admin) => {
      draft.state.names.insert(admin.id, free_admin_name(draft.state))
    },
  )
}

// The log shows only names, and this one can't be corrected, so it's one that nobody has.
fn free_admin_name(db: State) -> Name {
  claim not looks_blank(result)

  taken = Set.of(db.names.all().values().map(name => unicode.name_key(name)))
  var name: Name = "Admin", number = 1
  while taken.has(unicode.name_key(name)) {
    number += 1
    name = "Admin {number}"
  }

  name
}

// `invited_by` is the name of whoever sent an invitation that's waiting, if the book has it.
pub data Person {
  key id: Text,
  name: Text,
  email: Text,
  role: Role,
  is_invited: Bool,
  invited_by: Text?,
  is_disabled: Bool,
  may_change: Bool,
}

pub Person is fields.Fields

export query list(staff: Staff) -> List<Person> {
  database.members().list().items.map(member => Person {
    id: member.id,
    name: account.name_of(database.state(), member.id),
    email: member.name,
    role: roles.with_rank(member.role),
    is_invited: member.invited,
    invited_by: database.state().senders
      .get(member.id)
      .map(id => account.name_of(database.state(), id)),
    is_disabled: member.disabled,
    may_change: member.id != staff.id,
  })
}

// Adds a member, and mails them a link. Until they've used it, inviting them again sends a new one.
// Checking the mail settings needs a port, which a transaction can't use. So this returns `After`,
// and Invitation's `save` is the transaction.
export mutation invite(_: Staff, name: Name, email: Text, role: Role) -> After<Invitation, ()> {
  account_mail.check_can_send()
  After(Invitation { name, email, role })
}

data Invitation { name: Name, email: Text, role: Role }

Invitation is backend.Change {
  fn save(self, staff: Staff, edit db: State, edit tx: Tx) {
    check_can_be_seen("name", @name)
    member = password_reset.invite(edit tx, @email, members.as_staff(staff), database)
    members.set_role(edit tx, member.id, @role.rank(), members.as_staff(staff), database)
    if tx.members.get(member.id)?.invited != true {
      panic("someone who has joined can't be invited")
    }

    db.names.put(member.id, @name)
    db.senders.put(member.id, tx.user_id)
  }
}

export mutation uninvite(staff: Staff, edit db: State, edit tx: Tx, id: Text) {
  cancel_invitations(staff, edit db, edit tx, [id])
}

// Removes people who haven't accepted, which ends their links and frees their addresses.
fn cancel_invitations(staff: Staff, edit db: State, edit tx: Tx, ids: [Text]) {
  for id in ids {
    members.withdraw_invitation(edit tx, id, members.as_staff(staff), database)
  }

  for id in ids {
    if tx.members.get(id) is not none { panic("withdrawing an invitation removes its account") }
    db.names.remove(id)
    db.senders.remove(id)
  }
}

// An admin's invitations go when the admin does, or one of those links could let them back in.
fn invited_by(db: State, admin_id: Str) -> List<Text> {
  db.senders.all().to_list().filter(((_, sender)) => sender == admin_id).map(((id, _)) => id)
}

export mutation set_role(staff: Staff, edit db: State, edit tx: Tx, id: Text, role: Role) {
  members.set_role(edit tx, id, role.rank(), members.as_staff(staff), database)
  if not access.may(role.rank(), :manage_people) {
    cancel_invitations(staff, edit db, edit tx, invited_by(db, id))
  }
}

// For someone who has left. They're signed out and can't sign in, and their rows stay.
export mutation set_disabled(
  staff: Staff,
  edit db: State,
  edit tx: Tx,
  id: Text,
  is_disabled: Bool,
) {
  if is_disabled {
    members.disable(edit tx, id, members.as_staff(staff), database)
    cancel_invitations(staff, edit db, edit tx, invited_by(db, id))
  } else {
    members.enable(edit tx, id, members.as_staff(staff), database)
  }
}
