// What librarians and admins do to others' accounts. Each can change those of a lower rank, and
// admins can also demote or disable each other. Nobody can change their own, so an admin is always
// left.
//
// Nothing here sets a password or an address, since whoever can do that can sign in as anyone, and
// read what's private to them. People choose their own passwords, by a link that's mailed to them.
import server/backend { After, Staff, Tx }
import server/members { Members }
import server/password_reset
import ./account
import ./account { UserName }
import ./account_mail
import ./exclusions
import ./roles
import ./roles { Role }
import ./state { database, State }

// If the role went to whoever joined first, a stranger could take over a new server. If no admin
// can sign in, a new ADMIN_EMAIL adds another, who can then disable the old ones.
pub fn add_first_admin() {
  members.add_admin_from_env_with(
    "ADMIN_EMAIL",
    "ADMIN_PASSWORD",
    database,
    Role.admin.rank(),
    (draft, admin) => { draft.state.names.insert(admin.id, "Admin") },
  )
}

pub data Person {
  key id: Text,
  name: Text,
  email: Text,
  role: Role,
  is_invited: Bool,
  is_disabled: Bool,
  may_change: Bool,
}

export query list(staff: Staff) -> List<Person> {
  database.members().list().items.map(member => Person {
    id: member.id,
    name: account.name_of(database.state(), member.id),
    email: member.name,
    role: roles.with_rank(member.role),
    is_invited: member.invited,
    is_disabled: member.disabled,
    may_change: member.role < staff.role
      or (member.role == staff.role and staff.role >= Role.admin.rank() and member.id != staff.id),
  })
}

// Adds a member, and mails them a link. Until they've used it, inviting them again sends a new one.
// Checking the mail settings needs a port, which a transaction can't use. So this returns `After`,
// and Invitation's `save` is the transaction.
export mutation invite(_: Staff, name: UserName, email: Text, role: Role) -> After<Invitation, ()> {
  account_mail.check_can_send()
  After(Invitation { name, email, role })
}

data Invitation { name: UserName, email: Text, role: Role }

Invitation is backend.Change {
  fn save(self, staff: Staff, edit db: State, edit tx: Tx) {
    if @role is not :grower { roles.check_at_least(staff.role, :admin) }
    member = password_reset.invite(edit tx, @email, members.as_staff(staff), database)
    members.set_role(edit tx, member.id, @role.rank(), members.as_staff(staff), database)
    db.names.put(member.id, @name)
  }
}

// Removes someone who hasn't accepted, which ends their link and frees their address.
export mutation withdraw(staff: Staff, edit db: State, edit tx: Tx, id: Text) {
  members.withdraw_invitation(edit tx, id, members.as_staff(staff), database)
  db.names.remove(id)
}

// An invitation that had its role taken away, because an admin was removed.
pub data Lowered { name: Text, email: Text }

export mutation set_role(
  staff: Staff,
  edit db: State,
  edit tx: Tx,
  id: Text,
  role: Role,
) -> List<Lowered> {
  roles.check_at_least(staff.role, :admin)
  was_admin = is_joined_admin(tx.members, id)
  members.set_role(edit tx, id, role.rank(), members.as_staff(staff), database)
  if was_admin and role is not :admin { lower_invitations(staff, db, edit tx) } else { [] }
}

// For someone who has left. They're signed out and can't sign in, and their rows stay. Their
// returns for open batches are set aside, and enabling them puts none back.
export mutation set_disabled(
  staff: Staff,
  edit db: State,
  edit tx: Tx,
  id: Text,
  is_disabled: Bool,
) -> List<Lowered> {
  spec is_newly_disabled = is_disabled and old tx.members.get(id)?.disabled != true
  claim if succeeds and is_newly_disabled {
    exclusions.is_out_of_open_blends(db, id) and exclusions.only_sets_aside(old db, db, id)
  }

  claim if not is_newly_disabled { identical(db, old db) }

  if not is_disabled {
    members.enable(edit tx, id, members.as_staff(staff), database)
    return []
  }

  was_disabled = tx.members.get(id)?.disabled == true
  members.disable(edit tx, id, members.as_staff(staff), database)
  if was_disabled { return [] }
  exclusions.set_aside_disabled(edit db, id)
  if is_joined_admin(tx.members, id) { lower_invitations(staff, db, edit tx) } else { [] }
}

fn is_joined_admin(accounts: Members, id: Str) -> Bool {
  accounts.get(id) is some(member) and member.role >= Role.admin.rank() and not member.invited
}

// An admin who is removed may hold the link of any invitation, or have raised its role. That goes
// for a disabled one too, which could be enabled later.
fn lower_invitations(staff: Staff, db: State, edit tx: Tx) -> List<Lowered> {
  raised = tx.members.list().items.filter(it => it.invited and it.role > Role.grower.rank())
  for member in raised {
    members.set_role(edit tx, member.id, Role.grower.rank(), members.as_staff(staff), database)
  }

  raised.map(member => Lowered { name: account.name_of(db, member.id), email: member.name })
}
