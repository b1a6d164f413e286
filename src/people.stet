// What admins do to other people's accounts. Handlers can do none of it, since one could then shut
// out a member who has complained about them.
//
// No account is ever deleted. Its owner could join again under a new id, which no complaint names.
// Nor does anything here set a password or an address, which would let an admin sign in as anyone.
import calls
import fields
import settings
import server/backend { After, Staff, Tx }
import server/config
import server/members
import server/password_reset
import ../share/wording { UserName }
import ./account_alerts
import ./departures
import ./roles { Role }
import ./sign_in_mail
import ./state { State, database }
import ./stuck

// If the role went to whoever joined first, a stranger could take over a new server. If no admin
// can sign in, a new ADMIN_EMAIL adds another, who can then disable the old ones.
pub fn add_first_admin() {
  name = UserName.of("{settings.text("ADMIN_NAME") else "Admin"}")
    else fail config.invalid("ADMIN_NAME", "set it to a name of up to 100 characters")

  members.add_admin_from_env_with(
    "ADMIN_EMAIL",
    "ADMIN_PASSWORD",
    database,
    Role.admin.rank(),
    (draft, admin) => {
      draft.state.names.insert(admin.id, name)
      draft.state.update_handlers(draft.tx, admin.id)
    },
  )
}

pub data Account {
  key id: Text,
  name: Text,
  email: Text,
  role: Role,
  is_invited: Bool,
  is_disabled: Bool,
  may_change: Bool,
}

pub Account is fields.Fields

export query list(admin: Staff) -> List<Account> {
  database.members().list().items.map(member => Account {
    id: member.id,
    name: database.state().name_of(member.id),
    email: member.name,
    role: roles.with_rank(member.role),
    is_invited: member.invited,
    is_disabled: member.disabled,
    may_change: member.id != admin.id,  // So there's always an admin left.
  })
}

// Adds a member, and mails them a link. Until they've used it, inviting them again sends a new one.
// Checking the mail settings needs a port, which a transaction can't use. So this returns `After`,
// and Invitation's `save` is the transaction.
export mutation invite(_: Staff, name: UserName, email: Text, role: Role) -> After<Invitation, ()> {
  sign_in_mail.check_can_send()
  After(Invitation { name, email, role })
}

data Invitation { name: UserName, email: Text, role: Role }

Invitation is backend.Change {
  fn save(self, admin: Staff, edit db: State, edit tx: Tx) {
    member = password_reset.invite(edit tx, @email, members.as_staff(admin), database)
    was = if db.names.has(member.id) { tx.members.get(member.id) } else { none }
    members.set_role(edit tx, member.id, @role.rank(), members.as_staff(admin), database)
    if db.names.get(member.id) is some(name) and name != @name {
      fail calls.invalid(
        "That address was invited as {name}, and a name can't be changed.",
        field: "name",
      )
    }

    db.names.put(member.id, @name)
    account_alerts.announce(db, edit tx, member.id, was)
  }
}

export mutation set_role(admin: Staff, edit db: State, edit tx: Tx, id: Text, role: Role) {
  claim if succeeds { departures.reports_lost_handlers(old db, db) }
  claim if succeeds { stuck.reports_new_spells(old db, db) }

  change_account(edit db, edit tx, id, (edit changing) => {
    members.set_role(edit changing, id, role.rank(), members.as_staff(admin), database)
  })
}

// For someone who has left. They're signed out and can't sign in, and their rows stay.
export mutation set_disabled(
  admin: Staff,
  edit db: State,
  edit tx: Tx,
  id: Text,
  is_disabled: Bool,
) {
  claim if succeeds { departures.reports_lost_handlers(old db, db) }
  claim if succeeds { stuck.reports_new_spells(old db, db) }

  change_account(edit db, edit tx, id, (edit changing) => {
    if is_disabled {
      members.disable(edit changing, id, members.as_staff(admin), database)
    } else {
      members.enable(edit changing, id, members.as_staff(admin), database)
    }
  })
}

// Makes a change to an account, keeps the list of handlers in step, and tells everyone who is due.
fn change_account<E>(edit db: State, edit tx: Tx, id: Str, change: fn(edit Tx) fails E) {
  (was, was_serving) = (tx.members.get(id), db.handlers.has(id))
  change(edit tx)
  db.update_handlers(tx, id)
  if was_serving and not db.handlers.has(id) { departures.announce(db, edit tx, id) }
  account_alerts.announce(db, edit tx, id, was)
}
