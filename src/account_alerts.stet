// Mail that tells people what an admin has done to an account, which is the check on an admin. It
// goes to people whom a complaint names too, so nothing here may depend on one.
import json { Json }
import unicode
import server/backend { Tx }
import server/jobs
import server/members { Member }
import ./mail_settings { Mailer }
import ./outbox
import ./roles { Role }
import ./state { State, database }

pub type Change = invited(Role) | role_changed(was: Role, became: Role) | disabled | enabled

pub data Alert { change: Change, admin_id: Text, person_id: Text, reader_id: Text }

Alert is Json { is_saved = true }

data Alerts {}

Alerts is jobs.Queue {
  name = "alerts"
  Value = Alert
}

// Call this at the end of each change to an account, with the account as it `was`, if it existed.
pub fn announce(db: State, edit tx: Tx, id: Str, was: Member?) {
  updated = tx.members.get(id) else panic("no account is ever deleted")
  for change in changes_between(was, updated) {
    for reader_id in readers_of(db, tx.user_id, updated) {
      Alerts {}.add(edit tx, reader_id, Alert {
        change,
        admin_id: tx.user_id,
        person_id: id,
        reader_id,
      })
    }
  }
}

fn changes_between(before: Member?, updated: Member) -> List<Change> {
  claim result.is_empty() == match before {
    none => not roles.is_handler_or_above(updated.role)
    some(was) => updated.role == was.role and updated.disabled == was.disabled
  }

  role = roles.with_rank(updated.role)
  was = before else return if updated.role < Role.handler.rank() { [] } else { [:invited(role)] }
  var changes = List<Change>()
  if updated.role != was.role {
    changes.push(:role_changed(was: roles.with_rank(was.role), became: role))
  }

  if updated.disabled != was.disabled {
    changes.push(if updated.disabled { :disabled } else { :enabled })
  }

  changes
}

pub fn readers_of(db: State, admin_id: Text, person: Member) -> List<Text> {
  claim every id: Text {
    result.has(id)
      == (id != admin_id and if id == person.id { not person.invited } else { db.handlers.has(id) })
  }

  claim result.all_distinct(id => id)

  var reader_ids = db.handlers.all().keys().filter(id => id != person.id)
  if not person.invited { reader_ids.push(person.id) }
  reader_ids.filter(id => id != admin_id)
}

// ## Sending

// Runs until the server stops.
pub fn keep_sending() {
  outbox.keep_sending(Alerts {}, (mailer, job) => send(mailer, job))
}

// The reader isn't checked again, or an admin could stop this by demoting or disabling them.
fn send(mailer: Mailer, job: jobs.Job<Alert>) {
  claim before outbox.mail_to(_, told, _, sent, _) {
    last members.Members.get(_, job.value.reader_id) returned some(account)
      and account == told
      and last wording(_, job.value) returned worded
      and worded == sent
  }

  reader = database.members().get(job.value.reader_id) else panic("no account is ever deleted")
  text = wording(database.state(), job.value)
  outbox.mail_to(mailer, reader, "An admin has changed an account", text, job.idempotency_key)
}

pub fn wording(db: State, alert: Alert) -> Text {
  (person, admin) = (one_line(db.name_of(alert.person_id)), one_line(db.name_of(alert.admin_id)))
  "An admin has {describe(alert.change)}.\n\nPerson: {person}\nDone by: {admin}\n"
}

fn describe(change: Change) -> Text {
  match change {
    :invited(:admin) => "invited someone as an admin"
    :invited(role) => "invited someone as a {role.name}"
    :role_changed(was, became) => "changed a role from {was.name} to {became.name}"
    :disabled => "disabled an account"
    :enabled => "enabled an account"
  }
}

// An admin chooses an invitee's name, and mustn't be able to add or hide lines with it.
fn one_line(name: Str) -> Text {
  printable = unicode.split_where(name, c => not unicode.is_printable(c)).join(" ")
  unicode.words(printable).join(" ")
}
