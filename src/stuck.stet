// Telling the admins of a complaint that's stuck: it awaits findings, and nobody is eligible. That
// isn't saved, but follows from the complaint and the list of handlers, so it can't go stale.
import server/backend { Staff, Tx, User }
import ./complaint { Complaint }
import ./notices
import ./roles { Role }
import ./state { State }

pub data StuckComplaint { key id: Text, title: Text, stage: Int }

// The one that has waited longest at its stage comes first. Any that names the admin is left out.
export query list(admin: Staff, db: State) -> List<StuckComplaint> {
  user = User.of_staff(admin)
  db.stuck_complaint_ids(user).map(id => {
    filed = db.open_complaint(user, id)
    StuckComplaint { id, title: filed.title, stage: filed.stage() }
  })
}

// ## Email
// Only the change that begins a spell of being stuck sends one, so nothing has to record it.

// Call this once a complaint has been saved, if it's new, or its stage or subjects have changed.
pub fn announce(db: State, edit tx: Tx, id: Str, was: Complaint?, now: Complaint) {
  was_stuck = was is some(earlier) and db.is_stuck(earlier)
  if db.is_stuck(now) and not was_stuck { tell_admins(db, edit tx, id) }
}

// Call this once the list of handlers has been updated, with whether this person was on it.
pub fn announce_departure(db: State, edit tx: Tx, person_id: Str, was_serving: Bool) {
  if not was_serving or db.handlers.has(person_id) { return }
  for id in db.ids_stuck_without(person_id) { tell_admins(db, edit tx, id) }
}

// An admin whom the complaint names mustn't learn that it exists, even if that leaves nobody.
fn tell_admins(db: State, edit tx: Tx, id: Str) {
  admin_ids = db.handlers.all().keys().filter(it => {
    account = tx.members.get(it) else panic("no account is ever deleted")
    account.role >= Role.admin.rank() and db.may_be_told(account, id)
  })

  notices.tell(edit tx, id, :stuck, admin_ids)
}
