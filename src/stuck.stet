// Telling the admins of a complaint that's stuck: it awaits findings, and nobody is eligible. That
// isn't saved, but follows from the complaint and the list of handlers, so it can't go stale.
import server/backend { Staff, Tx, User }
import ./complaint { Complaint }
import ./notices
import ./roles { Role }
import ./state { State }

pub data StuckComplaint { key id: Text, title: Text, stage: Int }

// The one that has waited longest at its stage comes first. Any that names the admin is left out.
export query list(admin: Staff, db: State) -> List<StuckComplaint> {
  spec viewer = User.of_staff(admin)
  claim succeeds and every id: Text {
    result.any(it => it.id == id)
      == (db.is_open_to(viewer.id, viewer.role, id) and db.counts_as_stuck(id))
  }

  // No row tells an admin of a complaint about them, or calls for a handler who isn't needed.
  claim succeeds and every row in result {
    db.saved_complaint(row.id) is some(saved)
      and not saved.subject_ids.has(viewer.id)
      and saved.phase() == :awaiting_findings
      and (row.title, row.stage) == (saved.title, saved.stage())
  }

  user = User.of_staff(admin)
  db.stuck_complaint_ids(user).map(id => {
    filed = db.open_complaint(user, id)
    StuckComplaint { id, title: filed.title, stage: filed.stage() }
  })
}

// ## Email
// Only the change that begins a spell of being stuck sends one, so nothing has to record it.

// The admins were told once of each complaint that has become stuck, and not of any other.
pub spec fn reports_new_spells(before: State, after: State) -> Bool {
  every id: Text {
    is_new = after.counts_as_stuck(id) and not before.counts_as_stuck(id)
    tell_admins(id: id).calls.size == if is_new { 1 } else { 0 }
  }
}

// Call this once a complaint has been saved, if it's new, or its stage or subjects have changed.
pub fn announce(db: State, edit tx: Tx, id: Str, was: Complaint?, updated: Complaint) {
  was_stuck = was is some(earlier) and db.is_stuck(earlier)
  if db.is_stuck(updated) and not was_stuck { tell_admins(db, edit tx, id) }
}

// An admin whom the complaint names mustn't learn that it exists, even if that leaves nobody.
pub fn tell_admins(db: State, edit tx: Tx, id: Str) {
  claim notices.tell_except_actor.calls.size == 1
  claim before notices.tell_except_actor(then, told_id, news, reader_ids) {
    told_id == id and news == :stuck and reader_ids.all_distinct(it => it) and every it: Text {
      reader_ids.has(it)
        == (db.handlers.has(it)
          and then.members.get(it) is some(account)
          and roles.is_admin(account.role)
          and not account.disabled
          and db.is_open_to(account.id, account.role, id))
    }
  }

  admin_ids = db.handlers.all().keys().filter(it => {
    account = tx.members.get(it) else panic("no account is ever deleted")
    account.role >= Role.admin.rank() and db.may_be_told(account, id)
  })

  notices.tell_except_actor(edit tx, id, :stuck, admin_ids)
}
