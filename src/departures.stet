// Telling people when a handler stops serving, because they've been made a member or disabled.
import server/backend { Tx }
import ./notices
import ./state { State }
import ./stuck

// Each complaint that has lost its handler was offered to the others once, and no other was.
pub spec fn reports_lost_handlers(before: State, after: State) -> Bool {
  every id: Text {
    is_lost = before.is_in_hand(id) and not after.is_in_hand(id)
    offer(id: id).calls.size == if is_lost { 1 } else { 0 }
  }
}

// Call this once the person has been taken off the list of handlers.
pub fn announce(db: State, edit tx: Tx, leaver_id: Str) {
  left_ids = db.complaints_left_with(leaver_id)
  for id in left_ids {
    invariant every other: Text {
      offer(id: other).calls.size
        == if left_ids.has(other) and not _rest.has(other) { 1 } else { 0 }
    }

    offer(db, edit tx, id)
  }

  stuck_ids = db.complaints_stuck_without(leaver_id)
  for id in stuck_ids {
    invariant every other: Text {
      stuck.tell_admins(id: other).calls.size
        == if stuck_ids.has(other) and not _rest.has(other) { 1 } else { 0 }
    }

    stuck.tell_admins(db, edit tx, id)
  }
}

// The admin who acted is told too, since the People page doesn't show what a handler had.
fn offer(db: State, edit tx: Tx, id: Str) {
  claim notices.tell_including_actor.calls.size == 1
  claim before notices.tell_including_actor(_, told_id, news, reader_ids) {
    told_id == id
      and news == :needs_handler
      and reader_ids.all_distinct(it => it)
      and db.saved_complaint(id) is some(filed)
      and every it: Text {
        reader_ids.has(it) == (db.handlers.has(it) and filed.conflict_of(it) is none)
      }
  }

  notices.tell_including_actor(edit tx, id, :needs_handler, db.handlers_eligible_for(id))
}
