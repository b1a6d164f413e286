// Telling the admins of a complaint that's stuck: it awaits findings, and nobody is eligible. That
// isn't saved, but follows from the complaint and the list of handlers, so it can't go stale.
import server/backend { Staff, User }
import ./state { State }

pub data StuckComplaint { key id: Text, title: Text, stage: Int }

// The one that has waited longest at its stage comes first. Any that names the admin is left out.
export query list(admin: Staff, db: State) -> List<StuckComplaint> {
  user = User.of_staff(admin)
  db.stuck_complaint_ids(user).map(id => {
    filed = db.open_complaint(user, id)
    StuckComplaint { id, title: filed.title, stage: filed.stage() }
  })
}
