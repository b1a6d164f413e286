// The lists of complaints.
import server/backend { User }
import ./state { ComplaintRow, State }

pub data Summary { key id: Text, title: Text, filed_at: Moment, point_count: Int }

// The complaints that the user has made, newest first.
export query mine(user: User, db: State) -> List<Summary> {
  db.own_complaints(user).map(summarize).sorted_by(it => it.filed_at).reversed()
}

fn summarize(row: ComplaintRow) -> Summary {
  ComplaintRow { id, complaint } = row
  Summary {
    id,
    title: complaint.title,
    filed_at: complaint.filed_at,
    point_count: complaint.points.size,
  }
}
