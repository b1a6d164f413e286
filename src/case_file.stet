// One complaint, as it's shown to someone who may open it.
import server/backend { User }
import ../share/procedure { Phase, Standing }
import ./point { Point }
import ./state { State }

pub data CaseFile {
  id: Text,
  title: Text,
  member: Text,
  is_mine: Bool,
  subjects: List<Text>,
  filed_at: Moment,
  phase: Phase,
  stage: Int,
  points: List<ShownPoint>,
}

pub data ShownPoint { key number: Int, grievance: Text, remedy: Text, standing: Standing }

export query open(user: User, db: State, id: Text) -> CaseFile {
  filed = db.open_complaint(user, id)
  CaseFile {
    id,
    title: filed.title,
    member: db.name_of(filed.member_id),
    is_mine: filed.member_id == user.id,
    subjects: filed.subject_ids.map(it => db.name_of(it)),
    filed_at: filed.filed_at,
    phase: filed.phase(),
    stage: filed.stage(),
    points: List.filled_by(filed.points.size, i => show_point(i + 1, filed.points[i])),
  }
}

fn show_point(number: Int, point: Point) -> ShownPoint {
  ShownPoint {
    number,
    grievance: point.grievance,
    remedy: point.remedy,
    standing: point.standing(),
  }
}
