// A complaint, as it's saved.
import ../share/procedure { max_points }
import ../share/wording { Title }
import ./point { Point }

pub data Complaint {
  member_id: Text,
  title: Title,
  filed_at: Moment,
  subject_ids: List<Text>,  // the people whom it's about
  points: List<Point>,
} where 1 <= points.size <= max_points
