// Making a complaint.
import calls
import server/backend { After, Tx, User }
import ../share/procedure { max_points }
import ../share/wording { Grievance, Remedy, Title }
import ./complaint { Complaint }
import ./directory { Person }
import ./notices
import ./point { Point }
import ./state { State }
import ./stuck
import ./subjects { with_namesakes, with_subjects }

// `row` only tells the form's rows apart. Points are numbered by their order.
pub data NewPoint { key row: Int = 0, grievance: Grievance, remedy: Remedy }

pub data NewComplaint { title: Title, subjects: List<Person> = [], points: List<NewPoint> }

data Filing { id: Text, written: NewComplaint }

// Returns the complaint's id, which is also the reference that people quote.
export mutation file(_user: User, written: NewComplaint) -> After<Filing, Text> {
  After(Filing { id: new_reference(), written })
}

Filing is backend.Change {
  fn save(self, user: User, edit db: State, edit tx: Tx) -> Text {
    // It's saved as it was written, and names just those who have a name that was picked.
    claim if succeeds {
      db.saved_complaint(result) is some(saved)
        and saved.filed_at == tx.now
        and saved.title == @written.title
        and saved.points.size == @written.points.size
        and every i, point in @written.points {
          saved.points[i].grievance == point.grievance and saved.points[i].remedy == point.remedy
        }
        and every person in @written.subjects { saved.subject_ids.has(person.id) }
        and every id: Text {
          saved.subject_ids.has(id)
            == subjects.is_meant(old db, tx.user_id, @written.subjects.map(it => it.id), id)
        }
    }

    claim if succeeds { stuck.reports_new_spells(old db, db) }

    check_pace(db, user, tx.now)
    points = @written.points.map(it => Point { grievance: it.grievance, remedy: it.remedy })
    if not (1 <= points.size <= max_points) {
      fail calls.invalid("A complaint needs from 1 to {max_points} points.")
    }

    meant_ids = with_namesakes(db, tx.user_id, @written.subjects.map(it => it.id))
    subject_ids = with_subjects(db, tx.user_id, [], meant_ids)

    // This step keeps the proof quick.
    prove every id: Text {
      subject_ids.has(id)
        == subjects.is_meant(db, tx.user_id, @written.subjects.map(it => it.id), id)
    }

    filed = Complaint {
      member_id: tx.user_id,
      title: @written.title,
      filed_at: tx.now,
      subject_ids,
      points,
    }

    db.add_complaint(@id, filed)
    notices.announce(db, edit tx, @id, filed)
    stuck.announce(db, edit tx, @id, none, filed)
    @id
  }
}

// Each complaint is mailed to the handlers, so one account mustn't be able to flood them.
const max_per_day = 10

fn check_pace(db: State, user: User, now: Moment) {
  filed_times = db.own_complaint_ids(user).map(id => db.open_complaint(user, id).filed_at)
  if filed_times.count(it => it > now - 24h) >= max_per_day {
    fail calls.invalid(
      "You've made {max_per_day} complaints in a day. Please send this one tomorrow."
    )
  }
}

// These spell no words, and are hard to mistake for each other.
const reference_characters = "23456789BCDFGHJKMNPQRTVWXZ"

// A reference is random, as in "K7QM-2X9D". If they were counted, a gap would tell a handler that
// there's a complaint about them.
fn new_reference() -> Text {
  var reference = ""
  for position in 0..8 {
    if position == 4 { reference.add("-") }
    reference.push_char(Char(reference_characters[Random.below(reference_characters.size)]))
  }

  reference
}
