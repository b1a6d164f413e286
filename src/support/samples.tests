// Points, complaints and what people send about them, as plain values.
import calls
import ../../share/procedure { Answer, Question, Reply, Ruling }
import ../complaint { Complaint }
import ../directory { Person }
import ../evidence
import ../filing { NewComplaint, NewPoint }
import ../point { Finding, Point }

// ## What people send

// A complaint with three points.
pub fn about_the_shed() -> NewComplaint {
  NewComplaint {
    title: "The shed",
    points: [
      NewPoint { grievance: "It was pulled down.", remedy: "Rebuild it." },
      NewPoint { grievance: "My tools were lost.", remedy: "Replace them." },
      NewPoint { grievance: "Nobody told me.", remedy: "Apologize." },
    ],
  }
}

pub fn naming(ids: [Text]) -> NewComplaint {
  NewComplaint { ..about_the_shed(), subjects: ids.map(id => Person { id, name: "" }) }
}

pub fn one_point(title: Str, named_ids: [Text] = []) -> NewComplaint {
  points: List<NewPoint> = [NewPoint { grievance: "It leaks.", remedy: "Mend it." }]
  NewComplaint { ..naming(named_ids), title, points }
}

pub fn reject(number: Int) -> Ruling { Ruling { number, verdict: :rejected, reason: "Not shown." } }

pub fn uphold(number: Int) -> Ruling {
  Ruling { number, verdict: :upheld("We'll put it right."), reason: "It's admitted." }
}

pub fn accept(number: Int) -> Answer { Answer { number, choice: :accept } }
pub fn appeal(number: Int) -> Answer { Answer { number, choice: :appeal("Look again.") } }
pub fn question(number: Int) -> Question { Question { number, text: "When was point {number}?" } }
pub fn reply(number: Int) -> Reply { Reply { number, text: "Point {number} was in May." } }

pub fn attaching(id: Str, bytes: [u8], name: Str = "receipt.pdf") -> calls.ExportCall<()> {
  file = calls.Upload<10_000_000> {
    client_file_name: name,
    client_content_type: "application/pdf",
    bytes,
  }

  Server.evidence.add(id, file)
}

// ## What's saved

// A complaint by Mia about Bea.
pub fn mias_complaint(points: List<Point>) -> Complaint {
  Complaint {
    member_id: "mia",
    title: "The tap",
    filed_at: Moment.epoch(),
    subject_ids: ["bea"],
    points,
  }
}

pub fn rejection_by(handler_id: Str) -> Finding {
  Finding { handler_id, verdict: :rejected, reason: "It's dry.", at: Moment.epoch() }
}

pub fn appealed(point: Point) -> Point { point.with_choice(:appeal("It's wet."), Moment.epoch()) }
pub fn accepted(point: Point) -> Point { point.with_choice(:accept, Moment.epoch()) }

// A point that these handlers have rejected in turn. The last finding hasn't been answered.
pub fn heard_by(handler_ids: [Str]) -> Point {
  var point = Point { grievance: "It leaks.", remedy: "Mend it." }
  for i, handler_id in handler_ids {
    if i > 0 { point = appealed(point) }
    point = point.with_finding(rejection_by(handler_id))
  }

  point
}
