// One complaint, as it's shown to someone who may open it.
import server/backend { Now, User }
import ../share/procedure { Phase, Standing, Verdict }
import ../share/wording { Remedy }
import ./complaint { Complaint }
import ./names { Names, name_key, people_called }
import ./point { Appeal, Point }
import ./round { Round }
import ./state { State }

pub data CaseFile {
  id: Text,
  title: Text,
  member: Text,
  is_mine: Bool,
  may_hear: Bool,
  subjects: List<Text>,
  filed_at: Moment,
  progress: Progress,
  rounds: Rounds,
  points: List<ShownPoint>,
}

// How many rounds of questions have been asked and replied to in all, and are left at this stage.
pub data Rounds { asked: Int, replied: Int, left: Int }

pub data Progress {
  phase: Phase,
  stage: Int,
  handler: Text?,
  moved_at: Moment,
  due_at: Moment?,
  is_overdue: Bool,
  reply_by: Moment?,  // while a round of questions is open
}

pub data ShownPoint {
  key number: Int,
  grievance: Text,
  remedy: Remedy,
  standing: Standing,
  questions: List<ShownQuestion>,
  findings: List<ShownFinding>,
  accepted_at: Moment?,
}

pub data ShownQuestion {
  key round: Int,
  stage: Int,
  handler: Text,
  text: Text,
  at: Moment,
  reply: ReplyState,
}

// A reply is awaited for as long as one would be taken, even late.
pub type ReplyState = awaited | given(ShownReply) | missed

pub data ShownReply { text: Text, at: Moment, is_late: Bool }

pub data ShownFinding {
  key stage: Int,
  handler: Text,
  verdict: Verdict,
  reason: Text,
  at: Moment,
  appeal: Appeal?,
}

export query open(user: User, db: State, now: Now, id: Text) -> CaseFile {
  claim succeeds == db.is_open_to(user.id, user.role, id)

  // People rule on a point and answer it by the number that they're shown here.
  claim if succeeds {
    db.saved_complaint(id) is some(saved)
      and result.id == id
      and result.progress.phase == saved.phase()
      and result.progress.stage == saved.stage()
      and result.points.size == saved.points.size
      and every i, shown in result.points {
        shown.number == i + 1 and shows(shown, saved.points[i])
      }
  }

  // Findings are only taken from a page that has shown every reply, which it knows by this count.
  claim if succeeds {
    db.saved_complaint(id) is some(saved)
      and result.rounds.replied == saved.rounds.count(it => it.response is not none)
      and every i, shown in result.points { shows_questions(shown.questions, saved, i + 1) }
  }

  filed = db.open_complaint(user, id)
  CaseFile {
    id,
    title: filed.title,
    member: db.name_of(filed.member_id),
    is_mine: filed.member_id == user.id,
    may_hear: state.may_hear(user, filed),
    subjects: show_subjects(db.names, filed),
    filed_at: filed.filed_at,
    progress: progress_of(db, filed, now),
    rounds: Rounds {
      asked: filed.rounds.size,
      replied: filed.rounds_replied(),
      left: filed.rounds_left(),
    },
    points: List.filled_by(filed.points.size, i => show_point(db, filed, i + 1)),
  }
}

// Each name comes once. A shared one says how many people are named, even if that's only one, so
// that it isn't taken to cover a namesake who can still open the complaint.
fn show_subjects(names: Names, filed: Complaint) -> List<Text> {
  named = filed.subject_ids.map(id => names.get(id) else panic("only an account can be named"))
  named.group_by(name => name_key(name)).map((key, spellings) => {
    is_shared = people_called(names, key).count(id => id != filed.member_id) > 1
    count = spellings.size.with_noun("person", "people")
    if is_shared { "{spellings[0]} ({count})" } else { spellings[0] }
  })
}

pub fn progress_of(db: State, filed: Complaint, now: Moment) -> Progress {
  Progress {
    phase: filed.phase(),
    stage: filed.stage(),
    handler: db.handler_of(filed).map(id => db.name_of(id)),
    moved_at: filed.last_moved_at(),
    due_at: filed.due_at(),
    is_overdue: filed.is_overdue(now),
    reply_by: filed.reply_by(now),
  }
}

spec fn shows(shown: ShownPoint, saved: Point) -> Bool {
  opaque  // This keeps the proofs in privacy.stet quick.

  shown.grievance == saved.grievance
    and shown.remedy == saved.remedy
    and shown.standing == saved.standing()
    and shown.findings.size == saved.findings.size
    and every i, finding in shown.findings {
      finding.stage == i + 1
        and finding.verdict == saved.findings[i].verdict
        and finding.reason == saved.findings[i].reason
        and finding.appeal == saved.appeals.get(i)
    }
}

fn show_point(db: State, filed: Complaint, number: Int) -> ShownPoint {
  point = filed.points[number - 1]
  ShownPoint {
    number,
    grievance: point.grievance,
    remedy: point.remedy,
    standing: point.standing(),
    questions: show_questions(db, filed, number),
    findings: List.filled_by(point.findings.size, i => show_finding(db, point, i)),
    accepted_at: point.accepted_at,
  }
}

// Every round that asked about this point is shown, and nothing else is.
spec fn shows_questions(shown: [ShownQuestion], filed: Complaint, number: Int) -> Bool {
  opaque  // This keeps the proofs in privacy.stet quick.

  shown.all(it => is_on_record(it, filed, number)) and every i, round in filed.rounds {
    if round.questions.any(it => it.number == number) { shown.any(it => it.round == i + 1) }
  }
}

// It was asked about this point in that round, and has that round's reply on this point, if any.
spec fn is_on_record(shown: ShownQuestion, filed: Complaint, number: Int) -> Bool {
  filed.rounds.get(shown.round - 1) is some(round)
    and shown.stage == round.stage
    and round.questions.any(it => it.number == number and it.text == shown.text)
    and match shown.reply {
      :given(reply) => round.response is some(response)
        and response.replies.any(it => it.number == number and it.text == reply.text)
        and reply.is_late == (response.at >= round.asked_at + 168h)
      :awaited | :missed => round.response is none
    }
}

fn show_questions(db: State, filed: Complaint, number: Int) -> List<ShownQuestion> {
  claim shows_questions(result, filed, number)

  var shown = List<ShownQuestion>()
  for i, round in filed.rounds {
    invariant every it in shown { is_on_record(it, filed, number) }
    invariant every j in 0..i {
      if filed.rounds[j].questions.any(it => it.number == number) {
        shown.any(it => it.round == j + 1)
      }
    }

    question = round.questions.first_where(it => it.number == number) else continue
    is_pending = i + 1 == filed.rounds.size and filed.pending_round() is not none
    shown.push(ShownQuestion {
      round: i + 1,
      stage: round.stage,
      handler: db.name_of(round.handler_id),
      text: question.text,
      at: round.asked_at,
      reply: if is_pending { :awaited } else { show_reply(round, number) },
    })
  }

  shown
}

fn show_reply(round: Round, number: Int) -> ReplyState {
  response = round.response else return :missed
  reply = response.replies.first_where(it => it.number == number)
    else panic("every question has its reply")
  :given(ShownReply { text: reply.text, at: response.at, is_late: round.is_late(response.at) })
}

fn show_finding(db: State, point: Point, index: Int) -> ShownFinding {
  finding = point.findings[index]
  ShownFinding {
    stage: index + 1,
    handler: db.name_of(finding.handler_id),
    verdict: finding.verdict,
    reason: finding.reason,
    at: finding.at,
    appeal: point.appeals.get(index),
  }
}
