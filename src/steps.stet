// What a set of findings, answers, questions or replies has to look like, and what it has to do to
// a complaint. Only claims use these, to judge complaint.stet, deciding.stet and asking.stet.
import ../share/procedure { Answer, Choice, Question, Reply, Ruling, Standing }
import ./complaint { Complaint }
import ./point { Appeal, Finding, Point }

pub spec fn are_fair_rulings(filed: Complaint, handler_id: Str, rulings: [Ruling]) -> Bool {
  lists_each_once(rulings.map(it => it.number), filed.points, :awaiting_finding)
    and every point in filed.points {
      if point.standing() == :awaiting_finding {
        every finding in point.findings { finding.handler_id != handler_id }
      }
    }
}

pub spec fn are_fair_answers(filed: Complaint, answers: [Answer]) -> Bool {
  lists_each_once(answers.map(it => it.number), filed.points, :awaiting_answer)
}

pub spec fn are_fair_questions(filed: Complaint, questions: [Question]) -> Bool {
  filed.rounds.count(it => it.stage == filed.stage()) < 2
    and questions.size > 0
    and questions.all_distinct(it => it.number)
    and every question in questions {
      filed.points.get(question.number - 1)?.standing() == :awaiting_finding
    }
}

// The latest round has had neither a reply nor findings, and there's one for each of its questions.
pub spec fn are_fair_replies(filed: Complaint, replies: [Reply]) -> Bool {
  filed.rounds.last() is some(latest)
    and latest.response is none
    and latest.stage == filed.stage()
    and filed.phase() == :awaiting_findings
    and replies.size == latest.questions.size
    and every question in latest.questions {
      any reply in replies { reply.number == question.number }
    }
}

// The latest round has just these replies.
pub spec fn saves_replies(updated: Complaint, replies: [Reply], at: Moment) -> Bool {
  updated.rounds.last()?.response is some(response)
    and response.replies == replies
    and response.at == at
}

// The point that the ruling was sent for has one more finding, which says just what was sent.
pub spec fn saves_ruling(
  was: Complaint,
  updated: Complaint,
  ruling: Ruling,
  handler_id: Text,
  at: Moment,
) -> Bool {
  earlier = was.points.get(ruling.number - 1) else return false
  later = updated.points.get(ruling.number - 1) else return false
  finding = Finding { handler_id, verdict: ruling.verdict, reason: ruling.reason, at }
  later.findings == earlier.findings + [finding]
}

// The point that the answer was sent for is accepted or appealed, as was chosen, and not both.
pub spec fn saves_answer(was: Complaint, updated: Complaint, answer: Answer, at: Moment) -> Bool {
  earlier = was.points.get(answer.number - 1) else return false
  later = updated.points.get(answer.number - 1) else return false
  is_answered(earlier, later, answer.choice, at)
}

pub spec fn is_answered(earlier: Point, later: Point, choice: Choice, at: Moment) -> Bool {
  later.grievance == earlier.grievance
    and later.remedy == earlier.remedy
    and later.findings == earlier.findings
    and match choice {
      :accept => later.accepted_at == at and later.appeals == earlier.appeals
      :appeal(grounds) =>
        later.accepted_at is none and later.appeals == earlier.appeals + [Appeal { grounds, at }]
    }
}

// These are the numbers of just the points that have this standing, in any order, with no repeats.
spec fn lists_each_once(numbers: [Int], points: [Point], standing: Standing) -> Bool {
  numbers.all_distinct(it => it)
    and numbers.all(it => 1 <= it <= points.size)
    and every i, point in points { numbers.has(i + 1) == (point.standing() == standing) }
}

// The code only compares two counts and looks up each point, which leaves no room for a number
// that's repeated or isn't wanted.
pub proof fn counting_is_enough(numbers: [Int], points: [Point], standing: Standing) {
  claim lists_each_once(numbers, points, standing)
    == (numbers.size == points.count(it => it.standing() == standing) and every i, point in points {
      if point.standing() == standing { numbers.has(i + 1) }
    })

  wanted = numbers_with(points, standing)
  if wanted.all(it => numbers.has(it)) { pigeonhole(wanted, it => it, numbers) }
  if lists_each_once(numbers, points, standing) { pigeonhole(numbers, it => it, wanted) }
}

spec fn numbers_with(points: [Point], standing: Standing) -> [Int] {
  claim result.size == points.count(it => it.standing() == standing)
  claim lists_each_once(result, points, standing)

  last = points.last() else return []
  earlier = numbers_with(points[..points.size - 1], standing)
  if last.standing() == standing { earlier + [points.size] } else { earlier }
}
