// One point of a complaint, and all that has been said about it.
import locale
import ../../share/procedure { Standing, Verdict, final_stage }
import ../../src/case_file { ShownFinding, ShownPoint, ShownQuestion }

// Its children are the fields for whatever the user can add. A form folds the settled points, so
// that those in dispute stand out.
pub view PointCard(point: ShownPoint, member: Str, is_folded: Bool = false, children: view()) {
  <article class="card point" id="point-{point.number}">
    <div class="row">
      <h2>"Point {point.number}"</h2>
      <span
        class="badge end standing"
        class.primary={point.standing is :awaiting_finding | :awaiting_answer}
      >
        {standing_text(point.standing)}
      </span>
    </div>
    <p class="written grievance">{point.grievance}</p>
    <p class="written"><strong>"Remedy sought: "</strong>{point.remedy}</p>
    if is_folded and point.findings.last() is some(latest) {
      <details>
        <summary>"{verdict_text(latest.verdict)} at stage {latest.stage}, and settled"</summary>
        <Thread point={point} member={member}/>
      </details>
    } else {
      <Thread point={point} member={member}/>
    }
    children()
  </article>
}

// Each stage has its questions, and then its finding.
view Thread(point: ShownPoint, member: Str) {
  <ol class="thread">
    for stage in 1..=final_stage {
      for question in point.questions if question.stage == stage {
        <QuestionEntries question={question} member={member}/>
      }
      finding = point.findings.get(stage - 1) else continue
      <FindingEntry finding={finding}/>
      if finding.appeal is some(appeal) {
        <li class="answer">
          <p>
            <strong>"Appealed"</strong>
            <small class="muted">" on {locale.moment_date(appeal.at)}"</small>
          </p>
          <p class="written">{appeal.grounds}</p>
        </li>
      }
    }
    if point.accepted_at is some(at) {
      <li class="answer">
        <p>
          <strong>"Accepted"</strong><small class="muted">" on {locale.moment_date(at)}"</small>
        </p>
      </li>
    }
  </ol>
}

view QuestionEntries(question: ShownQuestion, member: Str) {
  <li class="question">
    <p>
      <strong>"Asked at stage {question.stage}"</strong>
      <small class="muted">" by {question.handler}, {locale.moment_date(question.at)}"</small>
    </p>
    <p class="written">{question.text}</p>
    match question.reply {
      :awaited => <p><span class="badge">"Awaiting a reply"</span></p>
      :missed => <p><span class="badge">"No reply"</span></p>
      :given(_) => {}
    }
  </li>
  if question.reply is :given(reply) {
    <li class="reply">
      <p>
        <strong>
          if reply.is_late { "Late reply" } else { "Reply" }
        </strong>
        <small class="muted">" from {member}, {locale.moment_date(reply.at)}"</small>
      </p>
      <p class="written">{reply.text}</p>
    </li>
  }
}

view FindingEntry(finding: ShownFinding) {
  <li class="finding {verdict_class(finding.verdict)}">
    <p>
      <strong class="verdict">"{verdict_text(finding.verdict)} at stage {finding.stage}"</strong>
      <small class="muted">" by {finding.handler}, {locale.moment_date(finding.at)}"</small>
    </p>
    <p class="written">{finding.reason}</p>
    if finding.verdict is :upheld(remedy) {
      <p class="written"><strong>"What will be done: "</strong>{remedy}</p>
    }
  </li>
}

pub table verdict_text(verdict: Verdict) -> Str {
  :upheld(_) => "Upheld"
  :rejected  => "Rejected"
}

pub table verdict_class(verdict: Verdict) -> Literal {
  :upheld(_) => "upheld"
  :rejected  => "rejected"
}

pub table standing_text(standing: Standing) -> Str {
  :awaiting_finding => "Awaiting a finding"
  :awaiting_answer  => "Open to appeal"
  :accepted         => "Accepted"
  :final            => "Finally decided"
}
