// One point of a complaint, and all that has been said about it.
import locale
import ../../share/procedure { Standing, Verdict }
import ../../src/case_file { ShownFinding, ShownPoint }

// Its children are the fields for whatever the user can add. A form folds the settled points, so
// that those in dispute stand out.
pub view PointCard(point: ShownPoint, is_folded: Bool = false, children: view()) {
  <article class="card point" id="point-{point.number}">
    <div class="row">
      <h2>"Point {point.number}"</h2>
      <span
        class="badge end standing"
        class.primary={point.standing is :awaiting_finding | :awaiting_answer}
      >
        {standing_text(point.standing)}
      </span>
    </div>
    <p class="written grievance">{point.grievance}</p>
    <p class="written"><strong>"Remedy sought: "</strong>{point.remedy}</p>
    if is_folded and point.findings.last() is some(latest) {
      <details>
        <summary>"{verdict_text(latest.verdict)} at stage {latest.stage}, and settled"</summary>
        <Thread point={point}/>
      </details>
    } else {
      <Thread point={point}/>
    }
    children()
  </article>
}

view Thread(point: ShownPoint) {
  <ol class="thread">
    for finding in point.findings {
      <FindingEntry finding={finding}/>
      if finding.appeal is some(appeal) {
        <li class="answer">
          <p>
            <strong>"Appealed"</strong>
            <small class="muted">" on {locale.moment_date(appeal.at)}"</small>
          </p>
          <p class="written">{appeal.grounds}</p>
        </li>
      }
    }
    if point.accepted_at is some(at) {
      <li class="answer">
        <p>
          <strong>"Accepted"</strong><small class="muted">" on {locale.moment_date(at)}"</small>
        </p>
      </li>
    }
  </ol>
}

view FindingEntry(finding: ShownFinding) {
  <li class="finding {verdict_class(finding.verdict)}">
    <p>
      <strong class="verdict">"{verdict_text(finding.verdict)} at stage {finding.stage}"</strong>
      <small class="muted">" by {finding.handler}, {locale.moment_date(finding.at)}"</small>
    </p>
    <p class="written">{finding.reason}</p>
    if finding.verdict is :upheld(remedy) {
      <p class="written"><strong>"What will be done: "</strong>{remedy}</p>
    }
  </li>
}

pub table verdict_text(verdict: Verdict) -> Str {
  :upheld(_) => "Upheld"
  :rejected  => "Rejected"
}

pub table verdict_class(verdict: Verdict) -> Literal {
  :upheld(_) => "upheld"
  :rejected  => "rejected"
}

pub table standing_text(standing: Standing) -> Str {
  :awaiting_finding => "Awaiting a finding"
  :awaiting_answer  => "Open to appeal"
  :accepted         => "Accepted"
  :final            => "Finally decided"
}
