// How far a complaint has come, and whom it's waiting for.
import locale
import ../../src/case_file { Progress }

pub fn status_text(progress: Progress) -> Text {
  match progress.phase {
    :awaiting_findings => if progress.handler is some(name) {
      "With {name}"
    } else {
      "Needs a handler"
    }
    :awaiting_answers => "With the member"
    :closed => "Closed"
  }
}

pub view StatusBadge(progress: Progress) {
  <span class="badge" class.danger={progress.is_overdue}>
    {status_text(progress)}
    if progress.is_overdue { ", overdue" }
  </span>
}

pub view NextStep(progress: Progress) {
  <p class="next-step">
    if progress.due_at is some(due_at) {
      verb = if progress.is_overdue { "were" } else { "are" }
      "The stage {progress.stage} findings {verb} due by {locale.moment_date(due_at, :long)}."
    }
  </p>
}
