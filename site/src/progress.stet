// How far a complaint has come, and whom it's waiting for.
import icons { Icon }
import locale
import ../../src/case_file { CaseFile, Progress }
import ../../src/lists { Mark }

pub fn status_text(progress: Progress) -> Text {
  match progress.phase {
    :awaiting_findings => if progress.handler is some(name) {
      if progress.reply_by is none { "With {name}" } else { "Waiting for a reply" }
    } else {
      "Needs a handler"
    }
    :awaiting_answers => "With the member"
    :closed => "Closed"
  }
}

pub view StatusBadge(progress: Progress, is_mine: Bool = false) {
  if is_mine and progress.phase is :awaiting_answers {
    <span class="badge warning">"Your answer is needed"</span>
  } else if is_mine and progress.reply_by is not none {
    <span class="badge warning">"Your reply is needed"</span>
  } else if progress.is_overdue {
    <span class="badge danger">"{status_text(progress)}, overdue"</span>
  } else {
    <span class="badge" class.primary={progress.phase != :closed}>{status_text(progress)}</span>
  }
}

pub view NextStep(file: CaseFile) {
  live progress = file.progress

  <p
    class="alert next-step"
    class.warning={@progress.is_overdue}
    class.success={@progress.phase is :closed}
  >
    if @progress.reply_by is some(reply_by) {
      if file.is_mine {
        "Please reply to the questions below by "
      } else {
        "{file.member} has been asked to reply by "
      }
      "{locale.date_time(reply_by, :long)}."
    } else if @progress.due_at is some(due_at) {
      verb = if @progress.is_overdue { "were" } else { "are" }
      "The stage {@progress.stage} findings {verb} due by {locale.moment_date(due_at, :long)}."
    } else if @progress.phase is :closed {
      "This closed on {locale.moment_date(@progress.moved_at, :long)}, with every point accepted or finally decided."
    } else if file.is_mine {
      "The stage {@progress.stage} findings are in. Accept or appeal each one below."
    } else {
      "{file.member} has yet to answer the stage {@progress.stage} findings."
    }
  </p>
}

// A small circle for each point.
pub view PointMarks(marks: List<Mark>) {
  <span class="marks">
    for i, mark in marks key i {
      <span class="mark {mark.name}" role="img" aria-label="Point {i + 1} is {mark.name}">
        match mark {
          :open => "{i + 1}"
          :upheld => <Icon name={icons.check}/>
          :rejected => <Icon name={icons.x}/>
        }
      </span>
    }
  </span>
}
