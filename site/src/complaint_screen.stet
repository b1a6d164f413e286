// One complaint, with all that has been decided and whatever the user can do next.
import icons { Icon }
import locale
import ../../src/assigning
import ../../src/case_file { CaseFile }
import ./answers_form { AnswersForm }
import ./evidence_panel { EvidencePanel }
import ./findings_form { FindingsForm }
import ./handlers_panel { HandlersPanel }
import ./layout { Shell }
import ./notes_panel { NotesPanel }
import ./point_card { PointCard }
import ./progress { NextStep, StatusBadge }
import ./questions_form { QuestionsForm }
import ./replies_form { RepliesForm, awaits_reply }
import ./stage_map { StageMap }
import ./subjects_panel { SubjectsPanel }

view ComplaintScreen(id: Text) at "/complaints/{id}" in Shell {
  live file = await Server.case_file.open(id)
  live bench = await Server.assigning.bench(id)

  // A browser's history keeps the title, so that has only the reference.
  <title>"Complaint {id}"</title>
  <header>
    <hgroup>
      <h1>{@file.title}</h1>
      <p>"{id} · Made by {@file.member} on {locale.moment_date(@file.filed_at, :long)}"</p>
    </hgroup>
    <StatusBadge progress={@file.progress} is_mine={@file.is_mine}/>
    if @file.points.all(it => not it.findings.is_empty()) {
      <a
        class="button"
        class.primary={@file.progress.phase is :closed}
        href="/complaints/{id}/letter"
      >
        <Icon name={icons.mail_open}/>"Outcome letter"
      </a>
    }
  </header>
  <div class="with-aside">
    <div class="stack">
      <NextStep file={@file}/>
      <StageMap points={@file.points}/>
      if @file.may_hear {
        <QuestionsForm file={@file}/>
        <FindingsForm file={@file}/>
      } else if @file.is_mine and @file.points.any(awaits_reply) {
        <RepliesForm file={@file}/>
      } else if @file.is_mine and @file.progress.phase is :awaiting_answers {
        <AnswersForm file={@file}/>
      } else {
        for point in @file.points { <PointCard point={point} member={@file.member}/> }
      }
    </div>
    <aside class="panels">
      if @file.progress.phase is :awaiting_findings { <HandlersPanel bench={@bench}/> }
      <SubjectsPanel file={@file}/>
      <EvidencePanel id={id} may_add={@file.is_mine and @file.progress.phase != :closed}/>
      if not @file.is_mine { <NotesPanel id={id}/> }
    </aside>
  </div>
}
