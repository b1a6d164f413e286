// Where the handler writes a round of questions. It stands beside the form for findings, and
// doesn't take its place, so that what's typed there stays.
import calls { Seen }
import drafts
import editing { Draft }
import widgets/toasts
import ../../share/procedure { Question, days_to_reply, rounds_per_stage }
import ../../share/wording { QuestionText }
import ../../src/asking
import ../../src/case_file { CaseFile }
import ./layout { LongField }

// Each point that can be asked about has one, which is left blank if there's no question.
data Slot { key number: Int, text: QuestionText? }

pub view QuestionsForm(file: CaseFile) {
  if file.rounds.left == 0 {
    <p class="muted">
      "This stage has had its {rounds_per_stage} rounds of questions, so there are none left."
    </p>
  } else if file.progress.reply_by is none {
    <RoundForm key={(file.progress.stage, file.rounds.asked)} file={file}/>
  }
}

view RoundForm(file: CaseFile) {
  live stage = file.progress.stage
  live round = file.rounds.asked + 1
  live name = "questions at stage {@stage}, round {@round}"
  var starts_open = drafts.exists(@name)
  var draft = Draft<List<Slot>>.blank().preset((edit slots) => {
    for point in file.points {
      if point.standing is :awaiting_finding { slots.add().number.set(point.number) }
    }
  })

  fn send(slots: List<Slot>) {
    questions = slots.filter_map(slot => Question { number: slot.number, text: try slot.text })

    // allow(unchecked-edit): this view starts afresh when the stage or the round changes.
    await Server.asking.ask(file.id, Seen.of(@stage), Seen.of(@round), questions)
  }

  <details class="card asking" open={@starts_open}>
    <summary>"Ask the member before you rule"</summary>
    <form
      edits={edit @draft}
      key={@round}
      on.submit={
        await send(form)
        form.reset()
        toasts.show("Your questions have been sent.", kind: :success)
      }
    >
      <p>
        "The member will read your questions, and has {days_to_reply} days to reply. "
        "Findings wait until they have, or that time is up. "
        "This stage has {file.rounds.left.with_noun("round", "rounds")} of questions left."
      </p>
      for point in file.points {
        for i, slot in @draft if slot.number.value() == point.number {
          <div class="your-turn">
            <p class="about"><strong>"{point.number}. "</strong>{point.grievance}</p>
            <LongField
              label="Your question, if you have one"
              aria-label="Your question on point {point.number}"
              value={edit @draft[i].text}
            />
          </div>
        }
      }
      <drafts.Autosave name={@name}/>
      <footer>
        <small class="muted">"Questions can't be changed once they're sent."</small>
        <button>"Send questions"</button>
      </footer>
    </form>
  </details>
}
