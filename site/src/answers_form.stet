// The points, with fields in which the member accepts or appeals each new finding.
import calls
import drafts
import editing { Draft }
import locale
import widgets/toasts
import ../../share/procedure { Answer, final_stage }
import ../../src/case_file { CaseFile }
import ../../src/deciding
import ./layout { LongField, RadioCard }
import ./point_card { PointCard }

pub view AnswersForm(file: CaseFile) {
  live stage = file.progress.stage
  live decision = calls.deciding_on(@stage)
  var draft = Draft<List<Answer>>.blank().preset((edit answers) => {
    for point in file.points {
      if point.standing is :awaiting_answer { answers.add().number.set(point.number) }
    }
  })

  <form
    edits={edit @draft}
    key={@stage}
    on.submit={
      await Server.deciding.answer_findings(file.id, @decision.seen, form)
      toasts.show("Your answers have been sent.", kind: :success)
    }
  >
    for point in file.points {
      <PointCard point={point} member={file.member} is_folded={point.standing is :accepted}>
        for i, answer in @draft if answer.number.value() == point.number {
          <AnswerFields number={point.number} next_stage={@stage + 1} answer={edit @draft[i]}/>
        }
      </PointCard>
    }
    <drafts.Autosave name="answers at stage {@stage}"/>
    <footer>
      <p role="status" class="consequences">
        if points_with(@draft, "accept") is some(points) { "This settles {points} for good. " }
        if points_with(@draft, "appeal") is some(points) {
          "Stage {@stage + 1} will hear {points}."
        }
      </p>
      <button class="primary">"Send answers"</button>
    </footer>
  </form>
}

// Names the points that have this choice, as in "points 1 and 3", or is none if there aren't any.
fn points_with(answers: Draft<List<Answer>>, choice: Str) -> Text? {
  numbers = answers.filter(it => it.choice.text() == choice).map(it => Text(it.number.text()))
  match numbers.size {
    0 => none
    1 => "point {numbers[0]}"
    else => "points {locale.list(numbers)}"
  }
}

view AnswerFields(number: Int, next_stage: Int, edit answer: Draft<Answer>) {
  <fieldset class="your-turn">
    <legend>"Your answer"</legend>
    <div class="radio-cards">
      <RadioCard
        title="Accept"
        hint="No later stage can change it."
        aria-label="Accept point {number}"
        value="accept"
        name="choice-{number}"
        checked={edit @answer.choice}
      />
      <RadioCard
        title="Appeal"
        hint={
          if next_stage == final_stage {
            "Someone new has the last word."
          } else {
            "Someone new decides it afresh."
          }
        }
        aria-label="Appeal point {number}"
        value="appeal"
        name="choice-{number}"
        checked={edit @answer.choice}
      />
    </div>
    if @answer.choice.appeal.is_on() {
      <LongField
        label="Why is the finding wrong?"
        aria-label="Why is the finding wrong? Point {number}"
        value={edit @answer.choice.appeal}
        required
      />
      <small class="muted">
        "The next finding will replace this one, even if it gives you less."
      </small>
    }
  </fieldset>
}
