// The points, with fields in which the handler rules on each one that's in dispute.
import calls
import drafts
import editing { Draft }
import widgets/toasts
import ../../share/procedure { Ruling, final_stage }
import ../../share/wording { Remedy }
import ../../src/case_file { CaseFile }
import ../../src/deciding
import ./layout { LongField, RadioCard }
import ./point_card { PointCard }

pub view FindingsForm(file: CaseFile) {
  live stage = file.progress.stage
  live decision = calls.deciding_on(@stage)
  live is_waiting = file.progress.reply_by is not none
  var draft = Draft<List<Ruling>>.blank().preset((edit rulings) => {
    for point in file.points {
      if point.standing is :awaiting_finding { rulings.add().number.set(point.number) }
    }
  })

  <form
    edits={edit @draft}
    key={@stage}
    on.submit={
      await Server.deciding.issue_findings(
        file.id,
        @decision.seen,
        form,
        // allow(unchecked-edit): findings go through as soon as the page shows the latest reply.
        replied: calls.Seen.of(file.rounds.replied),
      )
      toasts.show("Your findings have been issued.", kind: :success)
    }
  >
    for point in file.points {
      <PointCard point={point} member={file.member} is_folded={point.standing is :accepted}>
        for i, ruling in @draft if ruling.number.value() == point.number {
          <RulingFields number={point.number} sought={point.remedy} ruling={edit @draft[i]}/>
        }
      </PointCard>
    }
    <drafts.Autosave name="findings at stage {@stage}"/>
    <footer>
      <small class="muted">
        if @is_waiting {
          "You can issue these once the member replies, or their time is up. "
        }
        "Findings can't be changed once they're issued."
        if @stage == final_stage { " These are final, and will close the complaint." }
      </small>
      <button class="primary" disabled={@is_waiting}>"Issue findings"</button>
    </footer>
  </form>
}

view RulingFields(number: Int, sought: Remedy, edit ruling: Draft<Ruling>) {
  <fieldset class="your-turn">
    <legend>"Your finding"</legend>
    <div class="radio-cards">
      <RadioCard
        title="Uphold"
        hint="The member is right."
        aria-label="Uphold point {number}"
        value="upheld"
        name="verdict-{number}"
        checked={edit @ruling.verdict}
      />
      <RadioCard
        title="Reject"
        hint="The point isn't made out."
        aria-label="Reject point {number}"
        value="rejected"
        name="verdict-{number}"
        checked={edit @ruling.verdict}
      />
    </div>
    <LongField
      label="Your reason, which the member will read"
      aria-label="Your reason on point {number}"
      value={edit @ruling.reason}
      required
    />
    if @ruling.verdict.upheld.is_on() {
      <LongField
        label="What will be done"
        aria-label="What will be done on point {number}"
        value={edit @ruling.verdict.upheld}
        required
      />
      <button
        type="button"
        class="link"
        aria-label="Grant the remedy sought on point {number}"
        on.click={@ruling.verdict.upheld.set(sought)}
      >
        "Grant the remedy sought"
      </button>
    }
  </fieldset>
}
