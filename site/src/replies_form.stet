// The points, with fields in which the member replies to the latest round of questions.
import calls { Seen }
import drafts
import editing { Draft }
import widgets/toasts
import ../../share/procedure { Reply }
import ../../src/asking
import ../../src/case_file { CaseFile, ShownPoint }
import ./layout { LongField }
import ./point_card { PointCard }

pub fn awaits_reply(point: ShownPoint) -> Bool { point.questions.any(it => it.reply is :awaited) }

pub view RepliesForm(file: CaseFile) {
  live round = file.rounds.asked
  var draft = Draft<List<Reply>>.blank().preset((edit replies) => {
    for point in file.points {
      if awaits_reply(point) { replies.add().number.set(point.number) }
    }
  })

  <form
    edits={edit @draft}
    key={@round}
    on.submit={
      // allow(unchecked-edit): the form starts afresh when the round changes.
      await Server.asking.send_replies(file.id, Seen.of(@round), form)
      toasts.show("Your reply has been sent.", kind: :success)
    }
  >
    for point in file.points {
      <PointCard point={point} member={file.member} is_folded={point.standing is :accepted}>
        for i, reply in @draft if reply.number.value() == point.number {
          <div class="your-turn">
            <LongField
              label="Your reply"
              aria-label="Your reply on point {point.number}"
              value={edit @draft[i].text}
              required
            />
          </div>
        }
      </PointCard>
    }
    <drafts.Autosave name="reply to round {@round}"/>
    <footer>
      <small class="muted">
        "You reply once, to all the questions together. You can also add evidence."
        if file.progress.reply_by is none {
          " The time to reply has ended, so this will be marked as late."
        }
      </small>
      <button class="primary">"Send reply"</button>
    </footer>
  </form>
}
