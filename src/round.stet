// One round of a handler's questions to the member, and the member's reply to it.
import ../share/procedure { Question, Reply, days_to_reply }

pub data Response { replies: List<Reply>, at: Moment }

// Whether it's open isn't saved, but follows from the time, so no job has to close it.
pub data Round {
  stage: Int,
  handler_id: Text,
  asked_at: Moment,
  questions: List<Question>,
  response: Response? = none,
}

pub fn Round.reply_by(self) -> Moment { @asked_at + 24h * days_to_reply }

pub fn Round.is_late(self, at: Moment) -> Bool { at >= @reply_by() }

// How long it was open. With no reply, that's as long as it can be.
pub fn Round.time_open(self) -> Duration {
  closed_at = if @response is some(response) { min(response.at, @reply_by()) } else { @reply_by() }

  // The server's clock may have been set back between the two.
  if closed_at < @asked_at { 0s } else { closed_at - @asked_at }
}
