// Looking through complaints to choose whom to email. Nothing here asks who the caller is, and a
// complaint that it finds may name them, so no answer may depend on it. main.stet claims that only
// the code that queues mail calls these.
part of state

// Those who are waiting for the member's reply, which is nobody if one wouldn't be taken.
pub fn State.handlers_awaiting_reply(self, id: Str) -> List<Text> {
  filed = @complaints.get(id) else panic("no complaint is ever removed")
  if filed.pending_round() is none { [] } else { @handler_or_eligible_ids(filed) }
}

pub fn State.handlers_eligible_for(self, id: Str) -> List<Text> {
  @eligible_ids(@complaints.get(id) else panic("no complaint is ever removed"))
}

// The ids of those that await this person's findings, even if they're no longer serving.
pub fn State.complaints_left_with(self, person_id: Str) -> Set<Text> {
  claim every id: Text {
    result.has(id)
      == (@complaints.row(id) is some(it)
        and it.phase() == :awaiting_findings
        and it.handler_id == person_id)
  }

  Set.of(@complaints.all_by(it => it.waiting_since).keys().filter(id => {
    @complaints.get(id) is some(filed) and filed.handler_id == person_id
  }))
}

// The ids of those that are stuck, but that this person could hear if they were serving.
pub fn State.complaints_stuck_without(self, person_id: Str) -> Set<Text> {
  claim every id: Text {
    result.has(id)
      == (@counts_as_stuck(id)
        and @complaints.row(id) is some(it)
        and it.conflict_of(person_id) is none)
  }

  Set.of(@complaints.all_by(it => it.waiting_since).keys().filter(id => {
    @complaints.get(id) is some(filed) and filed.conflict_of(person_id) is none and @is_stuck(filed)
  }))
}
