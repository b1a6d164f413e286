// Who has a complaint, and who is eligible for it. The code here looks up no complaint, and only
// speaks of one that it's given.
part of state

// A handler who has been demoted or disabled no longer has the complaint.
pub fn State.handler_of(self, filed: Complaint) -> Text? {
  if filed.handler_id is some(id) and @handlers.has(id) { id } else { none }
}

// It awaits findings, and a serving handler has it.
pub spec fn State.is_in_hand(self, id: Text) -> Bool {
  @complaints.row(id) is some(filed)
    and filed.phase() == :awaiting_findings
    and filed.handler_id is some(handler_id)
    and @handlers.has(handler_id)
}

fn State.is_eligible(self, filed: Complaint, person_id: Str) -> Bool {
  filed.conflict_of(person_id) is none and @handlers.has(person_id)
}

fn State.eligible_ids(self, filed: Complaint) -> List<Text> {
  @handlers.all().keys().filter(it => @is_eligible(filed, it))
}

pub fn State.handler_or_eligible_ids(self, filed: Complaint) -> List<Text> {
  if @handler_of(filed) is some(id) { [id] } else { @eligible_ids(filed) }
}

// ## Stuck complaints

// A list asks this of every waiting complaint, so it stops at the first handler who is eligible.
pub fn State.is_stuck(self, filed: Complaint) -> Bool {
  claim result == @waits_with_nobody_eligible(filed)

  filed.phase() == :awaiting_findings
    and not @handlers.all().keys().any(it => @is_eligible(filed, it))
}

// Claims judge `is_stuck` and its callers by these two, so they mustn't share its code.
pub spec fn State.counts_as_stuck(self, id: Text) -> Bool {
  @complaints.row(id) is some(filed) and @waits_with_nobody_eligible(filed)
}

spec fn State.waits_with_nobody_eligible(self, filed: Complaint) -> Bool {
  any point in filed.points { point.findings.size == point.appeals.size }
    and every person_id: Text {
      if @handlers.has(person_id) { filed.conflict_of(person_id) is not none }
    }
}
