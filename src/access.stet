// Who may see and do what. The complaints are private to this module, so every query and mutation
// gets them from these functions, and doesn't test the caller itself.
part of state

// ## Opening a complaint

fn may_open(filed: Complaint, user_id: Str, rank: Int) -> Bool {
  not filed.subject_ids.has(user_id) and (user_id == filed.member_id or rank >= Role.handler.rank())
}

// Someone who may not open a complaint is told just what they would be if it didn't exist.
fn State.complaint_for(self, user_id: Str, rank: Int, id: Str) -> Complaint {
  if @complaints.get(id) is some(filed) and may_open(filed, user_id, rank) { return filed }
  fail calls.not_found("There's no complaint here that you can open.")
}

pub fn State.open_complaint(self, user: User, id: Str) -> Complaint {
  // It opens for its member and for handlers, unless it names them, and for nobody else.
  claim succeeds
    == (@complaints.row(id) is some(filed)
      and not filed.subject_ids.has(user.id)
      and (filed.member_id == user.id or user.role >= 1))
  claim if succeeds { not result.subject_ids.has(user.id) }

  @complaint_for(user.id, user.role, id)
}

pub data ComplaintRow { id: Text, complaint: Complaint }

pub fn State.own_complaints(self, user: User) -> List<ComplaintRow> {
  claim every row in result { not row.complaint.subject_ids.has(user.id) }

  @complaints
    .all_with_key(it => it.member, user.id)
    .map(row => ComplaintRow { id: row.key(), complaint: row.value() })
    .filter(row => may_open(row.complaint, user.id, user.role))
}
