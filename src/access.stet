// Who may see and do what. The complaints are private to this module, so every query and mutation
// gets them from these functions, and doesn't test the caller itself.
part of state

pub data ComplaintRow { id: Text, complaint: Complaint }

pub fn State.own_complaints(self, user: User) -> List<ComplaintRow> {
  @complaints
    .all_with_key(it => it.member, user.id)
    .map(row => ComplaintRow { id: row.key(), complaint: row.value() })
}

pub fn State.add_complaint(edit self, id: Str, take filed: Complaint) {
  if @complaints.has(id) {
    fail calls.invalid("That didn't go through. Please send it again.")
  }

  @complaints.insert(id, filed)
}
