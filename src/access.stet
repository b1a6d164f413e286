// Who may see and do what. Complaints and notes are private to this module, so every query and
// mutation gets them from these functions, and doesn't test the caller itself.
part of state

// ## Opening a complaint

// A complaint is open to its member and to handlers, unless it names them, and to nobody else.
// Claims judge `may_open` by this, so the two mustn't share any code.
pub spec fn State.is_open_to(self, user_id: Str, rank: Int, id: Text) -> Bool {
  @complaints.row(id) is some(filed)
    and not filed.subject_ids.has(user_id)
    and (filed.member_id == user_id or roles.is_handler_or_above(rank))
}

pub spec fn State.is_made_by(self, user_id: Str, id: Text) -> Bool {
  @complaints.row(id) is some(filed) and filed.member_id == user_id
}

fn may_open(filed: Complaint, user_id: Str, rank: Int) -> Bool {
  not filed.subject_ids.has(user_id) and (user_id == filed.member_id or rank >= Role.handler.rank())
}

// Someone who may not open a complaint is told just what they would be if it didn't exist.
fn State.complaint_for(self, user_id: Str, rank: Int, id: Str) -> Complaint {
  if @complaints.get(id) is some(filed) and may_open(filed, user_id, rank) { return filed }
  fail calls.not_found("There's no complaint here that you can open.")
}

pub fn State.open_complaint(self, user: User, id: Str) -> Complaint {
  claim succeeds == @is_open_to(user.id, user.role, id)
  claim if succeeds { identical(@complaints.row(id), some(result)) }
  claim if succeeds { not result.subject_ids.has(user.id) }

  @complaint_for(user.id, user.role, id)
}

pub fn State.exhibits_of(self, user: User, id: Str) -> List<Exhibit> {
  claim succeeds == @is_open_to(user.id, user.role, id)

  // It has all of this complaint's files, and none of another's.
  claim if succeeds {
    every number: Int {
      if @exhibits.row((id, number)) is some(saved) { result.has(saved.as_shown()) }
    }
  }

  claim if succeeds {
    every exhibit in result {
      any number: Int { @exhibits.row((id, number))?.as_shown() == exhibit }
    }
  }

  // No other function gives out a saved file, so none can be listed or sent in disguise.
  claim if succeeds {
    every exhibit in result { file_names.is_truly_named(exhibit.file) }
  }

  _ = @open_complaint(user, id)
  rows = @exhibits.all().under(id).to_list()
  prove every row in rows { @exhibits.row(row.0) == row.1 }
  prove every row in rows { row.0.0 == id }
  rows.map(row => row.1.as_shown())
}

// The record keeps the name that was sent.
fn Exhibit.as_shown(self) -> Exhibit { Exhibit { ..self, file: file_names.truly_named(@file) } }

pub fn State.may_be_told(self, account: members.Member, id: Str) -> Bool {
  claim result == (not account.disabled and @is_open_to(account.id, account.role, id))

  not account.disabled
    and @complaints.get(id) is some(filed)
    and may_open(filed, account.id, account.role)
}

// The lists get ids, and open one at a time, since together they can outgrow a request's memory.
pub fn State.own_complaint_ids(self, user: User) -> List<Text> {
  claim every id: Text {
    result.has(id) == (@is_open_to(user.id, user.role, id) and @is_made_by(user.id, id))
  }

  @complaints.all_with_key(it => it.member, user.id).keys().filter(id => {
    @complaints.get(id) is some(filed) and may_open(filed, user.id, user.role)
  })
}

pub fn State.others_complaint_ids(self, user: User) -> List<Text> {
  claim every id: Text {
    result.has(id) == (@is_open_to(user.id, user.role, id) and not @is_made_by(user.id, id))
  }

  if user.role < Role.handler.rank() { return [] }
  @complaints.all().keys().filter(id => {
    @complaints.get(id) is some(filed)
      and filed.member_id != user.id
      and may_open(filed, user.id, user.role)
  })
}

// The stuck ones that the user can open, starting with the longest wait at its stage.
pub fn State.stuck_complaint_ids(self, user: User) -> List<Text> {
  claim every id: Text {
    result.has(id) == (@is_open_to(user.id, user.role, id) and @counts_as_stuck(id))
  }

  @complaints.all_by(it => it.waiting_since).keys().filter(id => {
    @complaints.get(id) is some(filed) and may_open(filed, user.id, user.role) and @is_stuck(filed)
  })
}

// ## Choosing a handler

// Returns why someone who can open a complaint may not choose its handler, or none if they may.
fn State.assigning_refusal(self, filed: Complaint, user_id: Str, rank: Int, now: Moment) -> Text? {
  if filed.phase() != :awaiting_findings { return "This complaint isn't waiting for findings." }
  if filed.conflict_of(user_id) is not none {
    return "Only a handler who is eligible for this stage can choose who hears it."
  }

  is_anothers = @handler_of(filed) is some(id) and id != user_id
  may_take_over = rank >= Role.admin.rank() or filed.is_overdue(now)
  if is_anothers and not may_take_over { return "Another handler has this complaint now." }
  none
}

pub fn State.may_assign(self, user: User, filed: Complaint, now: Moment) -> Bool {
  @assigning_refusal(filed, user.id, user.role, now) is none
}

pub fn State.complaint_to_assign(self, tx: saved_state.Tx, id: Str) -> Complaint {
  filed = @complaint_for(tx.user_id, tx.role, id)
  if @assigning_refusal(filed, tx.user_id, tx.role, tx.now) is some(why) {
    fail calls.forbidden(why)
  }

  filed
}

// ## Asking, ruling, answering and stepping aside

fn is_its_handler(filed: Complaint, user_id: Str) -> Bool {
  filed.handler_id == user_id and filed.conflict_of(user_id) is none
}

pub fn may_hear(user: User, filed: Complaint) -> Bool { is_its_handler(filed, user.id) }

pub fn State.complaint_to_hear(self, tx: saved_state.Tx, id: Str) -> Complaint {
  filed = @complaint_for(tx.user_id, tx.role, id)
  if not is_its_handler(filed, tx.user_id) {
    fail calls.forbidden("This complaint isn't with you, so you can't rule on it or ask about it.")
  }

  filed
}

pub fn State.complaint_as_member(self, tx: saved_state.Tx, id: Str) -> Complaint {
  filed = @complaint_for(tx.user_id, tx.role, id)
  if filed.member_id != tx.user_id {
    fail calls.forbidden("Only the member who made this complaint can do that.")
  }

  filed
}

pub fn State.complaint_to_leave(self, tx: saved_state.Tx, id: Str) -> Complaint {
  filed = @complaint_for(tx.user_id, tx.role, id)
  if filed.member_id == tx.user_id {
    fail calls.forbidden("You can't step aside from your own complaint.")
  }

  filed
}

// ## Working notes

pub fn State.own_notes(self, user: User, id: Str) -> List<Note> {
  if @open_complaint(user, id).member_id == user.id {
    fail calls.forbidden("Working notes are for a complaint's handlers.")
  }

  stored = @notes.get((id, user.id)) else return []
  read_notes(user, stored) else panic("notes are kept under their author's id")
}

// main.stet claims that nothing else can look inside saved notes.
pub fn read_notes(user: User, stored: Private<List<Note>>) -> List<Note>? {
  claim if result is not none { stored.owner == user.id }

  stored.read(private_rows.read_as(user.id))
}
