// Proves that no call gives a secret away, even by how it refuses. Each proof asks, changes the
// secret and asks again. Nothing calls this code.
import calls { Seen }
import server/backend { Now, Staff, Tx, User }
import server/backend_uploads { SavedFile }
import server/members { Member }
import server/private_rows { Private }
import ../share/procedure { Answer, Question, Reply, Ruling }
import ../share/wording { NoteText }
import ./account_alerts { Alert }
import ./asking
import ./assigning { Assignment, Bench }
import ./case_file { CaseFile }
import ./complaint { Complaint }
import ./deciding
import ./evidence { ShownExhibit }
import ./letter { Letter }
import ./lists { Summary }
import ./notes { ShownNote }
import ./roles
import ./state { Note, State }
import ./stuck
import ./subjects

// Every way to read one complaint. Add a case for each new one.
pub type Query = case_file | bench | letter | evidence | file(number: Int) | notes

type QueryResult =
  | case_file(CaseFile)
  | bench(Bench)
  | letter(Letter)
  | evidence(List<ShownExhibit>)
  | file(SavedFile)
  | notes(List<ShownNote>)

fn result_of(query: Query, user: User, db: State, now: Now, id: Text) -> QueryResult {
  match query {
    :case_file => :case_file(case_file.open(user, db, now, id))
    :bench => :bench(assigning.bench(user, db, now, id))
    :letter => :letter(letter.assemble(user, db, id))
    :evidence => :evidence(evidence.list(user, db, id))
    :file(number) => :file(evidence.file_to_send(user, db, id, number))
    :notes => :notes(notes.mine(user, db, id))
  }
}

// Every mutation that takes a complaint's id. Add a case for each new one.
pub type Mutation =
  | assign(stage: Int, seen_handler_id: Text?, handler_id: Text?)
  | ask(stage: Seen<Int>, round: Seen<Int>, questions: List<Question>)
  | reply(round: Seen<Int>, replies: List<Reply>)
  | rule(stage: Seen<Int>, rulings: List<Ruling>, replied: Seen<Int>)
  | answer(stage: Seen<Int>, answers: List<Answer>)
  | name(person_ids: List<Text>)
  | step_aside
  | note(text: NoteText)

fn send(mutation: Mutation, user: User, edit db: State, edit tx: Tx, id: Text) {
  match mutation {
    :assign(stage, seen_handler_id, handler_id) => {
      seen = Seen.of(Assignment { id, stage, handler_id: seen_handler_id })
      assigning.assign(edit db, edit tx, seen, handler_id)
    }
    :ask(stage, round, questions) => asking.ask(edit db, edit tx, id, stage, round, questions)
    :reply(round, replies) => asking.send_replies(edit db, edit tx, id, round, replies)
    :rule(stage, rulings, replied) =>
      deciding.issue_findings(edit db, edit tx, id, stage, rulings, replied)
    :answer(stage, answers) => deciding.answer_findings(edit db, edit tx, id, stage, answers)
    :name(person_ids) => subjects.add(edit db, edit tx, id, person_ids)
    :step_aside => subjects.add_myself(edit db, edit tx, id)
    :note(text) => notes.add(user, edit db, edit tx, id, text)
  }
}

type Attempt<T, E> = granted(T) | refused(E)

fn attempt<T, E>(ask: fn() -> T fails E) -> Attempt<T, E> {
  :granted(ask() catch refusal { return :refused(refusal) })
}

// ## A complaint
// An outsider who tries its id gets just the refusal that they got before it existed.

spec fn is_outsider(user: User, filed: Complaint) -> Bool {
  filed.subject_ids.has(user.id)
    or (not roles.is_handler_or_above(user.role) and filed.member_id != user.id)
}

pub fn outsider_learns_nothing_by_reading(
  query: Query,
  user: User,
  edit db: State,
  now: Now,
  id: Text,
  filed: Complaint,
) -> ProofOnly<Bool> fails nothing {
  proved require db.saved_complaint(id) is none and is_outsider(user, filed)
  claim result

  before = attempt(() => result_of(query, user, db, now, id))
  db.put_complaint(id, filed)

  // These two steps keep the proof quick.
  prove not db.is_open_to(user.id, user.role, id)
  after = attempt(() => result_of(query, user, db, now, id))
  prove after is :refused(_) and identical(before, after) by { cases query }  // one query at a time
  proof_only(after is :refused(_) and identical(before, after))
}

pub fn outsider_learns_nothing_by_writing(
  mutation: Mutation,
  user: User,
  edit db: State,
  edit tx: Tx,
  id: Text,
  filed: Complaint,
) -> ProofOnly<Bool> fails nothing {
  proved require db.saved_complaint(id) is none and is_outsider(user, filed)
  proved require tx.user_id == user.id and tx.role == user.role
  claim result

  before = attempt(() => send(mutation, user, edit db, edit tx, id))
  db.put_complaint(id, filed)
  after = attempt(() => send(mutation, user, edit db, edit tx, id))
  proof_only(after is :refused(_) and identical(before, after))
}

// No complaint makes a difference to who is mailed about an account, or to what they're told.
pub fn complaints_change_no_alert(
  edit db: State,
  person: Member,
  alert: Alert,
  id: Text,
  filed: Complaint,
) -> ProofOnly<Bool> fails nothing {
  claim result

  before =
    (account_alerts.readers_of(db, alert.admin_id, person), account_alerts.wording(db, alert))
  db.put_complaint(id, filed)
  after = (account_alerts.readers_of(db, alert.admin_id, person), account_alerts.wording(db, alert))
  proof_only(identical(before, after))
}

// ## Working notes

// Someone else's notes make no difference to what any query says of any complaint.
pub fn notes_change_no_reply(
  query: Query,
  user: User,
  edit db: State,
  now: Now,
  asked_id: Text,
  id: Text,
  written: Private<List<Note>>,
) -> ProofOnly<Bool> fails nothing {
  proved require written.owner != user.id
  claim result

  before = attempt(() => result_of(query, user, db, now, asked_id))
  db.put_notes(id, written)
  after = attempt(() => result_of(query, user, db, now, asked_id))

  // These steps keep the proof quick.
  prove if (before, after) is (:granted(:case_file(earlier)), :granted(:case_file(later))) {
    earlier.subjects == later.subjects
  }

  prove if query is :case_file { identical(before, after) }
  prove identical(before, after) by { cases query }
  proof_only(identical(before, after))
}

pub fn notes_change_no_list(
  user: User,
  edit db: State,
  now: Now,
  id: Text,
  written: Private<List<Note>>,
) -> ProofOnly<Bool> fails nothing {
  proved require written.owner != user.id
  claim result

  before = attempt(() => (lists.mine(user, db, now), lists.desk(user, db, now)))
  db.put_notes(id, written)
  after = attempt(() => (lists.mine(user, db, now), lists.desk(user, db, now)))
  proof_only(identical(before, after))
}

pub fn notes_change_no_warning(
  admin: Staff,
  edit db: State,
  id: Text,
  written: Private<List<Note>>,
) -> ProofOnly<Bool> fails nothing {
  claim result

  before = attempt(() => stuck.list(admin, db))
  db.put_notes(id, written)
  after = attempt(() => stuck.list(admin, db))
  proof_only(identical(before, after))
}
