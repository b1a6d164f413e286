// What the server saves, and the rules that every change has to follow. access.stet says who may
// see and do what.
part access, eligibility, recipients

import calls
import server/attachments
import server/backend { User }
import server/backend_uploads { SavedFile }
import server/members
import server/private_rows { Private }
import server/saved_state
import server/store
import ../share/wording { NoteText }
import ./changes
import ./complaint { Complaint }
import ./file_names
import ./names { Names, name_key }
import ./roles { Role }

pub data Note { text: NoteText, at: Moment }
pub data Exhibit { file: SavedFile, at: Moment }

pub data ComplaintIndexes {
  member: store.Index<Text>,
  waiting_since: store.Index<Moment>,  // has only those that await findings
}

pub ComplaintIndexes is store.Indexes<Text, Complaint> {
  fn add_keys(edit self, _id: Text, filed: Complaint) {
    @member.add(filed.member_id)
    if filed.phase() == :awaiting_findings { @waiting_since.add(filed.last_moved_at()) }
  }
}

pub data ReminderIndexes { due: store.Due }

pub ReminderIndexes is store.Indexes<Text, Moment> {
  fn add_keys(edit self, _id: Text, at: Moment) { @due.add(at) }
}

// A table that isn't `pub` is only read through access.stet, or for email through recipients.stet.
pub type State {
  // by user id
  pub names: Names = store.Table(),
  pub handlers: store.Table<Text, ()> = store.Table(),  // those who can take a complaint today
  complaints: store.Table<Text, Complaint, store.InMemory, ComplaintIndexes> = store.Table(),
  exhibits: store.Table<(Text, Int), Exhibit> = store.Table(),            // by complaint and number
  notes: store.Table<(Text, Text), Private<List<Note>>> = store.Table(),  // by complaint and author

  // By complaint: when its latest round's seven days end, until that has been seen to.
  reminders: store.Table<Text, Moment, store.InMemory, ReminderIndexes> = store.Table(),
}

pub State is store.Tables

pub const database = saved_state.Database<State>.new()

// Users sign in with an email address that they've shown is theirs. Their session is in a cookie.
pub const store_options: saved_state.Options = saved_state.Options {
  members: members.Options {
    token_transport: :cookie,
    names: :confirmed_emails,
    top_role: Role.admin.rank(),  // This lets one admin remove another who has left.
  },
  files: attachments.Options { max_bytes_per_owner: 500_000_000, max_files_per_owner: 1_000 },
}

pub State is saved_state.Stored {
  keeps_members = true
  keeps_jobs = true
  keeps_files = true
  staff_role = Role.admin.rank()  // So an export that takes `Staff` is only for admins.

  // This runs after every change, whichever mutation, job or sign-up made it, and nothing is saved
  // if a rule is broken. Each `proved require` also shows that no mutation can break that rule.
  fn rules(before: State, after: State, edit tx: saved_state.Tx) {
    State { names: _, handlers, complaints: _, exhibits: _, notes: _, reminders: _ } = after

    roster_agrees = handlers.all_changes(
      before.handlers,
      (id, _, _) => handlers.has(id) == is_serving(tx, id),
    ) and tx.members.new_roles().all(it => handlers.has(it.id) == is_serving(tx, it.id))
    tx.guard_rule("the list of handlers follows the accounts", roster_agrees)

    name_rules(before, after, edit tx)
    record_rules(before, after, edit tx)
    subject_rules(before, after, edit tx)
    deciding_rules(before, after, edit tx)
    asking_rules(before, after, edit tx)
    assigning_rules(before, after, edit tx)
    evidence_rules(before, after, edit tx)
    note_rules(before, after, edit tx)

    // No mutation can break the invariants either, or leave out a subject's namesake. Only the
    // tests of these rules skip the proofs.
    if not tx.skips_proof {
      proved require if before.is_valid() { after.is_valid() }
      proved require after.leaves_out_no_namesake(before, tx.user_id)
    }
  }

  // These are true of every saved row. They're tested after each change, and also on the rows that
  // an earlier release saved, before this one starts.
  fn invariants(before: State, after: State, edit checks: saved_state.Checks) {
    in_step = after.all_saved(before, changes.is_in_step)
    checks.guard_rule("the points in dispute move up together", in_step)

    spares_member = after.all_saved(before, it => not it.subject_ids.has(it.member_id))
    checks.guard_rule("a complaint never names its own member", spares_member)

    is_hearable = after.all_saved(before, changes.has_fit_handler)
    checks.guard_rule("a handler only has a complaint while they can hear it", is_hearable)
  }
}

// What the invariants test, for proofs.
spec fn State.is_valid(self) -> Bool {
  every id: Text {
    if @complaints.row(id) is some(filed) {
      changes.is_in_step(filed)
        and not filed.subject_ids.has(filed.member_id)
        and changes.has_fit_handler(filed)
    }
  }
}

pub proof fn new_state_is_valid() { claim State {}.is_valid() }

// Whenever a member names someone, everyone else who has that name is named too. `name_key` always
// returns unless memory runs out, which a rule has to allow for.
spec fn State.leaves_out_no_namesake(self, before: State, member_id: Text) -> Bool {
  every id: Text {
    every named_id: Text {
      every other_id: Text {
        if @complaints.row(id) is some(updated)
            and updated.member_id == member_id
            and updated.subject_ids.has(named_id)
            and not (before.complaints.row(id) is some(was) and was.subject_ids.has(named_id))
            and (@names.row(named_id), @names.row(other_id)) is (some(name), some(other_name))
            and name_key(name) returns _
            and name_key(other_name) returns _
            and name_key(name) == name_key(other_name) {
          other_id == member_id or updated.subject_ids.has(other_id)
        }
      }
    }
  }
}

fn name_rules(before: State, after: State, edit tx: saved_state.Tx) {
  only_own_name = after.names.all_changes(before.names, (id, _, _) => id == tx.user_id)
  tx.guard_rule(
    "only an admin can set someone else's name",
    only_own_name or tx.role >= Role.admin.rank(),
  )

  // A complaint saves only ids, so a new name would change who made it, ruled on it or is named.
  names_stand =
    after.names.all_changes(before.names, (_, was, updated) => was is none or updated == was)
  kept_names = tx.keeps_rule("a person's name never changes", names_stand)
  proved require kept_names
}

fn record_rules(before: State, after: State, edit tx: saved_state.Tx) {
  starts_fresh = after.complaints.all_changes(before.complaints, (_, was, updated) => {
    (none, some(filed)) = (was, updated) else return true
    filed.member_id == tx.user_id
      and filed.handler_id is none
      and filed.rounds.is_empty()
      and filed.points.all(it => it.findings.is_empty())
  })

  kept_start =
    tx.keeps_rule("a complaint starts in its member's name, unheard and unassigned", starts_fresh)
  proved require kept_start

  record_stands = after.all_edits(before, changes.keeps_the_record)
  kept_record = tx.keeps_rule("nothing on the record is reworded or removed", record_stands)
  proved require kept_record

  settled_stands = after.all_edits(before, changes.keeps_settled_points)
  kept_settled = tx.keeps_rule("a settled point never changes", settled_stands)
  proved require kept_settled
}

fn subject_rules(before: State, after: State, edit tx: saved_state.Tx) {
  not_by_subject =
    after.complaints.all_old_rows(before.complaints, it => not it.subject_ids.has(tx.user_id))
  kept_subjects_out = tx.keeps_rule("nobody changes a complaint that names them", not_by_subject)
  proved require kept_subjects_out

  named_fairly = after.all_edits(before, (was, updated) => {
    tx.user_id == was.member_id or updated.subject_ids.all(id => {
      was.subject_ids.has(id) or (id == tx.user_id and tx.role >= Role.handler.rank())
    })
  })

  kept_naming = tx.keeps_rule("only its member names someone else", named_fairly)
  proved require kept_naming
}

fn deciding_rules(before: State, after: State, edit tx: saved_state.Tx) {
  member_answers = after.all_edits(before, (was, updated) => {
    tx.user_id == was.member_id or changes.adds_no_answer(was, updated)
  })

  kept_answers = tx.keeps_rule("only its member accepts or appeals", member_answers)
  proved require kept_answers

  handler_finds = after.all_edits(before, (was, updated) => {
    may_rule = was.handler_id == tx.user_id
      and tx.user_id != was.member_id
      and tx.role >= Role.handler.rank()
    changes.adds_no_finding(was, updated)
      or (may_rule and changes.is_full_hearing(was, updated, tx.user_id))
  })

  kept_findings = tx.keeps_rule("only its handler rules, on every point in dispute", handler_finds)
  proved require kept_findings
}

fn asking_rules(before: State, after: State, edit tx: saved_state.Tx) {
  handler_asks = after.all_edits(before, (was, updated) => {
    may_ask = was.handler_id == tx.user_id
      and tx.user_id != was.member_id
      and tx.role >= Role.handler.rank()
    updated.rounds.size == was.rounds.size
      or (may_ask and changes.is_fair_round(was, updated, tx.user_id, tx.now))
  })

  kept_asking =
    tx.keeps_rule("only its handler asks, twice a stage, about what awaits a finding", handler_asks)
  proved require kept_asking

  member_replies = after.all_edits(before, (was, updated) => {
    changes.adds_no_reply(was, updated)
      or (tx.user_id == was.member_id and changes.is_fair_reply(was, updated, tx.now))
  })

  kept_replies = tx.keeps_rule("only its member replies, until a handler goes on", member_replies)
  proved require kept_replies

  handler_waits = after.all_edits(before, (was, updated) => {
    not changes.has_time_to_reply(was, tx.now)
      or (changes.adds_no_finding(was, updated) and updated.rounds.size == was.rounds.size)
  })

  kept_waiting = tx.keeps_rule("nobody rules or asks while there's time to reply", handler_waits)
  proved require kept_waiting
}

fn assigning_rules(before: State, after: State, edit tx: saved_state.Tx) {
  is_impartial = after.all_edits(before, (was, updated) => {
    chosen = updated.handler_id else return true
    was.handler_id == chosen or (after.handlers.has(chosen) and updated.conflict_of(chosen) is none)
  })

  kept_impartial = tx.keeps_rule("a complaint only goes to someone eligible", is_impartial)
  proved require kept_impartial

  // Whoever chooses has to be eligible after the change too, or they could rule and pick who
  // hears the appeal in one go.
  chooser_is_eligible = after.all_edits(before, (was, updated) => {
    not changes.chooses_handler(was, updated, tx.user_id)
      or (tx.role >= Role.handler.rank()
        and was.conflict_of(tx.user_id) is none
        and updated.conflict_of(tx.user_id) is none)
  })

  kept_choice = tx.keeps_rule("only an eligible handler chooses who hears it", chooser_is_eligible)
  proved require kept_choice

  stays_with_handler = after.all_edits(before, (was, updated) => {
    is_anothers = was.handler_id is some(id) and id != tx.user_id and before.handlers.has(id)
    is_taken = is_anothers and changes.chooses_handler(was, updated, tx.user_id)
    not is_taken or tx.role >= Role.admin.rank() or was.is_overdue(tx.now)
  })

  kept_handler =
    tx.keeps_rule("only an admin takes it over, until it's overdue", stays_with_handler)
  proved require kept_handler
}

fn evidence_rules(before: State, after: State, edit tx: saved_state.Tx) {
  evidence_stands = after.exhibits.all_changes(before.exhibits, ((id, _), was, _) => {
    was is none and after.complaints.get(id)?.member_id == tx.user_id
  })

  kept_evidence = tx.keeps_rule("evidence is only added, and only by the member", evidence_stands)
  proved require kept_evidence

  evidence_in_time = after.exhibits.all_changes(before.exhibits, ((id, _), _, _) => {
    after.complaints.get(id) is some(filed) and filed.phase() != :closed
  })

  kept_closed = tx.keeps_rule("a closed complaint takes no more evidence", evidence_in_time)
  proved require kept_closed
}

fn note_rules(before: State, after: State, edit tx: saved_state.Tx) {
  only_own_notes = after.notes.all_changes(before.notes, ((_, author_id), _, updated) => {
    author_id == tx.user_id and (updated is none or updated?.owner == author_id)
  })

  kept_notes = tx.keeps_rule("only its author changes a note", only_own_notes)
  proved require kept_notes

  author = private_rows.read_as(tx.user_id)
  notes_stand = after.notes.all_changes(before.notes, (_, old_row, new_row) => {
    was = old_row else return true
    updated = new_row else return false
    (was.read(author), updated.read(author)) is (some(earlier), some(later))
      and later.starts_with(earlier)
  })

  kept_wording = tx.keeps_rule("a note is never rewritten or removed", notes_stand)
  proved require kept_wording

  by_its_handlers = after.notes.all_changes(before.notes, ((id, _), _, _) => {
    after.complaints.get(id) is some(filed)
      and tx.role >= Role.handler.rank()
      and filed.member_id != tx.user_id
      and not filed.subject_ids.has(tx.user_id)
  })

  kept_authors =
    tx.keeps_rule("only a handler who isn't a party keeps notes on it", by_its_handlers)
  proved require kept_authors
}

// Tests each complaint that has been made or edited since `before`, as it is now.
fn State.all_saved(self, before: State, holds: fn(Complaint) -> Bool) -> Bool {
  @complaints.all_changes(before.complaints, (_, _, new_row) => {
    filed = new_row else return true
    holds(filed)
  })
}

// Tests each complaint that has been edited since `before`. It's false if one has been removed.
fn State.all_edits(self, before: State, is_allowed: fn(Complaint, Complaint) -> Bool) -> Bool {
  @complaints.all_changes(before.complaints, (_, old_row, new_row) => {
    was = old_row else return true
    new_row is some(updated) and is_allowed(was, updated)
  })
}

pub fn State.name_of(self, user_id: Str) -> Text {
  claim if @names.row(user_id) is some(name) { result == name }

  @names.get(user_id) else ""
}

// Both have accounts, and their names are the same. They may be one person.
pub spec fn State.share_a_name(self, one_id: Text, other_id: Text) -> Bool {
  @names.row(one_id) is some(one)
    and @names.row(other_id) is some(other)
    and name_key(one) == name_key(other)
}

// This is for other modules' claims. Code can't call it.
pub spec fn State.saved_complaint(self, id: Text) -> Complaint? { @complaints.row(id) }

pub fn State.add_complaint(edit self, id: Str, take filed: Complaint) {
  if @complaints.has(id) {
    fail calls.invalid("That didn't go through. Please send it again.")
  }

  @complaints.insert(id, filed)
}

pub fn State.put_complaint(edit self, id: Str, take filed: Complaint) { @complaints.put(id, filed) }

pub fn State.add_exhibit(edit self, id: Str, number: Int, take exhibit: Exhibit) {
  @exhibits.insert((id, number), exhibit)
}

pub fn State.put_notes(edit self, id: Str, take written: Private<List<Note>>) {
  @notes.put((id, written.owner), written)
}

pub fn State.put_reminder(edit self, id: Str, at: Moment) { @reminders.put(id, at) }
pub fn State.remove_reminder(edit self, id: Str) { @reminders.remove(id) }
pub fn State.reminder_times(self) -> store.Times<Text> { @reminders.times(it => it.due) }

// A query can't read the accounts, so call this after each change to one.
pub fn State.update_handlers(edit self, tx: saved_state.Tx, id: Str) {
  if is_serving(tx, id) { @handlers.put(id, ()) } else { @handlers.remove(id) }
}

fn is_serving(tx: saved_state.Tx, id: Str) -> Bool {
  account = tx.members.get(id) else return false
  account.role >= Role.handler.rank() and not account.disabled and not account.invited
}
