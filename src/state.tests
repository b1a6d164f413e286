// These tests break each rule on purpose. The mutations never do, so nothing else would notice if
// one were weakened.
import ./point { Point }
import ./round { Response, Round }
import ./support/samples { accepted, appealed, heard_by, mias_complaint, question, reply }

pub fn empty_state() -> State { State {} }

// Returns the name of the rule that a user would break by this change to a complaint, or else "".
// Everyone but Bo is on the list of handlers.
fn broken_by(
  user_id: Str,
  was: Complaint?,
  updated: Complaint?,
  role: Role = :admin,
  at: Moment = Moment.epoch(),
) -> Text {
  var before = State {}
  for id in ["mia", "bea", "hal", "ida", "joe"] { before.handlers.put(id, ()) }
  if was is some(filed) { before.complaints.put("1", filed) }
  var after = copy before
  if updated is some(filed) {
    after.complaints.put("1", filed)
  } else {
    after.complaints.remove("1")
  }

  broken_rule(user_id, role, before, after, at)
}

fn broken_rule(
  user_id: Str,
  role: Role,
  before: State,
  after: State,
  at: Moment = Moment.epoch(),
) -> Text {
  var tx = saved_state.fake_tx(user_id, at, role.rank())
  saved_state.run_rules(before, after, edit tx)
  if tx.broken_rule is some(rule) { "{rule.text()}" } else { "" }
}

test "only an admin can set someone else's name" {
  before = State {}
  var after = copy before
  after.names.put("mia", "Mia")
  expect broken_rule("mia", :member, before, after) == ""
  expect broken_rule("bo", :admin, before, after) == ""
  expect broken_rule("bo", :handler, before, after) == "only an admin can set someone else's name"
}

test "nobody changes or removes a person's name, even their own" {
  var before = State {}
  before.names.put("hal", "Hal")
  var renamed = copy before, removed = copy before
  renamed.names.put("hal", "Ida")
  removed.names.remove("hal")
  expect broken_rule(each("hal", "bea"), :admin, before, each(renamed, removed))
    == "a person's name never changes"
}

test "a complaint starts in its member's name, unheard and unassigned" {
  (fresh, rule) = (mias_complaint([heard_by([])]), "a complaint starts")
  expect broken_by("mia", none, fresh) == ""
  expect broken_by("bo", none, fresh).starts_with(rule)
  expect broken_by("mia", none, Complaint { ..fresh, handler_id: "bea" }).starts_with(rule)
  expect broken_by("mia", none, mias_complaint([heard_by(["hal"])])).starts_with(rule)
  expect broken_by("mia", none, Complaint { ..fresh, rounds: [hals_round()] }).starts_with(rule)
}

test "nothing on the record is reworded or removed" {
  point = appealed(heard_by(["hal"]))
  was = mias_complaint([point])
  edits: List<Complaint?> = [
    none,
    Complaint { ..was, title: "Another" },
    Complaint { ..was, member_id: "bo" },
    Complaint { ..was, subject_ids: [] },
    mias_complaint([point, point]),
    mias_complaint([Point { ..point, grievance: "It drips." }]),
    mias_complaint([Point { ..point, remedy: "Pay me." }]),
    mias_complaint([heard_by(["hal"])]),
    mias_complaint([appealed(heard_by(["ida"]))]),
  ]

  for updated in edits {
    expect broken_by("mia", was, updated).starts_with("nothing on the record")
  }
}

test "an accepted point can't be reopened, even by its member" {
  was = mias_complaint([accepted(heard_by(["hal"]))])
  updated =
    mias_complaint([each(heard_by(["hal"]), appealed(heard_by(["hal"])), heard_by(["hal", "ida"]))])
  expect broken_by(each("mia", "ida"), was, updated) == "a settled point never changes"
}

test "nobody changes a complaint that names them" {
  was = mias_complaint([heard_by([])])
  updated = Complaint { ..was, handler_id: "hal" }
  expect broken_by("hal", was, updated) == ""
  expect broken_by("bea", was, updated) == "nobody changes a complaint that names them"
}

test "a handler can name themselves, but can't shut a colleague out" {
  was = mias_complaint([heard_by([])])
  updated = Complaint { ..was, subject_ids: ["bea", "ida"] }
  expect broken_by("mia", was, updated, :member) == ""
    and broken_by("ida", was, updated, :handler) == ""
  expect broken_by("hal", was, updated) == "only its member names someone else"
  expect broken_by("ida", was, updated, :member) == "only its member names someone else"
}

test "a member can't be shut out of their own complaint" {
  was = mias_complaint([heard_by([])])
  updated = Complaint { ..was, subject_ids: ["bea", "mia"] }
  expect broken_by("mia", each(none, some(was)), updated)
    == "a complaint never names its own member"
}

test "a complaint doesn't go to its member, its subject or an earlier handler" {
  was = mias_complaint([appealed(heard_by(["hal"]))])
  expect broken_by("ida", was, Complaint { ..was, handler_id: "joe" }) == ""
  updated = Complaint { ..was, handler_id: each("mia", "bea", "hal") }
  expect broken_by("ida", was, updated) == "a complaint only goes to someone eligible"
}

test "a complaint doesn't go to someone who isn't a handler" {
  was = mias_complaint([heard_by([])])
  expect broken_by("ida", was, given_to("bo", was)) == "a complaint only goes to someone eligible"
}

fn given_to(handler_id: Text?, filed: Complaint) -> Complaint { Complaint { ..filed, handler_id } }

test "neither side of an appeal chooses who hears it" {
  (heard, rule) = (heard_by(["hal"]), "only an eligible handler chooses who hears it")
  on_appeal = mias_complaint([appealed(heard)])
  idas = given_to("ida", on_appeal)
  expect broken_by("joe", on_appeal, idas, :handler) == ""
  expect broken_by("bo", on_appeal, idas, :member) == rule
  for side in ["hal", "mia"] {
    expect broken_by(side, on_appeal, idas) == rule
    expect broken_by(side, idas, on_appeal) == rule
  }

  hals = given_to("hal", mias_complaint([heard_by([])]))
  expect broken_by("hal", hals, given_to("ida", mias_complaint([heard]))) == rule
}

test "only an admin takes a complaint from its handler, until it's overdue" {
  hals = given_to("hal", mias_complaint([heard_by([])]))
  (updated, due_at) = (given_to(each(some("ida"), none), hals), Moment.epoch() + 336h)
  expect broken_by("hal", hals, updated, :handler) == ""
  expect broken_by("ida", hals, updated, :admin) == ""
  expect broken_by("ida", hals, updated, :handler, at: due_at).starts_with("only an admin takes it")
  expect broken_by("ida", hals, updated, :handler, at: due_at + 1ms) == ""
}

test "a handler doesn't keep a complaint once they've ruled or been named" {
  (unheard, heard) = (mias_complaint([heard_by([])]), mias_complaint([heard_by(["hal"])]))
  (hals, rule) = (given_to("hal", unheard), "a handler only has a complaint while they can hear it")
  about_hal = Complaint { ..unheard, subject_ids: ["bea", "hal"] }
  expect broken_by("mia", hals, about_hal, :member) == ""
  expect broken_by("mia", hals, given_to("hal", about_hal), :member) == rule
  expect broken_by("hal", hals, given_to("hal", heard)) == rule
  expect broken_by("ida", heard, given_to("ida", heard)) == rule
}

test "only its member accepts or appeals" {
  point = heard_by(["hal"])
  (was, updated) =
    (mias_complaint([point]), mias_complaint([each(accepted(point), appealed(point))]))
  expect broken_by("mia", was, updated) == ""
  expect broken_by("hal", was, updated) == "only its member accepts or appeals"
}

test "only its handler rules, in their own name, on every point in dispute" {
  unassigned = mias_complaint([heard_by([]), heard_by([])])
  (hals, mias) =
    (Complaint { ..unassigned, handler_id: "hal" }, Complaint { ..unassigned, handler_id: "mia" })
  rule = "only its handler rules, on every point in dispute"
  expect broken_by("hal", hals, both_heard_by("hal"), :handler) == ""
  expect broken_by("hal", hals, both_heard_by("hal"), :member) == rule
  expect broken_by("hal", unassigned, both_heard_by("hal")) == rule
  expect broken_by(each("hal", "ida"), hals, both_heard_by("ida")) == rule
  expect broken_by("mia", mias, both_heard_by("mia")) == rule
  expect broken_by("hal", hals, mias_complaint([heard_by(["hal"]), heard_by([])])) == rule
}

fn both_heard_by(handler_id: Str) -> Complaint {
  mias_complaint(List.filled(2, heard_by([handler_id])))
}

test "the points in dispute move up together" {
  (heard, rule) = (heard_by(["hal"]), "the points in dispute move up together")
  was = mias_complaint([heard, heard])
  expect broken_by("mia", was, mias_complaint([accepted(heard), appealed(heard)])) == ""
  answered = each(accepted(heard), appealed(heard))
  expect broken_by("mia", was, mias_complaint([answered, heard])) == rule
  expect broken_by("mia", was, mias_complaint([heard, answered])) == rule
}

test "nobody is listed as a handler unless their account says so" {
  before = State {}
  var after = copy before
  after.handlers.put("mia", ())
  expect broken_rule("bo", :admin, before, after) == "the list of handlers follows the accounts"
}

// ## Questions and replies

fn hals_round() -> Round {
  Round { stage: 1, handler_id: "hal", asked_at: Moment.epoch(), questions: [question(1)] }
}

fn replied(round: Round, at: Moment = Moment.epoch()) -> Round {
  Round { ..round, response: Response { replies: [reply(1)], at } }
}

// Hal has the complaint, whose one point awaits its first finding.
fn with_rounds(rounds: List<Round>) -> Complaint {
  Complaint { ..mias_complaint([heard_by([])]), handler_id: "hal", rounds }
}

test "no question or reply is reworded or removed" {
  saved = replied(hals_round())
  edits: List<List<Round>> = [
    [],
    [hals_round()],
    [Round { ..saved, stage: 2 }],
    [Round { ..saved, handler_id: "ida" }],
    [Round { ..saved, asked_at: Moment.epoch() + 1h }],
    [Round { ..saved, questions: [question(2)] }],
    [Round { ..saved, response: Response { replies: [reply(2)], at: Moment.epoch() } }],
    [replied(saved, Moment.epoch() + 1h)],
  ]

  for rounds in edits {
    expect broken_by(each("mia", "hal"), with_rounds([saved]), with_rounds(rounds))
      .starts_with("nothing on the record")
  }
}

test "only its handler asks, in their own name, and twice a stage at most" {
  (fair, rule) = (hals_round(), "only its handler asks")
  (unasked, done) = (with_rounds([]), replied(fair))
  expect broken_by("hal", unasked, with_rounds([fair]), :handler) == ""
  expect broken_by("hal", unasked, with_rounds([fair]), :member).starts_with(rule)
  for other in ["mia", "ida"] {
    expect broken_by(other, unasked, with_rounds([Round { ..fair, handler_id: other }]))
      .starts_with(rule)
  }

  unfair: List<List<Round>> = [
    [fair, fair],
    [done],
    [Round { ..fair, handler_id: "ida" }],
    [Round { ..fair, stage: 0 }],
    [Round { ..fair, stage: 2 }],
    [Round { ..fair, asked_at: Moment.epoch() - 168h }],
    [Round { ..fair, questions: [] }],
    [Round { ..fair, questions: [question(2)] }],
  ]

  for rounds in unfair {
    expect broken_by("hal", unasked, with_rounds(rounds)).starts_with(rule)
  }

  expect broken_by("hal", with_rounds([done]), with_rounds([done, fair])) == ""
  expect broken_by("hal", with_rounds([done, done]), with_rounds([done, done, fair]))
    .starts_with(rule)
}

test "nobody asks about a settled point" {
  was = given_to("hal", mias_complaint([accepted(heard_by(["ida"])), appealed(heard_by(["ida"]))]))
  number = each(1, 2)
  updated = Complaint {
    ..was,
    rounds: [Round { ..hals_round(), stage: 2, questions: [question(number)] }],
  }

  expect broken_by("hal", was, updated).starts_with("only its handler asks") == (number == 1)
}

test "only its member replies, and only until a handler rules or asks again" {
  (open, rule) = (hals_round(), "only its member replies, until a handler goes on")
  (was, updated) = (with_rounds([open]), with_rounds([replied(open)]))
  expect broken_by("mia", was, updated, :member) == ""
  expect broken_by("hal", was, updated) == rule
  expect broken_by("mia", was, updated, at: Moment.epoch() + 200h) == rule
  expect broken_by("mia", with_rounds([open, open]), with_rounds([open, replied(open)])) == ""
  expect broken_by("mia", with_rounds([open, open]), with_rounds([replied(open), replied(open)]))
    == rule

  heard = mias_complaint([each(heard_by(["hal"]), appealed(heard_by(["hal"])))])
  expect broken_by(
    "mia",
    Complaint { ..heard, rounds: [open] },
    Complaint { ..heard, rounds: [replied(open)] },
  ) == rule
}

test "nobody rules or asks while there's time to reply" {
  (open, rule) = (hals_round(), "nobody rules or asks while there's time to reply")
  (heard, week) = (mias_complaint([heard_by(["hal"])]), Moment.epoch() + 168h)
  (at, broken) = each((week - 1ms, rule), (week, ""))
  expect broken_by("hal", with_rounds([open]), Complaint { ..heard, rounds: [open] }, at: at)
    == broken
  expect broken_by(
    "hal",
    with_rounds([open]),
    with_rounds([open, Round { ..open, asked_at: at }]),
    at: at,
  ) == broken
  expect broken_by("hal", with_rounds([replied(open)]), Complaint {
    ..heard,
    rounds: [replied(open)],
  }) == ""

  expect broken_by("hal", with_rounds([]), Complaint { ..heard, rounds: [open] })
    .starts_with("only its handler asks")
}

// ## Evidence and working notes

// Mia's complaint about Bea has this one point, and the id "1".
fn with_complaint(point: Point) -> State {
  var db = State {}
  db.complaints.put("1", mias_complaint([point]))
  db
}

fn with_exhibit(db: State, name: Text) -> State {
  var after = copy db
  file = SavedFile { file: attachments.fake_file(name), name, media_type: "application/pdf" }
  after.exhibits.put(("1", 1), Exhibit { file, at: Moment.epoch() })
  after
}

fn with_notes(db: State, author_id: Str, texts: [NoteText]) -> State {
  var after = copy db
  after.put_notes("1", Private(author_id, texts.map(text => Note { text, at: Moment.epoch() })))
  after
}

test "evidence is only added, and only by the member" {
  rule = "evidence is only added, and only by the member"
  bare = with_complaint(heard_by([]))
  backed = with_exhibit(bare, "receipt.pdf")
  expect broken_rule("mia", :member, bare, backed) == ""
  expect broken_rule(each("hal", "bea"), :admin, bare, backed) == rule
  expect broken_rule("mia", :member, backed, with_exhibit(backed, "forged.pdf")) == rule
  var removed = copy backed
  removed.exhibits.remove(("1", 1))
  expect broken_rule("mia", :member, backed, removed) == rule
  empty = State {}
  expect broken_rule("mia", :member, empty, with_exhibit(empty, "stray.pdf")) == rule
}

test "a closed complaint takes no more evidence" {
  open = with_complaint(each(heard_by(["hal"]), appealed(heard_by(["hal", "ida"]))))
  expect broken_rule("mia", :member, open, with_exhibit(open, "late.pdf")) == ""
  closed = with_complaint(each(accepted(heard_by(["hal"])), heard_by(["hal", "ida", "joe"])))
  expect broken_rule("mia", :member, closed, with_exhibit(closed, "late.pdf"))
    == "a closed complaint takes no more evidence"
}

test "only its author changes a note" {
  before = with_complaint(heard_by([]))
  var after = with_notes(before, "hal", [])
  expect broken_rule("hal", :handler, before, after) == ""
  expect broken_rule("ida", :admin, before, after) == "only its author changes a note"
  after.notes.put(("1", "hal"), Private("ida", List<Note>()))
  expect broken_rule("hal", :handler, before, after) == "only its author changes a note"
}

test "a note is never rewritten or removed, even by its author" {
  rule = "a note is never rewritten or removed"
  before = with_notes(with_complaint(heard_by([])), "hal", ["One", "Two"])
  expect broken_rule("hal", :handler, before, with_notes(before, "hal", ["One", "Two", "More"]))
    == ""
  edits: List<List<NoteText>> = [[], ["One"], ["Two"], ["Two", "One"], ["One", "Too", "More"]]
  for texts in edits {
    expect broken_rule("hal", :handler, before, with_notes(before, "hal", texts)) == rule
  }

  var removed = copy before
  removed.notes.remove(("1", "hal"))
  expect broken_rule("hal", :handler, before, removed) == rule
}

test "its member, its subject and other members keep no notes on a complaint" {
  before = with_complaint(heard_by([]))
  (author_id, role) = each(("mia", Role.admin), ("bea", Role.admin), ("bo", Role.member))
  expect broken_rule(author_id, role, before, with_notes(before, author_id, ["Hm"]))
    == "only a handler who isn't a party keeps notes on it"
}
