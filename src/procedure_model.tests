// Takes generated steps on the real server and on a plain model of NOTES.md, and compares them
// after each one. This covers what joins the proved parts: who is signed in, their role as it
// changes, the list of handlers, and a restart.
import calls { Seen }
import time
import server/scenarios { kill, start, wait }
import ../share/procedure { Phase }
import ./asking
import ./assigning
import ./deciding
import ./lists
import ./main { play }
import ./people
import ./subjects
import ./support/accounts { Actor, signed_in }
import ./support/cases { Case, about_bea }
import ./support/cast { Cast }
import ./support/samples { accept, appeal, question, reject, reply }

type Person = hal | ida | joe | bea

type Step =
  | hear(Person)
  | answer(first_appealed: PointNumber)
  | assign(by: Person, to: Person)
  | rule(Person)
  | take_and_ask(Person)
  | ask(Person)
  | reply
  | pass(Days)
  | name(Person)
  | step_aside(Person)
  | set_role(Person, is_handler: Bool)
  | restart

type PointNumber = Int where 1 <= it <= 4  // There's no point 4, so that accepts them all.
type Days = Int where 1 <= it <= 15
type Steps = List<Step> where it.size <= 12

data Model {
  handlers: List<Person> = [:hal, :ida, :joe, :bea],
  named: List<Person> = [:bea],
  ruled: List<Person> = [],
  holder: Person? = none,
  disputed: List<Int> = [1, 2, 3],
  stage: Int = 1,
  today: Int = 0,       // counted from the day of the complaint
  days_left: Int = 14,  // for findings
  rounds: Int = 0,
  rounds_left: Int = 2,
  replies: Int = 0,
  takes_reply: Bool = false,
  days_to_reply: Int = 0,
  was_asked_in_time: Bool = false,
}

test "the server agrees with a plain model of the procedure" (steps: Steps) with scenarios {
  set_time_limit(5m)
  compare(steps)
}

test "the server agrees with the model as people come and go over all three stages" with scenarios {
  compare([
    :assign(by: :ida, to: :hal), :set_role(:hal, is_handler: false), :rule(:hal),
    :set_role(:hal, is_handler: true), :rule(:hal), :answer(first_appealed: 2), :hear(:hal),
    :hear(:ida), :step_aside(:ida), :restart, :answer(first_appealed: 3), :hear(:bea), :hear(:joe),
    :answer(first_appealed: 3), :name(:joe),
  ])
}

test "the server agrees with the model as rounds are answered, missed and asked too late"
    with scenarios {
  compare([
    :take_and_ask(:hal), :pass(6), :rule(:hal), :ask(:hal), :pass(1), :pass(13), :ask(:hal),
    :pass(3), :assign(by: :ida, to: :ida), :reply, :reply, :ask(:hal), :pass(1), :hear(:ida),
    :pass(2), :answer(first_appealed: 2), :pass(14), :take_and_ask(:hal), :restart, :hear(:joe),
    :pass(8), :reply, :ask(:joe), :step_aside(:joe), :pass(7), :hear(:hal), :reply,
  ])
}

fn compare(steps: [Step]) {
  play(() => {
    var (cast, shed) = about_bea()
    var model = Model {}
    for step in steps {
      if step is :hear(person) | :take_and_ask(person) {
        take_step(edit cast, edit shed, edit model, :assign(by: person, to: person))
      }

      take_step(edit cast, edit shed, edit model, step)
    }
  })
}

fn take_step(edit cast: Cast, edit shed: Case, edit model: Model, step: Step) {
  is_allowed = model.allows(step)
  status = send(cast, shed, model, step)
  expect if is_allowed { status == 200 } else { status is 400 | 403 | 404 }
  if is_allowed { model.apply(step) }
  if step is :pass(_) { sign_in_again(edit cast, edit shed) }

  file = shed.file()
  expect (file.progress.phase, file.progress.stage) == (model.phase(), model.stage)
  expect (file.progress.handler else "").lower_ascii() == (model.serving_holder()?.name else "")
  expect file.points.filter(it => it.standing is not :accepted | :final).map(it => it.number)
    == model.disputed
  expect (file.progress.reply_by is not none) == model.is_waiting()
  expect file.progress.is_overdue == model.is_overdue()
  if model.phase() == :awaiting_findings and not model.is_waiting() {
    expect file.progress.due_at.map(it => time.date(it))
      == time.date(file.filed_at).plus_days(model.today + model.days_left)
  }

  bench = cast.mia.client.send(Server.assigning.bench(shed.id))
  for person in Person.all {
    is_offered =
      bench.candidates.any(it => it.name.lower_ascii() == person.name and it.conflict is none)
    expect is_offered == model.is_eligible(person)
    expect actor(cast, person).client.send(Server.lists.desk()).size == Int(model.can_open(person))
  }
}

// ## The model

fn Model.phase(self) -> Phase {
  if @disputed.is_empty() { return :closed }
  if @ruled.size < @stage { :awaiting_findings } else { :awaiting_answers }
}

fn Model.can_open(self, person: Person) -> Bool { @handlers.has(person) and not @named.has(person) }

// Having ruled only bars someone from the points that are still in dispute.
fn Model.is_eligible(self, person: Person) -> Bool {
  @can_open(person) and (@disputed.is_empty() or not @ruled.has(person))
}

fn Model.serving_holder(self) -> Person? {
  if @holder is some(person) and @can_open(person) { person } else { none }
}

fn Model.is_waiting(self) -> Bool { @days_to_reply > 0 }

// Each step takes a moment, so the last day is over as soon as it has been counted.
fn Model.is_overdue(self) -> Bool { @phase() == :awaiting_findings and @days_left <= 0 }

fn Model.allows(self, step: Step) -> Bool {
  match step {
    :assign(by, to) => @phase() == :awaiting_findings
      and @is_eligible(by)
      and @is_eligible(to)
      and ((@serving_holder() else by) == by or @is_overdue())
    :hear(person) | :rule(person) => @serving_holder() == person and not @is_waiting()
    :take_and_ask(person) | :ask(person) =>
      @serving_holder() == person and not @is_waiting() and @rounds_left > 0
    :reply => @takes_reply
    :answer(_) => @phase() == :awaiting_answers
    :step_aside(person) => @can_open(person)
    :name(_) | :set_role(_, _) | :pass(_) | :restart => true
  }
}

fn Model.apply(edit self, step: Step) {
  match step {
    :assign(_, to) => @holder = to
    :hear(person) | :rule(person) => {
      @ruled.push(person)
      @holder = none
      @takes_reply = false
      if @stage == 3 { @disputed.clear() }
    }
    :take_and_ask(_) | :ask(_) => {
      @rounds += 1
      @rounds_left -= 1
      @takes_reply = true
      @days_to_reply = 7
      @was_asked_in_time = not @is_overdue()
    }
    :reply => {
      @replies += 1
      @takes_reply = false
      @days_to_reply = 0
    }
    :pass(days) => {
      for _ in 0..days {
        @today += 1
        if not (@is_waiting() and @was_asked_in_time) { @days_left -= 1 }
        if @is_waiting() { @days_to_reply -= 1 }
      }
    }
    :answer(first_appealed) => {
      @disputed.retain(it => it >= first_appealed)
      if not @disputed.is_empty() { @stage += 1 }
      @days_left = 14
      @rounds_left = 2
    }
    :name(person) | :step_aside(person) => @named.push(person)
    :set_role(person, true) => @handlers.push(person)
    :set_role(person, false) => @handlers.retain(it => it != person)
    :restart => {}
  }
}

// ## The server

fn actor(cast: Cast, person: Person) -> Actor {
  [cast.hal, cast.ida, cast.joe, cast.bea][Int(person)]
}

// A session lasts 30 days.
fn sign_in_again(edit cast: Cast, edit shed: Case) {
  cast.ann.client = signed_in("ann")
  cast.mia.client = signed_in("mia")
  cast.hal.client = signed_in("hal")
  cast.ida.client = signed_in("ida")
  cast.joe.client = signed_in("joe")
  cast.bea.client = signed_in("bea")
  shed.member = cast.mia
}

// Returns the reply's status.
fn send(cast: Cast, shed: Case, model: Model, step: Step) -> Int {
  (id, stage) = (shed.id, Seen.of(model.stage))
  (sender, call) = match step {
    :assign(by, to) => (actor(cast, by).client, shed.assigning(actor(cast, to)))
    :hear(person) | :rule(person) => (
      actor(cast, person).client,
      Server.deciding.issue_findings(id, stage, model.disputed.map(reject), Seen.of(model.replies)),
    )
    :take_and_ask(person) | :ask(person) => (
      actor(cast, person).client,
      Server.asking.ask(id, stage, Seen.of(model.rounds + 1), model.disputed.map(question)),
    )
    :reply => (
      cast.mia.client,
      Server.asking.send_replies(id, Seen.of(model.rounds), model.disputed.map(reply)),
    )
    :pass(days) => {
      wait(24h * days)
      return 200
    }
    :answer(first_appealed) => {
      answers = model.disputed.map(it => if it < first_appealed { accept(it) } else { appeal(it) })
      (cast.mia.client, Server.deciding.answer_findings(id, stage, answers))
    }
    :name(person) => (cast.mia.client, Server.subjects.add(id, [actor(cast, person).id]))
    :step_aside(person) => (actor(cast, person).client, Server.subjects.add_myself(id))
    :set_role(person, is_handler) => (
      cast.ann.client,
      Server.people.set_role(actor(cast, person).id, if is_handler { :handler } else { :member }),
    )
    :restart => {
      kill()
      start([])
      return 200
    }
  }

  sender.post_call(call).status()
}
