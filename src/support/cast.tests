// The people and the complaint that most scenes begin with.
import calls { ExportCall, Seen }
import test_tabs { BrowserTab }
import time
import server/scenarios { wait }
import ../../share/procedure { Answer, Ruling }
import ../asking
import ../assigning
import ../case_file { CaseFile }
import ../deciding
import ../filing
import ../subjects
import ./accounts { Actor, signed_in }
import ./samples { accept, appeal, naming, question, reject, reply, uphold }

// Mia has made a complaint of three points about Bea, who is an admin. Hal, Ida and Joe are
// handlers, and Ann is the first admin.
pub data Cast { id: Text, mia: Actor, bea: Actor, hal: Actor, ida: Actor, joe: Actor }

pub fn Cast.new() -> Cast {
  (mia, bea) = (Actor("Mia", :member), Actor("Bea", :admin))
  id = mia.client.send(Server.filing.file(naming([bea.id])))
  Cast {
    id,
    mia,
    bea,
    hal: Actor("Hal", :handler),
    ida: Actor("Ida", :handler),
    joe: Actor("Joe", :handler),
  }
}

pub fn Cast.open_as(self, actor: Actor) -> BrowserTab { actor.client.open_tab("/complaints/{@id}") }

// The call that gives the complaint, as it stands now, to `handler`.
pub fn Cast.assigning(self, handler: Actor) -> ExportCall<()> {
  bench = signed_in("ann").send(Server.assigning.bench(@id))
  Server.assigning.assign(Seen.of(bench.assignment), handler.id)
}

// Has a handler take the complaint and issue their findings.
pub fn Cast.hear(self, handler: Actor, rulings: List<Ruling>) {
  handler.client.send(@assigning(handler))
  handler.client.send(@ruling(rulings))
}

pub fn Cast.answer(self, answers: List<Answer>) {
  @mia.client.send(Server.deciding.answer_findings(@id, @stage(), answers))
}

// The two ways in which a complaint comes to name someone who could open it until then.
pub type Naming = by_member | by_themselves

pub fn Cast.name_later(self, actor: Actor, how: Naming) {
  match how {
    :by_member => @mia.client.send(Server.subjects.add(@id, [actor.id]))
    :by_themselves => actor.client.send(Server.subjects.add_myself(@id))
  }
}

pub fn Cast.file(self) -> CaseFile { @mia.client.send(Server.case_file.open(@id)) }

fn Cast.stage(self) -> Seen<Int> { Seen.of(@file().progress.stage) }

// Hal upholds point 1, and Ida rejects point 2 again. Only point 3 goes on to the final stage.
pub fn Cast.reach_final_stage(self) {
  @hear(@hal, [uphold(1), reject(2), reject(3)])
  @answer([accept(1), appeal(2), appeal(3)])
  @hear(@ida, [reject(2), reject(3)])
  @answer([accept(2), appeal(3)])
}

// A scene starts at 09:00 on 1 March 2027. This waits until the same time on a later day.
pub fn wait_for_march(day: Int) { wait(24h * (day - time.date(Clock.now()).day)) }

// ## Questions
// Each call is the one that a page would make, if it showed the complaint as it stands now.

// Hal has just taken the complaint.
pub fn with_hal() -> Cast {
  cast = Cast()
  cast.hal.client.send(cast.assigning(cast.hal))
  cast
}

pub fn Cast.asking(self, numbers: [Int]) -> ExportCall<()> {
  Server.asking.ask(@id, @stage(), Seen.of(@file().rounds.asked + 1), numbers.map(question))
}

pub fn Cast.replying(self, numbers: [Int]) -> ExportCall<()> {
  Server.asking.send_replies(@id, Seen.of(@file().rounds.asked), numbers.map(reply))
}

fn Cast.ruling(self, rulings: List<Ruling>) -> ExportCall<()> {
  Server.deciding.issue_findings(@id, @stage(), rulings, Seen.of(@file().rounds.replied))
}

pub fn Cast.rejecting_all(self) -> ExportCall<()> {
  @ruling(
    @file().points.filter(it => it.standing is :awaiting_finding).map(it => reject(it.number))
  )
}

pub fn Cast.ask(self, handler: Actor, numbers: [Int]) { handler.client.send(@asking(numbers)) }
pub fn Cast.reply(self, numbers: [Int]) { @mia.client.send(@replying(numbers)) }
pub fn Cast.reject_all(self, handler: Actor) { handler.client.send(@rejecting_all()) }

// Mia replies each time.
pub fn Cast.ask_twice(self, handler: Actor, numbers: [Int]) {
  for _ in 0..2 {
    @ask(handler, numbers)
    @reply(numbers)
  }
}

pub fn take_it(handler: Actor, id: Text) {
  bench = handler.client.send(Server.assigning.bench(id))
  handler.client.send(Server.assigning.assign(Seen.of(bench.assignment), handler.id))
}
