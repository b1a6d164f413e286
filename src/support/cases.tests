// A complaint on the server, the steps that move it on, and the ones that scenes begin with.
import calls { ExportCall, Seen }
import test_tabs { BrowserTab }
import ../../share/procedure { Answer, Ruling }
import ../asking
import ../assigning
import ../case_file { CaseFile }
import ../deciding
import ../filing { NewComplaint }
import ../subjects
import ./accounts { Actor }
import ./cast { Cast }
import ./samples { accept, appeal, naming, one_point, question, reject, reply, uphold }

pub data Case { id: Text, member: Actor }

pub fn Case.new(member: Actor, written: NewComplaint) -> Case {
  Case { id: member.client.send(Server.filing.file(written)), member }
}

pub fn Case.file(self) -> CaseFile { @member.client.send(Server.case_file.open(@id)) }
pub fn Case.open_as(self, actor: Actor) -> BrowserTab { actor.client.open_tab("/complaints/{@id}") }

// ## Calls
// Each is the one that a page would make, if it showed the complaint as it stands now.

pub fn Case.assigning(self, handler: Actor) -> ExportCall<()> {
  bench = @member.client.send(Server.assigning.bench(@id))
  Server.assigning.assign(Seen.of(bench.assignment), handler.id)
}

pub fn Case.asking(self, numbers: [Int]) -> ExportCall<()> {
  Server.asking.ask(@id, @stage(), Seen.of(@file().rounds.asked + 1), numbers.map(question))
}

pub fn Case.replying(self, numbers: [Int]) -> ExportCall<()> {
  Server.asking.send_replies(@id, Seen.of(@file().rounds.asked), numbers.map(reply))
}

pub fn Case.rejecting_all(self) -> ExportCall<()> {
  @ruling(
    @file().points.filter(it => it.standing is :awaiting_finding).map(it => reject(it.number))
  )
}

fn Case.ruling(self, rulings: List<Ruling>) -> ExportCall<()> {
  Server.deciding.issue_findings(@id, @stage(), rulings, Seen.of(@file().rounds.replied))
}

fn Case.stage(self) -> Seen<Int> { Seen.of(@file().progress.stage) }

// ## Steps

pub fn Case.take_as(self, handler: Actor) { handler.client.send(@assigning(handler)) }
pub fn Case.ask(self, handler: Actor, numbers: [Int]) { handler.client.send(@asking(numbers)) }
pub fn Case.reply(self, numbers: [Int]) { @member.client.send(@replying(numbers)) }
pub fn Case.reject_all(self, handler: Actor) { handler.client.send(@rejecting_all()) }

// Its member replies each time.
pub fn Case.ask_twice(self, handler: Actor, numbers: [Int]) {
  for _ in 0..2 {
    @ask(handler, numbers)
    @reply(numbers)
  }
}

// Has a handler take the complaint and issue their findings.
pub fn Case.hear(self, handler: Actor, rulings: List<Ruling>) {
  @take_as(handler)
  handler.client.send(@ruling(rulings))
}

pub fn Case.answer(self, answers: List<Answer>) {
  @member.client.send(Server.deciding.answer_findings(@id, @stage(), answers))
}

// The two ways in which a complaint comes to name someone who could open it until then.
pub type Naming = by_member | by_themselves

pub fn Case.name_later(self, actor: Actor, how: Naming = :by_member) {
  match how {
    :by_member => @member.client.send(Server.subjects.add(@id, [actor.id]))
    :by_themselves => actor.client.send(Server.subjects.add_myself(@id))
  }
}

// ## Where scenes begin

// Mia has made a complaint of three points about the shed, which names Bea.
pub fn about_bea() -> (Cast, Case) {
  cast = Cast()
  shed = Case(cast.mia, naming([cast.bea.id]))
  (cast, shed)
}

// Hal has just taken that complaint.
pub fn with_hal() -> (Cast, Case) {
  (cast, shed) = about_bea()
  shed.take_as(cast.hal)
  (cast, shed)
}

// Hal has upheld its point 1, and Ida has rejected point 2 again. Only point 3 has gone on.
pub fn at_final_stage() -> (Cast, Case) {
  (cast, shed) = about_bea()
  shed.hear(cast.hal, [uphold(1), reject(2), reject(3)])
  shed.answer([accept(1), appeal(2), appeal(3)])
  shed.hear(cast.ida, [reject(2), reject(3)])
  shed.answer([accept(2), appeal(3)])
  (cast, shed)
}

// Mia has made a complaint of one point, which names nobody. Ann is the only admin.
pub fn about_nobody() -> (Cast, Case) {
  cast = Cast(bea: :member)
  tap = Case(cast.mia, one_point("The tap"))
  (cast, tap)
}

// Mia has made a complaint of one point, which Ann and then Bea have rejected. She has yet to
// answer Bea.
pub fn rejected_twice(cast: Cast, title: Str) -> Case {
  filed = Case(cast.mia, one_point(title))
  filed.hear(cast.ann, [reject(1)])
  filed.answer([appeal(1)])
  filed.hear(cast.bea, [reject(1)])
  filed
}
