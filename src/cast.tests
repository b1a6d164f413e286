// The people and the complaint that most scenes begin with.
import calls { ExportCall, Seen }
import test_tabs { BrowserTab }
import server/scenarios { TestClient }
import ../share/procedure { Answer, Ruling }
import ./account { signed_in }
import ./assigning
import ./case_file
import ./complaint { accept, appeal, reject, uphold }
import ./deciding
import ./directory { Person }
import ./filing { NewComplaint, about_the_shed }
import ./people { invited }
import ./roles { Role }
import ./subjects

pub data Actor { client: TestClient, id: Text }

pub fn Actor.new(name: Str, role: Role) -> Actor {
  (client, id) = invited(name, role)
  Actor { client, id }
}

// Ann has made a complaint of three points about Sam, who is an admin. Hal, Ida and Joe are
// handlers, and so is the server's first admin.
pub data Cast { id: Text, ann: Actor, sam: Actor, hal: Actor, ida: Actor, joe: Actor }

pub fn Cast.new() -> Cast {
  (ann, sam) = (Actor("ann", :member), Actor("sam", :admin))
  id = ann.client.send(Server.filing.file(naming([sam.id])))
  Cast {
    id,
    ann,
    sam,
    hal: Actor("hal", :handler),
    ida: Actor("ida", :handler),
    joe: Actor("joe", :handler),
  }
}

pub fn naming(ids: [Text]) -> NewComplaint {
  NewComplaint { ..about_the_shed(), subjects: ids.map(id => Person { id, name: "" }) }
}

pub fn Cast.open_as(self, actor: Actor) -> BrowserTab { actor.client.open_tab("/complaints/{@id}") }

// The call that gives the complaint, as it stands now, to `handler`.
pub fn Cast.assigning(self, handler: Actor) -> ExportCall<()> {
  bench = signed_in("admin").send(Server.assigning.bench(@id))
  Server.assigning.assign(Seen.of(bench.assignment), handler.id)
}

// Has a handler take the complaint and issue their findings.
pub fn Cast.hear(self, handler: Actor, rulings: List<Ruling>) {
  handler.client.send(@assigning(handler))
  handler.client.send(Server.deciding.issue_findings(@id, @stage(), rulings))
}

pub fn Cast.answer(self, answers: List<Answer>) {
  @ann.client.send(Server.deciding.answer_findings(@id, @stage(), answers))
}

// The two ways in which a complaint comes to name someone who could open it until then.
pub type Naming = by_member | by_themselves

pub fn Cast.name_later(self, actor: Actor, how: Naming) {
  match how {
    :by_member => @ann.client.send(Server.subjects.add(@id, [actor.id]))
    :by_themselves => actor.client.send(Server.subjects.add_myself(@id))
  }
}

fn Cast.stage(self) -> Seen<Int> {
  Seen.of(@ann.client.send(Server.case_file.open(@id)).progress.stage)
}

// Hal upholds point 1, and Ida rejects point 2 again. Only point 3 goes on to the final stage.
pub fn Cast.reach_final_stage(self) {
  @hear(@hal, [uphold(1), reject(2), reject(3)])
  @answer([accept(1), appeal(2), appeal(3)])
  @hear(@ida, [reject(2), reject(3)])
  @answer([accept(2), appeal(3)])
}
