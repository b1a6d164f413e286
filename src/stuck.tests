import calls { Seen }
import test_tabs { BrowserTab, css }
import server/scenarios { anonymous, checkpoint, wait }
import ./account { mailed_code, signed_in }
import ./asking
import ./cast { Actor, naming }
import ./club { called }
import ./complaint { appeal, question, reject, reply }
import ./deciding
import ./filing { NewComplaint, NewPoint }
import ./main { play }
import ./names { take_it }
import ./people { id_of }
import ./reset
import ./roles { Role }
import ./subjects

// Ann and Bea are admins, Hal is the only other handler, and Mia is a member. Ann's address is
// admin@example.com, since she's the server's first admin.
data Desk { ann: Actor, bea: Actor, hal: Actor, mia: Actor }

fn Desk.new() -> Desk {
  ann = signed_in("admin")
  Desk {
    ann: Actor { client: ann, id: id_of(ann, "admin") },
    bea: called("Bea", "bea", :admin),
    hal: called("Hal", "hal", :handler),
    mia: called("Mia", "mia", :member),
  }
}

fn file(member: Actor, title: Str, named: [Text] = []) -> Text {
  points: List<NewPoint> = [NewPoint { grievance: "It leaks.", remedy: "Mend it." }]
  member.client.send(Server.filing.file(NewComplaint { ..naming(named), title, points }))
}

fn hear(handler: Actor, id: Text, stage: Int) {
  take_it(handler, id)
  handler.client.send(Server.deciding.issue_findings(id, Seen.of(stage), [reject(1)], Seen.of(0)))
}

fn Desk.appeal_from(self, id: Text, stage: Int) {
  @mia.client.send(Server.deciding.answer_findings(id, Seen.of(stage), [appeal(1)]))
}

// Ann and then Bea have rejected it, and Mia has yet to answer Bea.
fn Desk.rejected_twice(self, title: Str) -> Text {
  id = file(@mia, title)
  hear(@ann, id, 1)
  @appeal_from(id, 1)
  hear(@bea, id, 2)
  id
}

// Returns a desk, and a complaint that only Hal can hear.
fn at_stage_three() -> (Desk, Text) {
  desk = Desk()
  id = desk.rejected_twice("The tap")
  desk.appeal_from(id, 2)
  expect desk.warnings() == [[], []]
  (desk, id)
}

fn Desk.name(self, id: Text, person: Actor) {
  @mia.client.send(Server.subjects.add(id, [person.id]))
}

fn set_role(admin: Actor, person: Actor, role: Role) {
  admin.client.send(Server.people.set_role(person.id, role))
}

fn disable(admin: Actor, person: Actor) {
  admin.client.send(Server.people.set_disabled(person.id, true))
}

// The lines of the warning on a People page.
fn warning_in(tab: BrowserTab) -> List<Text> {
  expect tab.is_visible("Invite someone")
  tab.texts(css("#stuck p, #stuck li"))
}

fn warning_for(admin: Actor) -> List<Text> { warning_in(admin.client.open_tab("/people")) }

// Ann's, and then Bea's.
fn Desk.warnings(self) -> List<List<Text>> { [warning_for(@ann), warning_for(@bea)] }

const one_is_stuck: Text = "1 complaint has no eligible handler. Appoint another."
const two_are_stuck: Text = "2 complaints have no eligible handler. Appoint another."

fn about_the_tap(id: Str) -> List<Text> { [one_is_stuck, "{id} · The tap · Stage 3"] }

test "a closed complaint isn't stuck, though nobody is left to hear it" with scenarios, test_tabs {
  play(() => {
    (desk, id) = at_stage_three()
    hear(desk.hal, id, 3)
    expect desk.warnings() == [[], []]
  })
}

test "a complaint is stuck when its last eligible handler is named or steps aside"
    with scenarios, test_tabs {
  play(() => {
    (desk, id) = at_stage_three()
    if each(true, false) { take_it(desk.hal, id) }
    if each(true, false) {
      desk.name(id, desk.hal)
    } else {
      desk.hal.client.send(Server.subjects.add_myself(id))
    }

    expect desk.warnings() == [about_the_tap(id), about_the_tap(id)]

    tab = desk.bea.client.open_tab("/people")
    tab.click(id)
    expect tab.address() == "/complaints/{id}" and tab.texts(css("h1")) == ["The tap"]
  })
}

test "the warning comes and goes without a reload, as a handler is demoted, restored and disabled"
    with scenarios, test_tabs {
  play(() => {
    (desk, id) = at_stage_three()
    ann = desk.ann.client.open_tab("/people")
    ann.click("Change hal@example.com")
    ann.click("Make member")
    expect warning_in(ann) == about_the_tap(id)
    expect ann.has_text(css("p.alert"), "and you have 2.")

    ann.click("Change hal@example.com")
    ann.click("Make handler")
    expect ann.count(css(".alert")) == 0

    disable(desk.bea, desk.hal)
    wait(1m)
    expect warning_in(ann) == about_the_tap(id)
  })
}

test "a complaint is stuck until an invited handler has set a password" with scenarios, test_tabs {
  play(() => {
    (desk, id) = at_stage_three()
    desk.name(id, desk.hal)
    since = checkpoint()
    desk.ann.client.send(Server.people.invite("Ida", "ida@example.com", :handler))
    ann = desk.ann.client.open_tab("/people")
    expect warning_in(ann) == about_the_tap(id)

    anonymous().send(Server.reset.set_password(mailed_code("ida", since), "a-password"))
    wait(1m)
    expect warning_in(ann).is_empty()
    take_it(Actor { client: signed_in("ida"), id: id_of(desk.ann.client, "ida") }, id)
  })
}

test "a complaint that awaits its member isn't stuck until it's appealed"
    with scenarios, test_tabs {
  play(() => {
    (desk, id) = at_stage_three()
    gate = desk.rejected_twice("The gate")
    set_role(desk.ann, desk.hal, :member)
    expect desk.warnings() == [about_the_tap(id), about_the_tap(id)]

    desk.appeal_from(gate, 2)
    both: List<Text> = [two_are_stuck, "{id} · The tap · Stage 3", "{gate} · The gate · Stage 3"]
    expect desk.warnings() == [both, both]
  })
}

test "a complaint is stuck while a round is open, and still takes the reply"
    with scenarios, test_tabs {
  play(() => {
    (desk, id) = at_stage_three()
    take_it(desk.hal, id)
    desk.hal.client.send(Server.asking.ask(id, Seen.of(3), Seen.of(1), [question(1)]))
    disable(desk.ann, desk.hal)
    expect warning_for(desk.bea) == about_the_tap(id)

    desk.mia.client.send(Server.asking.send_replies(id, Seen.of(1), [reply(1)]))
    expect warning_for(desk.bea) == about_the_tap(id)
  })
}

test "the longest wait at its stage comes first, whichever was filed or became stuck first"
    with scenarios, test_tabs {
  play(() => {
    desk = Desk()
    (tap, gate) = (desk.rejected_twice("The tap"), desk.rejected_twice("The gate"))
    for id in [gate, tap] {
      wait(1h)
      desk.appeal_from(id, 2)
    }

    for id in [tap, gate] { desk.name(id, desk.hal) }
    expect warning_for(desk.ann)
      == [two_are_stuck, "{gate} · The gate · Stage 3", "{tap} · The tap · Stage 3"]
  })
}

test "an admin is told of their own stuck complaint, but never of one that names them"
    with scenarios, test_tabs {
  play(() => {
    desk = Desk()
    _ = file(desk.mia, "Everyone", [desk.ann.id, desk.bea.id, desk.hal.id])
    id = file(desk.bea, "Ann", [desk.ann.id])
    desk.hal.client.send(Server.subjects.add_myself(id))
    expect desk.warnings() == [[], [one_is_stuck, "{id} · Ann · Stage 1"]]
  })
}
