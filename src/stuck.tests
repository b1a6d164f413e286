import calls { Seen }
import tasks
import test_tabs { BrowserTab, css }
import server/scenarios { anonymous, checkpoint, kill, set_peer, start, wait }
import ./asking
import ./assigning
import ./case_file
import ./deciding
import ./filing { NewComplaint, NewPoint }
import ./main { play }
import ./people { Account }
import ./reset
import ./roles { Role }
import ./subjects
import ./support/accounts { Actor, first_admin, id_of, signed_in }
import ./support/club { take_it }
import ./support/inbox {
  Mail, alerts_to, is_notice, mail_from, mailed_code, notices_to, says_stuck,
}
import ./support/samples { appeal, naming, question, reject, reply }

// Ann and Bea are admins, Hal is the only other handler, and Mia is a member.
data Desk { ann: Actor, bea: Actor, hal: Actor, mia: Actor }

fn Desk.new() -> Desk {
  Desk {
    ann: first_admin(),
    bea: Actor("Bea", :admin),
    hal: Actor("Hal", :handler),
    mia: Actor("Mia", :member),
  }
}

fn file(member: Actor, title: Str, named: [Text] = []) -> Text {
  points: List<NewPoint> = [NewPoint { grievance: "It leaks.", remedy: "Mend it." }]
  member.client.send(Server.filing.file(NewComplaint { ..naming(named), title, points }))
}

fn hear(handler: Actor, id: Text, stage: Int) {
  take_it(handler, id)
  handler.client.send(Server.deciding.issue_findings(id, Seen.of(stage), [reject(1)], Seen.of(0)))
}

fn Desk.appeal_from(self, id: Text, stage: Int) {
  @mia.client.send(Server.deciding.answer_findings(id, Seen.of(stage), [appeal(1)]))
}

// Ann and then Bea have rejected it, and Mia has yet to answer Bea.
fn Desk.rejected_twice(self, title: Str) -> Text {
  id = file(@mia, title)
  hear(@ann, id, 1)
  @appeal_from(id, 1)
  hear(@bea, id, 2)
  id
}

// Returns a desk, and a complaint that only Hal can hear.
fn at_stage_three() -> (Desk, Text) {
  desk = Desk()
  var id = ""
  sent = mail_from(() => {
    id = desk.rejected_twice("The tap")
    desk.appeal_from(id, 2)
  })

  expect not sent.any(says_stuck)
  expect desk.warnings() == [[], []]
  (desk, id)
}

fn Desk.name(self, id: Text, person: Actor) {
  @mia.client.send(Server.subjects.add(id, [person.id]))
}

// The lines of the warning on a People page.
fn warning_in(tab: BrowserTab) -> List<Text> {
  expect tab.is_visible("Invite someone")
  tab.texts(css("#stuck p, #stuck li"))
}

fn warning_for(admin: Actor) -> List<Text> {
  tab = admin.client.open_tab("/people")
  lines = warning_in(tab)
  tab.close()
  lines
}

// Ann's, and then Bea's.
fn Desk.warnings(self) -> List<List<Text>> { [warning_for(@ann), warning_for(@bea)] }

const one_is_stuck: Text = "1 complaint has no eligible handler. Appoint another."
const two_are_stuck: Text = "2 complaints have no eligible handler. Appoint another."

fn about_the_tap(id: Str) -> List<Text> { [one_is_stuck, "{id} · The tap · Stage 3"] }

test "a closed complaint isn't stuck, though nobody is left to hear it" with scenarios, test_tabs {
  play(() => {
    (desk, id) = at_stage_three()
    expect not mail_from(() => hear(desk.hal, id, 3)).any(says_stuck)
    expect desk.warnings() == [[], []]
  })
}

test "a complaint is stuck when its last eligible handler is named or steps aside"
    with scenarios, test_tabs {
  play(() => {
    (desk, id) = at_stage_three()
    if each(true, false) { take_it(desk.hal, id) }
    sent = mail_from(() => {
      if each(true, false) {
        desk.name(id, desk.hal)
      } else {
        desk.hal.client.send(Server.subjects.add_myself(id))
      }
    })

    expect sent == notices_to(["ann", "bea"], id, :stuck)
    expect desk.warnings() == [about_the_tap(id), about_the_tap(id)]

    bo = Actor("Bo", :member)
    expect mail_from(() => {
      desk.name(id, bo)
      kill()
      start([])
    }).is_empty()

    tab = desk.bea.client.open_tab("/people")
    tab.click(id)
    expect tab.address() == "/complaints/{id}" and tab.texts(css("h1")) == ["The tap"]
  })
}

test "each spell is mailed, and shown without a reload, as Hal is demoted, restored and disabled"
    with scenarios, test_tabs {
  play(() => {
    (desk, id) = at_stage_three()
    ann = desk.ann.client.open_tab("/people")
    ann.click("Change hal@example.com")
    sent = mail_from(() => ann.click("Make member"))
    told = alerts_to(["bea", "hal"], "changed a role from handler to member", "Hal")
    expect sent == (told + notices_to(["bea"], id, :stuck)).sorted()
    expect warning_in(ann) == about_the_tap(id)
    expect ann.has_text(css("p.alert"), "and you have 2.")

    ann.click("Change hal@example.com")
    expect not mail_from(() => ann.click("Make handler")).any(says_stuck)
    expect ann.count(css(".alert")) == 0

    expect mail_from(() => desk.bea.set_disabled(desk.hal, true)).filter(says_stuck)
      == notices_to(["ann"], id, :stuck)
    expect warning_in(ann) == about_the_tap(id)
  })
}

test "a complaint is stuck until an invited handler has set a password" with scenarios, test_tabs {
  play(() => {
    (desk, id) = at_stage_three()
    desk.name(id, desk.hal)
    since = checkpoint()
    desk.ann.client.send(Server.people.invite("Ida", "ida@example.com", :handler))
    ann = desk.ann.client.open_tab("/people")
    expect warning_in(ann) == about_the_tap(id)

    anonymous().send(Server.reset.set_password(mailed_code("ida", since), "a-password"))
    wait(1m)
    expect warning_in(ann).is_empty()
    take_it(Actor { client: signed_in("ida"), id: id_of(desk.ann.client, "ida") }, id)
  })
}

test "a complaint that awaits its member isn't stuck until it's appealed"
    with scenarios, test_tabs {
  play(() => {
    (desk, id) = at_stage_three()
    gate = desk.rejected_twice("The gate")
    expect mail_from(() => desk.ann.set_role(desk.hal, :member)).filter(says_stuck)
      == notices_to(["bea"], id, :stuck)
    expect desk.warnings() == [about_the_tap(id), about_the_tap(id)]

    expect mail_from(() => desk.appeal_from(gate, 2)) == notices_to(["ann", "bea"], gate, :stuck)
    both: List<Text> = [two_are_stuck, "{id} · The tap · Stage 3", "{gate} · The gate · Stage 3"]
    expect desk.warnings() == [both, both]
  })
}

test "a complaint is stuck while a round is open, and still takes the reply"
    with scenarios, test_tabs {
  play(() => {
    (desk, id) = at_stage_three()
    take_it(desk.hal, id)
    desk.hal.client.send(Server.asking.ask(id, Seen.of(3), Seen.of(1), [question(1)]))
    expect mail_from(() => desk.ann.set_disabled(desk.hal, true)).filter(says_stuck)
      == notices_to(["bea"], id, :stuck)
    expect warning_for(desk.bea) == about_the_tap(id)

    replying = Server.asking.send_replies(id, Seen.of(1), [reply(1)])
    expect mail_from(() => desk.mia.client.send(replying)).is_empty()
    expect warning_for(desk.bea) == about_the_tap(id)
  })
}

test "the longest wait at its stage comes first, whichever was filed or became stuck first"
    with scenarios, test_tabs {
  play(() => {
    desk = Desk()
    (tap, gate) = (desk.rejected_twice("The tap"), desk.rejected_twice("The gate"))
    for id in [gate, tap] {
      wait(1h)
      desk.appeal_from(id, 2)
    }

    for id in [tap, gate] { desk.name(id, desk.hal) }
    expect warning_for(desk.ann)
      == [two_are_stuck, "{gate} · The gate · Stage 3", "{tap} · The tap · Stage 3"]
  })
}

test "an admin is told of their own stuck complaint, but never of one that names them"
    with scenarios, test_tabs {
  play(() => {
    desk = Desk()
    everyone: List<Text> = [desk.ann.id, desk.bea.id, desk.hal.id]
    expect mail_from(() => _ = file(desk.mia, "Everyone", everyone)).is_empty()

    id = file(desk.bea, "Ann", [desk.ann.id])
    sent = mail_from(() => {
      if each(true, false) {
        desk.hal.client.send(Server.subjects.add_myself(id))
      } else {
        desk.ann.set_disabled(desk.hal, true)
      }
    }).filter(says_stuck)

    expect sent == notices_to(["bea"], id, :stuck)
    expect desk.warnings() == [[], [one_is_stuck, "{id} · Ann · Stage 1"]]
  })
}

test "nothing that happens during a spell sends the email again" with scenarios, test_tabs {
  play(() => {
    (desk, id) = at_stage_three()
    take_it(desk.hal, id)
    (cy, bo) = (Actor("Cy", :admin), Actor("Bo", :member))
    desk.ann.set_disabled(cy, true)
    desk.ann.set_role(desk.hal, :member)
    expect mail_from(() => {
      // Each of these could hear it, but wasn't serving.
      desk.ann.set_disabled(desk.hal, true)
      desk.ann.set_role(cy, :member)
      desk.ann.set_disabled(bo, true)

      // It's still saved as Hal's, so this takes it from him.
      desk.name(id, desk.hal)

      // Bea was serving, but couldn't hear it.
      desk.ann.set_role(desk.bea, :member)
      desk.ann.set_role(desk.bea, :admin)
      desk.bea.set_disabled(desk.ann, true)
    })
      .filter(says_stuck)
      .is_empty()

    expect warning_for(desk.bea) == about_the_tap(id)
  })
}

test "one departure is mailed for each complaint that it leaves stuck, and only to serving admins"
    with scenarios, test_tabs {
  play(() => {
    (desk, id) = at_stage_three()
    gate = desk.rejected_twice("The gate")
    desk.appeal_from(gate, 2)
    _ = file(desk.mia, "The path")
    (cy, dee) = (Actor("Cy", :admin), Actor("Dee", :handler))
    desk.ann.set_disabled(cy, true)
    desk.ann.client.send(Server.people.invite("Eve", "eve@example.com", :admin))
    desk.ann.set_role(desk.bea, :handler)
    desk.ann.set_role(desk.mia, :admin)
    expect not mail_from(() => desk.ann.set_role(dee, :member)).any(says_stuck)
    expect mail_from(() => desk.ann.set_disabled(desk.hal, true)).filter(says_stuck)
      == (notices_to(["mia"], id, :stuck) + notices_to(["mia"], gate, :stuck)).sorted()
  })
}

// ## Races, outages and crashes

test "if a complaint loses its last two handlers at once, in several ways, that's one spell"
    with scenarios, test_tabs {
  set_time_limit(5m)
  play(() => {
    (desk, id) = at_stage_three()
    (ida, cy) = (Actor("Ida", :handler), Actor("Cy", :admin))
    desk.name(id, cy)
    requests = [
      (desk.mia, Server.subjects.add(id, [desk.hal.id])),
      (cy, Server.people.set_role(desk.hal.id, :member)),
      (cy, Server.people.set_disabled(ida.id, true)),
    ]

    sent = mail_from(() => {
      statuses = simulate(only: [], () => tasks.map_index(3, i => {
        requests[i].0.client.post_call(requests[i].1).status()
      }))

      expect statuses == [200, 200, 200]
    }).filter(says_stuck)

    expect sent == notices_to(["ann", "bea"], id, :stuck)
  })
}

test "if a complaint's handler is named, demoted and disabled at once, that's one loss"
    with scenarios {
  set_time_limit(5m)
  play(() => {
    desk = Desk()
    id = file(desk.mia, "The tap")
    take_it(desk.hal, id)
    requests = [
      (desk.mia, Server.subjects.add(id, [desk.hal.id])),
      (desk.ann, Server.people.set_role(desk.hal.id, :member)),
      (desk.bea, Server.people.set_disabled(desk.hal.id, true)),
    ]

    sent = mail_from(() => {
      statuses = simulate(only: [], () => tasks.map_index(3, i => {
        requests[i].0.client.post_call(requests[i].1).status()
      }))

      expect statuses == [200, 200, 200]
    })

    expect sent.filter(is_notice) == notices_to(["ann", "bea"], id, :needs_handler)
  })
}

test "each spell's email outlasts an outage and a restart, unless its reader is named meanwhile"
    with scenarios, test_tabs {
  play(() => {
    (desk, id) = at_stage_three()
    set_peer("smtp", :down)
    for role in [Role.member, Role.handler] { desk.ann.set_role(desk.hal, role) }
    for role in [Role.member, Role.handler] { desk.bea.set_role(desk.hal, role) }
    desk.ann.set_role(desk.hal, :member)
    desk.name(id, desk.ann)
    expect mail_from(() => {
      kill()
      start([])
      set_peer("smtp", :ok)
      wait(30m)
    }).filter(says_stuck) == notices_to(["bea", "bea"], id, :stuck)
  })
}

test "a spell is mailed exactly if it's saved, even if the server crashes or its disk fails"
    with scenarios {
  set_time_limit(5m)
  play(() => {
    desk = Desk()
    id = file(desk.bea, "Ann", [desk.ann.id])
    sent = mail_from(() => {
      _ = simulate(() => desk.hal.client.post_call(Server.subjects.add_myself(id)))
      wait(30m)
    }).filter(says_stuck)

    // A mail goes again if the server dies just as the relay takes it.
    is_saved = not desk.bea.client.send(Server.stuck.list()).is_empty()
    expect Set.of(sent).into_list() == if is_saved { notices_to(["bea"], id, :stuck) } else { [] }
  })
}

// ## Any steps
// The model in routes.tests always has an eligible admin, so this one is of a desk that's short of
// handlers. It takes the server's word for which steps are allowed, for the accounts, and for
// whether a complaint needs a handler. Whatever step makes it need one, all who are eligible are
// due an email.

type Mailbox = ann | bea | hal | ida  // Ida starts with an unused invitation.
type Colleague = Mailbox where it != :ann
type Which = tap | gate

type Step =
  | hold(Mailbox, Which)
  | hear(Mailbox, Which)
  | appeal(Which)
  | name(Mailbox, Which)
  | step_aside(Mailbox, Which)
  | set_role(Colleague, Role, is_by_bea: Bool)
  | set_disabled(Colleague, Bool, is_by_bea: Bool)
  | ida_accepts
  | restart

type Steps = List<Step> where it.size <= 12

data Model { id: Text, stage: Int, ruled: List<Mailbox>, named: List<Mailbox> = [] }

fn Model.is_stuck(self, accounts: [Account]) -> Bool {
  @ruled.size < @stage and @eligible(accounts).is_empty()
}

fn Model.eligible(self, accounts: [Account]) -> List<Mailbox> {
  Mailbox.all.filter(it => serves(accounts, it) and not @ruled.has(it) and not @named.has(it))
}

fn Desk.is_unheld(self, id: Text) -> Bool {
  progress = @mia.client.send(Server.case_file.open(id)).progress
  progress.phase is :awaiting_findings and progress.handler is none
}

fn account_of(accounts: [Account], mailbox: Mailbox) -> Account {
  accounts.first_where(it => it.email == "{mailbox.name}@example.com") else panic("not listed")
}

fn serves(accounts: [Account], mailbox: Mailbox) -> Bool {
  account = account_of(accounts, mailbox)
  account.role != :member and not account.is_invited and not account.is_disabled
}

fn admins_among(accounts: [Account]) -> List<Mailbox> {
  Mailbox.all.filter(it => serves(accounts, it) and account_of(accounts, it).role == :admin)
}

test "the lists and the emails agree with a plain model" (steps: Steps) with scenarios {
  set_time_limit(5m)
  compare(steps)
}

test "they agree with the model as spells begin and end in every way" with scenarios {
  compare([
    :hold(:hal, :tap),
    :set_disabled(:hal, true, is_by_bea: true),
    :name(:hal, :tap),
    :set_role(:ida, :admin, is_by_bea: false),
    :hear(:bea, :gate),
    :appeal(:gate),
    :ida_accepts,
    :step_aside(:ida, :tap),
    :name(:ann, :gate),
    :set_role(:ida, :member, is_by_bea: false),
    :restart,
    :set_disabled(:hal, false, is_by_bea: false),
    :hear(:hal, :gate),
    :set_role(:hal, :member, is_by_bea: true),
  ])
}

test "they agree with the model as handlers are lost in every way" with scenarios {
  compare([
    :ida_accepts,
    :hold(:hal, :tap),
    :hold(:hal, :gate),
    :set_role(:hal, :admin, is_by_bea: true),
    :set_disabled(:hal, true, is_by_bea: true),
    :set_disabled(:hal, false, is_by_bea: false),
    :hold(:bea, :gate),
    :set_role(:hal, :member, is_by_bea: false),
    :name(:hal, :tap),
    :step_aside(:bea, :gate),
    :set_role(:hal, :handler, is_by_bea: true),
    :hold(:ida, :gate),
    :name(:ida, :gate),
  ])
}

fn compare(steps: [Step]) {
  play(() => {
    (desk, since) = (Desk(), checkpoint())
    desk.ann.client.send(Server.people.invite("Ida", "ida@example.com", :handler))
    code = mailed_code("ida", since)
    (tap, gate) = (desk.rejected_twice("The tap"), file(desk.mia, "The gate"))
    desk.appeal_from(tap, 2)
    hear(desk.ann, gate, 1)
    desk.appeal_from(gate, 1)
    var models: List<Model> = [
      Model { id: tap, stage: 3, ruled: [:ann, :bea] },
      Model { id: gate, stage: 2, ruled: [:ann] },
    ]

    for step in steps {
      before = desk.ann.client.send(Server.people.list())
      was_stuck = models.map(it => it.is_stuck(before))
      was_unheld = models.map(it => desk.is_unheld(it.id))
      sent = mail_from(() => take_step(desk, edit models, step, before, code))
        .filter(it => it.says(:stuck) or it.says(:needs_handler))
      after = desk.ann.client.send(Server.people.list())
      var due = List<Mail>()
      for i, model in models {
        if desk.is_unheld(model.id) and not was_unheld[i] {
          due += notices_to(model.eligible(after).map(it => it.name), model.id, :needs_handler)
        }

        if was_stuck[i] or not model.is_stuck(after) { continue }
        readers = admins_among(after).filter(it => it != actor_of(step) and not model.named.has(it))
        due += notices_to(readers.map(it => it.name), model.id, :stuck)
      }

      expect sent == due.sorted()

      // The tap is never appealed again, so it has always waited longer.
      for admin in admins_among(after) {
        listed = models.filter(it => it.is_stuck(after) and not it.named.has(admin))
        expect signed_in(admin.name).send(Server.stuck.list()).map(it => (it.id, it.stage))
          == listed.map(it => (it.id, it.stage))
      }
    }
  })
}

fn actor_of(step: Step) -> Mailbox? {
  match step {
    :hold(person, _) | :hear(person, _) | :step_aside(person, _) => person
    :set_role(_, _, is_by_bea) | :set_disabled(_, _, is_by_bea) => if is_by_bea {
      :bea
    } else {
      :ann
    }
    :appeal(_) | :name(_, _) | :ida_accepts | :restart => none
  }
}

fn take_step(desk: Desk, edit models: List<Model>, step: Step, accounts: [Account], code: Text) {
  actor = actor_of(step)
  if actor is some(person) and not serves(accounts, person) { return }
  client = if actor is some(person) { signed_in(person.name) } else { copy desk.mia.client }
  match step {
    :hold(person, which) | :hear(person, which) => {
      edit model = models[Int(which)]
      seen = Seen.of(desk.mia.client.send(Server.assigning.bench(model.id)).assignment)
      _ = client.post_call(Server.assigning.assign(seen, account_of(accounts, person).id))
      ruling =
        Server.deciding.issue_findings(model.id, Seen.of(model.stage), [reject(1)], Seen.of(0))
      if step is :hear(_, _) and client.post_call(ruling).status() == 200 {
        model.ruled.push(person)
      }
    }
    :appeal(which) => {
      edit model = models[Int(which)]
      appealing = Server.deciding.answer_findings(model.id, Seen.of(model.stage), [appeal(1)])
      if client.post_call(appealing).status() == 200 { model.stage += 1 }
    }
    :name(person, which) => {
      client.send(Server.subjects.add(models[Int(which)].id, [account_of(accounts, person).id]))
      models[Int(which)].named.push(person)
    }
    :step_aside(person, which) => {
      _ = client.post_call(Server.subjects.add_myself(models[Int(which)].id))
      models[Int(which)].named.push(person)
    }
    :set_role(person, role, _) =>
      _ = client.post_call(Server.people.set_role(account_of(accounts, person).id, role))
    :set_disabled(person, is_disabled, _) =>
      _ = client.post_call(Server.people.set_disabled(account_of(accounts, person).id, is_disabled))
    :ida_accepts => _ = anonymous().post_call(Server.reset.set_password(code, "a-password"))
    :restart => {
      kill()
      start([])
    }
  }
}
