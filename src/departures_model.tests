// Checks which complaints are stuck or need a handler, and who is told, against a plain model as
// handlers come and go. The one in procedure_model.tests always has an eligible admin, so this is
// of a desk that's short of handlers. It takes the server's word for which steps are allowed, for
// the accounts, and for whether a complaint needs a handler. Whatever step makes it need one, all
// who are eligible are due an email.
import calls { Seen }
import server/scenarios { anonymous, checkpoint, kill, start }
import ./assigning
import ./case_file
import ./deciding
import ./main { play }
import ./people { Account }
import ./reset
import ./roles { Role }
import ./stuck
import ./subjects
import ./support/accounts { signed_in }
import ./support/cases { Case, rejected_twice }
import ./support/cast { Cast }
import ./support/inbox { Mail, mail_from, mailed_code, notices_to }
import ./support/samples { appeal, one_point, reject }

type Mailbox = ann | bea | hal | kim  // Kim starts with an unused invitation.
type Colleague = Mailbox where it != :ann
type Which = tap | gate

type Step =
  | hold(Mailbox, Which)
  | hear(Mailbox, Which)
  | appeal(Which)
  | name(Mailbox, Which)
  | step_aside(Mailbox, Which)
  | set_role(Colleague, Role, is_by_bea: Bool)
  | set_disabled(Colleague, Bool, is_by_bea: Bool)
  | kim_accepts
  | restart

type Steps = List<Step> where it.size <= 12

data Model { id: Text, stage: Int, ruled: List<Mailbox>, named: List<Mailbox> = [] }

fn Model.is_stuck(self, accounts: [Account]) -> Bool {
  @ruled.size < @stage and @eligible(accounts).is_empty()
}

fn Model.eligible(self, accounts: [Account]) -> List<Mailbox> {
  Mailbox.all.filter(it => serves(accounts, it) and not @ruled.has(it) and not @named.has(it))
}

fn is_unheld(cast: Cast, id: Text) -> Bool {
  progress = cast.mia.client.send(Server.case_file.open(id)).progress
  progress.phase is :awaiting_findings and progress.handler is none
}

fn account_of(accounts: [Account], mailbox: Mailbox) -> Account {
  accounts.first_where(it => it.email == "{mailbox.name}@example.com") else panic("not listed")
}

fn serves(accounts: [Account], mailbox: Mailbox) -> Bool {
  account = account_of(accounts, mailbox)
  account.role != :member and not account.is_invited and not account.is_disabled
}

fn admins_among(accounts: [Account]) -> List<Mailbox> {
  Mailbox.all.filter(it => serves(accounts, it) and account_of(accounts, it).role == :admin)
}

test "the lists and the emails agree with a plain model" (steps: Steps) with scenarios {
  set_time_limit(5m)
  compare(steps)
}

test "they agree with the model as spells begin and end in every way" with scenarios {
  compare([
    :hold(:hal, :tap),
    :set_disabled(:hal, true, is_by_bea: true),
    :name(:hal, :tap),
    :set_role(:kim, :admin, is_by_bea: false),
    :hear(:bea, :gate),
    :appeal(:gate),
    :kim_accepts,
    :step_aside(:kim, :tap),
    :name(:ann, :gate),
    :set_role(:kim, :member, is_by_bea: false),
    :restart,
    :set_disabled(:hal, false, is_by_bea: false),
    :hear(:hal, :gate),
    :set_role(:hal, :member, is_by_bea: true),
  ])
}

test "they agree with the model as handlers are lost in every way" with scenarios {
  compare([
    :kim_accepts,
    :hold(:hal, :tap),
    :hold(:hal, :gate),
    :set_role(:hal, :admin, is_by_bea: true),
    :set_disabled(:hal, true, is_by_bea: true),
    :set_disabled(:hal, false, is_by_bea: false),
    :hold(:bea, :gate),
    :set_role(:hal, :member, is_by_bea: false),
    :name(:hal, :tap),
    :step_aside(:bea, :gate),
    :set_role(:hal, :handler, is_by_bea: true),
    :hold(:kim, :gate),
    :name(:kim, :gate),
  ])
}

fn compare(steps: [Step]) {
  play(() => {
    (cast, since) = (Cast(ida: :member, joe: :member), checkpoint())
    cast.ann.client.send(Server.people.invite("Kim", "kim@example.com", :handler))
    code = mailed_code("kim", since)
    (tap, gate) = (rejected_twice(cast, "The tap"), Case(cast.mia, one_point("The gate")))
    tap.answer([appeal(1)])
    gate.hear(cast.ann, [reject(1)])
    gate.answer([appeal(1)])
    var models: List<Model> = [
      Model { id: tap.id, stage: 3, ruled: [:ann, :bea] },
      Model { id: gate.id, stage: 2, ruled: [:ann] },
    ]

    for step in steps {
      before = cast.ann.client.send(Server.people.list())
      was_stuck = models.map(it => it.is_stuck(before))
      was_unheld = models.map(it => is_unheld(cast, it.id))
      sent = mail_from(() => take_step(cast, edit models, step, before, code))
        .filter(it => it.says(:stuck) or it.says(:needs_handler))
      after = cast.ann.client.send(Server.people.list())
      var due = List<Mail>()
      for i, model in models {
        if is_unheld(cast, model.id) and not was_unheld[i] {
          due += notices_to(model.eligible(after).map(it => it.name), model.id, :needs_handler)
        }

        if was_stuck[i] or not model.is_stuck(after) { continue }
        readers = admins_among(after).filter(it => it != actor_of(step) and not model.named.has(it))
        due += notices_to(readers.map(it => it.name), model.id, :stuck)
      }

      expect sent == due.sorted()

      // The tap is never appealed again, so it has always waited longer.
      for admin in admins_among(after) {
        listed = models.filter(it => it.is_stuck(after) and not it.named.has(admin))
        expect signed_in(admin.name).send(Server.stuck.list()).map(it => (it.id, it.stage))
          == listed.map(it => (it.id, it.stage))
      }
    }
  })
}

fn actor_of(step: Step) -> Mailbox? {
  match step {
    :hold(person, _) | :hear(person, _) | :step_aside(person, _) => person
    :set_role(_, _, is_by_bea) | :set_disabled(_, _, is_by_bea) => if is_by_bea {
      :bea
    } else {
      :ann
    }
    :appeal(_) | :name(_, _) | :kim_accepts | :restart => none
  }
}

fn take_step(cast: Cast, edit models: List<Model>, step: Step, accounts: [Account], code: Text) {
  actor = actor_of(step)
  if actor is some(person) and not serves(accounts, person) { return }
  client = if actor is some(person) { signed_in(person.name) } else { copy cast.mia.client }
  match step {
    :hold(person, which) | :hear(person, which) => {
      edit model = models[Int(which)]
      seen = Seen.of(cast.mia.client.send(Server.assigning.bench(model.id)).assignment)
      _ = client.post_call(Server.assigning.assign(seen, account_of(accounts, person).id))
      ruling =
        Server.deciding.issue_findings(model.id, Seen.of(model.stage), [reject(1)], Seen.of(0))
      if step is :hear(_, _) and client.post_call(ruling).status() == 200 {
        model.ruled.push(person)
      }
    }
    :appeal(which) => {
      edit model = models[Int(which)]
      appealing = Server.deciding.answer_findings(model.id, Seen.of(model.stage), [appeal(1)])
      if client.post_call(appealing).status() == 200 { model.stage += 1 }
    }
    :name(person, which) => {
      client.send(Server.subjects.add(models[Int(which)].id, [account_of(accounts, person).id]))
      models[Int(which)].named.push(person)
    }
    :step_aside(person, which) => {
      _ = client.post_call(Server.subjects.add_myself(models[Int(which)].id))
      models[Int(which)].named.push(person)
    }
    :set_role(person, role, _) =>
      _ = client.post_call(Server.people.set_role(account_of(accounts, person).id, role))
    :set_disabled(person, is_disabled, _) =>
      _ = client.post_call(Server.people.set_disabled(account_of(accounts, person).id, is_disabled))
    :kim_accepts => _ = anonymous().post_call(Server.reset.set_password(code, "a-password"))
    :restart => {
      kill()
      start([])
    }
  }
}
