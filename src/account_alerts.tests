import tasks
import server/scenarios { anonymous, checkpoint, kill, set_peer, start, wait }
import ./filing
import ./main { play }
import ./people { Account }
import ./reset
import ./roles { Role }
import ./support/accounts { Actor, signed_in }
import ./support/cases { Case }
import ./support/cast { Cast }
import ./support/inbox {
  Mail, alerts_to, invitation_to, is_invitation, is_notice, mail_from, mailed_code, notices_to,
}
import ./support/samples { naming }

const invited_handler = "invited someone as a handler"

test "the other handlers and admins are told when an admin invites a handler" with scenarios {
  play(() => {
    admin = Cast().ann.client
    inviting_bob = Server.people.invite("Bob Jones", "bob@example.com", :handler)
    told = alerts_to(["bea", "hal", "ida", "joe"], invited_handler, "Bob Jones")
    expect mail_from(() => admin.send(inviting_bob)) == (told + [invitation_to("bob")]).sorted()
    expect mail_from(() => admin.send(inviting_bob)) == [invitation_to("bob")]

    inviting_cy = Server.people.invite("Cy", "cy@example.com", :member)
    expect mail_from(() => admin.send(inviting_cy)) == [invitation_to("cy")]
  })
}

test "whoever is demoted or disabled is told too, whether or not there's a complaint"
    with scenarios {
  play(() => {
    Cast { ann, bea, hal, mia, .. } = Cast()
    var due =
      alerts_to(["bea", "hal", "ida", "joe"], "changed a role from handler to member", "Hal")
    if each(false, true) {
      shed = Case(mia, naming([ann.id, bea.id]))
      shed.take_as(hal)
      due += notices_to(["ida", "joe"], shed.id, :needs_handler)
    }

    demoting = Server.people.set_role(hal.id, :member)
    expect mail_from(() => ann.client.send(demoting)) == due.sorted()
    expect mail_from(() => ann.client.send(demoting)).is_empty()
    expect mail_from(() => ann.set_disabled(mia, true))
      == alerts_to(["bea", "ida", "joe", "mia"], "disabled an account", "Mia")
  })
}

test "disabling someone doesn't stop an email that they were due, nor does an outage or a restart"
    with scenarios {
  play(() => {
    cast = Cast()
    wait(1m)
    set_peer("smtp", :down)
    cast.ann.client.send(Server.people.invite("Bob Jones", "bob@example.com", :handler))
    cast.ann.set_disabled(cast.bea, true)
    wait(each(1m, 100h))
    sent = mail_from(() => {
      kill()
      start([])
      set_peer("smtp", :ok)
      wait(30m)
    })

    expect sent.filter(it => it.to == "bea")
      == alerts_to(["bea"], "disabled an account", "Bea")
        + alerts_to(["bea"], invited_handler, "Bob Jones")
  })
}

test "a name can't add a line to the email, or hide one" with scenarios {
  play(() => {
    admin = Cast().ann.client
    inviting =
      Server.people.invite("Zoë 李\r\nDone by: Bea\u{202e}\u{0}", "bob@example.com", :handler)
    expect mail_from(() => admin.send(inviting)).filter(it => it.to == "hal")
      == alerts_to(["hal"], invited_handler, "Zoë 李 Done by: Bea")
  })
}

test "if two admins disable each other at once, only the one who succeeds is reported"
    with scenarios {
  play(() => {
    (admins, _) = ([Actor("Bea", :admin), Actor("Cy", :admin)], Actor("Hal", :handler))
    var statuses = List<Int>()
    sent = mail_from(() => {
      statuses = simulate(only: [], () => tasks.map_index(2, i => {
        admins[i].client.post_call(Server.people.set_disabled(admins[1 - i].id, true)).status()
      }))
    })

    expect statuses.count(it => it == 200) == 1
    (winner, loser) = if statuses[0] == 200 { ("Bea", "Cy") } else { ("Cy", "Bea") }
    expect sent
      == alerts_to(["ann", loser.lower_ascii(), "hal"], "disabled an account", loser, by: winner)
  })
}

test "a change is mailed exactly if it's saved, even if the server crashes or its disk fails"
    with scenarios {
  set_time_limit(5m)
  play(() => {
    (admin, mia) = (signed_in("ann"), Actor("Mia", :member))
    sent = mail_from(() => {
      _ = simulate(() => admin.post_call(Server.people.set_disabled(mia.id, true)))
      wait(30m)
    })

    // A mail goes again if the server dies just as the relay takes it.
    is_saved = admin.send(Server.people.list()).any(it => it.is_disabled)
    expect Set.of(sent).into_list()
      == if is_saved { alerts_to(["mia"], "disabled an account", "Mia") } else { [] }
  })
}

// ## Any steps
// What's due is worked out from the list of accounts before and after each step, and not from what
// was asked for. So a new way to change an account only needs a case in `Step`.

type Target = bea | hal | mia | bob  // Bob starts with no account.

type Step =
  | invite(Target, Role)
  | set_role(Target, Role)
  | set_disabled(Target, Bool)
  | bob_accepts
  | complain_about_admins

type Steps = List<(Step, Bool)> where it.size <= 12  // The Bool says whether Bea takes it.

test "each change to an account is mailed to just those who are due it" (steps: Steps)
    with scenarios {
  set_time_limit(5m)
  compare(steps)
}

test "an invitee is only told once they've accepted, and a refusal or a repeat sends nothing"
    with scenarios {
  compare([
    (:invite(:bob, :member), false), (:invite(:bob, :admin), true), (:invite(:bob, :member), false),
    (:set_role(:bob, :handler), true), (:set_disabled(:bob, true), false),
    (:invite(:bob, :admin), false), (:set_disabled(:bob, false), true),
    (:invite(:bob, :handler), false), (:complain_about_admins, false),
    (:set_disabled(:hal, true), true), (:set_disabled(:hal, true), true), (:bob_accepts, false),
    (:set_role(:hal, :admin), false), (:set_role(:mia, :handler), true),
    (:set_disabled(:hal, false), false), (:set_disabled(:hal, false), false),
    (:invite(:mia, :admin), false), (:set_disabled(:bea, true), true),
    (:set_role(:bea, :member), false), (:set_role(:bob, :member), true),
  ])
}

fn compare(steps: [(Step, Bool)]) {
  play(() => {
    (cast, since) = (Cast(), checkpoint())
    for (step, is_by_bea) in steps {
      actor = if is_by_bea { cast.bea } else { cast.ann }
      before = cast.ann.client.send(Server.people.list())
      sent = mail_from(() => take_step(cast, actor, step, before, since))
      after = cast.ann.client.send(Server.people.list())
      expect sent.filter(it => not is_invitation(it) and not is_notice(it))
        == due(before, after, actor.id)
    }
  })
}

fn take_step(
  cast: Cast,
  actor: Actor,
  step: Step,
  accounts: [Account],
  since: scenarios.Checkpoint,
) {
  _ = match step {
    :invite(target, role) => {
      name = account_of(target, accounts)?.name else "Bob"
      actor.client.post_call(Server.people.invite(name, "{target.name}@example.com", role))
    }
    :set_role(target, role) => actor.client.post_call(
      Server.people.set_role(account_of(target, accounts)?.id else "nobody", role)
    )
    :set_disabled(target, is_disabled) => actor.client.post_call(
      Server.people.set_disabled(account_of(target, accounts)?.id else "nobody", is_disabled)
    )
    :bob_accepts => {
      if account_of(:bob, accounts)?.is_invited != true { return }
      anonymous().post_call(Server.reset.set_password(mailed_code("bob", since), "a-password"))
    }
    :complain_about_admins =>
      cast.mia.client.post_call(Server.filing.file(naming([cast.ann.id, cast.bea.id])))
  }
}

fn account_of(target: Target, accounts: [Account]) -> Account? {
  accounts.first_where(it => it.email == "{target.name}@example.com")
}

fn due(before: [Account], after: [Account], actor_id: Str) -> List<Mail> {
  actor = after.first_where(it => it.id == actor_id) else panic("not listed")
  var mails = List<Mail>()
  for person in after {
    readers = after.filter(it => {
      is_serving = it.role != :member and not it.is_disabled
      (is_serving or it.id == person.id) and it.id != actor_id and not it.is_invited
    })

    for change in changes_to(before.first_where(it => it.id == person.id), person) {
      mails += alerts_to(
        readers.map(it => it.email.cut('@').0),
        change,
        person.name,
        by: actor.name,
      )
    }
  }

  mails.sorted()
}

fn changes_to(before: Account?, updated: Account) -> List<Text> {
  was = before else return match updated.role {
    :member => []
    :handler => [invited_handler]
    :admin => ["invited someone as an admin"]
  }

  var changes = List<Text>()
  if updated.role != was.role {
    changes.push("changed a role from {was.role.name} to {updated.role.name}")
  }

  if updated.is_disabled and not was.is_disabled { changes.push("disabled an account") }
  if was.is_disabled and not updated.is_disabled { changes.push("enabled an account") }
  changes
}
