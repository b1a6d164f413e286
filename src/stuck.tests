// Complaints that nobody is eligible for. departures_model.tests checks them against a model too.
import tasks
import test_tabs { BrowserTab, css }
import server/scenarios { anonymous, checkpoint, kill, set_peer, start, wait }
import ./main { play }
import ./people
import ./reset
import ./roles { Role }
import ./subjects
import ./support/accounts { Actor, id_of, signed_in }
import ./support/cases { Case, Naming, rejected_twice }
import ./support/cast { Cast }
import ./support/inbox { alerts_to, mail_from, mailed_code, notices_to, says_stuck }
import ./support/samples { appeal, one_point, reject }

// Ida and Joe are only members, so only Hal can hear the complaint about the tap at stage 3.
fn only_hal_left() -> (Cast, Case) {
  cast = Cast(ida: :member, joe: :member)
  var id = ""
  sent = mail_from(() => {
    tap = rejected_twice(cast, "The tap")
    tap.answer([appeal(1)])
    id = tap.id
  })

  expect not sent.any(says_stuck)
  expect warnings(cast) == [[], []]
  (cast, Case { id, member: cast.mia })
}

// The lines of the warning on a People page.
fn warning_in(tab: BrowserTab) -> List<Text> {
  expect tab.is_visible("Invite someone")
  tab.texts(css("#stuck p, #stuck li"))
}

fn warning_for(admin: Actor) -> List<Text> {
  tab = admin.client.open_tab("/people")
  lines = warning_in(tab)
  tab.close()
  lines
}

// Ann's, and then Bea's.
fn warnings(cast: Cast) -> List<List<Text>> { [warning_for(cast.ann), warning_for(cast.bea)] }

const one_is_stuck: Text = "1 complaint has no eligible handler. Appoint another."
const two_are_stuck: Text = "2 complaints have no eligible handler. Appoint another."

fn about_the_tap(id: Str) -> List<Text> { [one_is_stuck, "{id} · The tap · Stage 3"] }

test "a closed complaint isn't stuck, though nobody is left to hear it" with scenarios, test_tabs {
  play(() => {
    (cast, tap) = only_hal_left()
    expect not mail_from(() => tap.hear(cast.hal, [reject(1)])).any(says_stuck)
    expect warnings(cast) == [[], []]
  })
}

test "a complaint is stuck when its last eligible handler is named or steps aside"
    with scenarios, test_tabs {
  play(() => {
    (cast, tap) = only_hal_left()
    if each(true, false) { tap.take_as(cast.hal) }
    sent = mail_from(() => {
      tap.name_later(cast.hal, each(Naming.by_member, Naming.by_themselves))
    })

    expect sent == notices_to(["ann", "bea"], tap.id, :stuck)
    expect warnings(cast) == [about_the_tap(tap.id), about_the_tap(tap.id)]

    bo = Actor("Bo", :member)
    expect mail_from(() => {
      tap.name_later(bo)
      kill()
      start([])
    }).is_empty()

    tab = cast.bea.client.open_tab("/people")
    tab.click(tap.id)
    expect tab.address() == "/complaints/{tap.id}" and tab.texts(css("h1")) == ["The tap"]
  })
}

test "each spell is mailed, and shown without a reload, as Hal is demoted, restored and disabled"
    with scenarios, test_tabs {
  set_time_limit(2m)
  play(() => {
    (cast, tap) = only_hal_left()
    ann = cast.ann.client.open_tab("/people")
    ann.click("Change hal@example.com")
    sent = mail_from(() => ann.click("Make member"))
    told = alerts_to(["bea", "hal"], "changed a role from handler to member", "Hal")
    expect sent == (told + notices_to(["bea"], tap.id, :stuck)).sorted()
    expect warning_in(ann) == about_the_tap(tap.id)
    expect ann.has_text(css("p.alert"), "and you have 2.")

    ann.click("Change hal@example.com")
    expect not mail_from(() => ann.click("Make handler")).any(says_stuck)
    expect ann.count(css(".alert")) == 0

    expect mail_from(() => cast.bea.set_disabled(cast.hal, true)).filter(says_stuck)
      == notices_to(["ann"], tap.id, :stuck)
    expect warning_in(ann) == about_the_tap(tap.id)
  })
}

test "a complaint is stuck until an invited handler has set a password" with scenarios, test_tabs {
  play(() => {
    (cast, tap) = only_hal_left()
    tap.name_later(cast.hal)
    since = checkpoint()
    cast.ann.client.send(Server.people.invite("Kim", "kim@example.com", :handler))
    ann = cast.ann.client.open_tab("/people")
    expect warning_in(ann) == about_the_tap(tap.id)

    anonymous().send(Server.reset.set_password(mailed_code("kim", since), "a-password"))
    wait(1m)
    expect warning_in(ann).is_empty()
    tap.take_as(Actor { client: signed_in("kim"), id: id_of(cast.ann.client, "kim") })
  })
}

test "a complaint that awaits its member isn't stuck until it's appealed"
    with scenarios, test_tabs {
  play(() => {
    (cast, tap) = only_hal_left()
    gate = rejected_twice(cast, "The gate")
    expect mail_from(() => cast.ann.set_role(cast.hal, :member)).filter(says_stuck)
      == notices_to(["bea"], tap.id, :stuck)
    expect warnings(cast) == [about_the_tap(tap.id), about_the_tap(tap.id)]

    expect mail_from(() => gate.answer([appeal(1)])) == notices_to(["ann", "bea"], gate.id, :stuck)
    both: List<Text> = [
      two_are_stuck,
      "{tap.id} · The tap · Stage 3",
      "{gate.id} · The gate · Stage 3",
    ]
    expect warnings(cast) == [both, both]
  })
}

test "a complaint is stuck while a round is open, and still takes the reply"
    with scenarios, test_tabs {
  play(() => {
    (cast, tap) = only_hal_left()
    tap.take_as(cast.hal)
    tap.ask(cast.hal, [1])
    expect mail_from(() => cast.ann.set_disabled(cast.hal, true)).filter(says_stuck)
      == notices_to(["bea"], tap.id, :stuck)
    expect warning_for(cast.bea) == about_the_tap(tap.id)

    expect mail_from(() => tap.reply([1])).is_empty()
    expect warning_for(cast.bea) == about_the_tap(tap.id)
  })
}

test "the longest wait at its stage comes first, whichever was filed or became stuck first"
    with scenarios, test_tabs {
  play(() => {
    cast = Cast(ida: :member, joe: :member)
    (tap, gate) = (rejected_twice(cast, "The tap"), rejected_twice(cast, "The gate"))
    for filed in [gate, tap] {
      wait(1h)
      filed.answer([appeal(1)])
    }

    for filed in [tap, gate] { filed.name_later(cast.hal) }
    expect warning_for(cast.ann)
      == [two_are_stuck, "{gate.id} · The gate · Stage 3", "{tap.id} · The tap · Stage 3"]
  })
}

test "an admin is told of their own stuck complaint, but never of one that names them"
    with scenarios, test_tabs {
  play(() => {
    cast = Cast(ida: :member, joe: :member)
    everyone: List<Text> = [cast.ann.id, cast.bea.id, cast.hal.id]
    expect mail_from(() => _ = Case(cast.mia, one_point("Everyone", everyone))).is_empty()

    tap = Case(cast.bea, one_point("The tap", [cast.ann.id]))
    sent = mail_from(() => {
      if each(true, false) {
        tap.name_later(cast.hal, :by_themselves)
      } else {
        cast.ann.set_disabled(cast.hal, true)
      }
    }).filter(says_stuck)

    expect sent == notices_to(["bea"], tap.id, :stuck)
    expect warnings(cast) == [[], [one_is_stuck, "{tap.id} · The tap · Stage 1"]]
  })
}

test "nothing that happens during a spell sends the email again" with scenarios, test_tabs {
  play(() => {
    (cast, tap) = only_hal_left()
    tap.take_as(cast.hal)
    (cy, bo) = (Actor("Cy", :admin), Actor("Bo", :member))
    cast.ann.set_disabled(cy, true)
    cast.ann.set_role(cast.hal, :member)
    sent = mail_from(() => {
      // Each of these could hear it, but wasn't serving.
      cast.ann.set_disabled(cast.hal, true)
      cast.ann.set_role(cy, :member)
      cast.ann.set_disabled(bo, true)

      // It's still saved as Hal's, so this takes it from him.
      tap.name_later(cast.hal)

      // Bea was serving, but couldn't hear it.
      cast.ann.set_role(cast.bea, :member)
      cast.ann.set_role(cast.bea, :admin)
      cast.bea.set_disabled(cast.ann, true)
    })

    expect not sent.any(says_stuck)
    expect warning_for(cast.bea) == about_the_tap(tap.id)
  })
}

test "one departure is mailed for each complaint that it leaves stuck, and only to serving admins"
    with scenarios, test_tabs {
  play(() => {
    (cast, tap) = only_hal_left()
    gate = rejected_twice(cast, "The gate")
    gate.answer([appeal(1)])
    _ = Case(cast.mia, one_point("The path"))
    (cy, dee) = (Actor("Cy", :admin), Actor("Dee", :handler))
    cast.ann.set_disabled(cy, true)
    cast.ann.client.send(Server.people.invite("Eve", "eve@example.com", :admin))
    cast.ann.set_role(cast.bea, :handler)
    cast.ann.set_role(cast.mia, :admin)
    expect not mail_from(() => cast.ann.set_role(dee, :member)).any(says_stuck)
    expect mail_from(() => cast.ann.set_disabled(cast.hal, true)).filter(says_stuck)
      == (notices_to(["mia"], tap.id, :stuck) + notices_to(["mia"], gate.id, :stuck)).sorted()
  })
}

// ## Races, outages and crashes

test "if a complaint loses its last two handlers at once, in several ways, that's one spell"
    with scenarios, test_tabs {
  set_time_limit(5m)
  play(() => {
    (cast, tap) = only_hal_left()
    (kim, cy) = (Actor("Kim", :handler), Actor("Cy", :admin))
    tap.name_later(cy)
    requests = [
      (cast.mia, Server.subjects.add(tap.id, [cast.hal.id])),
      (cy, Server.people.set_role(cast.hal.id, :member)),
      (cy, Server.people.set_disabled(kim.id, true)),
    ]

    sent = mail_from(() => {
      statuses = simulate(only: [], () => tasks.map_index(3, i => {
        requests[i].0.client.post_call(requests[i].1).status()
      }))

      expect statuses == [200, 200, 200]
    }).filter(says_stuck)

    expect sent == notices_to(["ann", "bea"], tap.id, :stuck)
  })
}

test "each spell's email outlasts an outage and a restart, unless its reader is named meanwhile"
    with scenarios, test_tabs {
  play(() => {
    (cast, tap) = only_hal_left()
    set_peer("smtp", :down)
    for role in [Role.member, Role.handler] { cast.ann.set_role(cast.hal, role) }
    for role in [Role.member, Role.handler] { cast.bea.set_role(cast.hal, role) }
    cast.ann.set_role(cast.hal, :member)
    tap.name_later(cast.ann)
    expect mail_from(() => {
      kill()
      start([])
      set_peer("smtp", :ok)
      wait(30m)
    }).filter(says_stuck) == notices_to(["bea", "bea"], tap.id, :stuck)
  })
}

test "a spell is mailed exactly if it's saved, even if the server crashes or its disk fails"
    with scenarios {
  set_time_limit(5m)
  play(() => {
    cast = Cast(ida: :member, joe: :member)
    tap = Case(cast.bea, one_point("The tap", [cast.ann.id]))
    sent = mail_from(() => {
      simulate(() => {
        _ = cast.hal.client.post_call(Server.subjects.add_myself(tap.id))
        wait(1s)  // so that faults reach the sending of the email too
      })

      wait(30m)
    }).filter(says_stuck)

    // A mail goes again if the server dies just as the relay takes it.
    is_saved = not cast.bea.client.send(Server.stuck.list()).is_empty()
    expect Set.of(sent).into_list()
      == if is_saved { notices_to(["bea"], tap.id, :stuck) } else { [] }
  })
}
