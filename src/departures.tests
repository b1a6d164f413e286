// A complaint loses its handler. If that leaves nobody eligible, stuck.tests has what follows.
import calls { Seen }
import tasks
import test_tabs { css }
import server/scenarios
import ./case_file
import ./deciding
import ./main { play }
import ./notes
import ./people
import ./subjects
import ./support/accounts { Actor }
import ./support/cases { Case, about_bea, about_nobody, with_hal }
import ./support/cast { Cast }
import ./support/inbox { alerts_to, is_notice, mail_from, notices_to }
import ./support/samples { appeal, one_point, reject }

type Departure = disabled | demoted

fn remove(admin: Actor, leaver: Actor, how: Departure) {
  match how {
    :disabled => admin.set_disabled(leaver, true)
    :demoted => admin.set_role(leaver, :member)
  }
}

test "a complaint is free again if its handler is demoted or disabled" with scenarios, test_tabs {
  play(() => {
    (cast, shed) = with_hal()
    remove(cast.bea, cast.hal, each(Departure.demoted, Departure.disabled))
    ida = shed.open_as(cast.ida)
    expect ida.is_visible("Needs a handler")
    expect ida.texts(css(".eligible .name")) == ["Ida", "Ann", "Joe"]
    shed.take_as(cast.ida)
  })
}

test "a handler who is demoted can't finish their findings" with scenarios {
  play(() => {
    (cast, shed) = with_hal()
    cast.bea.set_role(cast.hal, :member)
    ruling = Server.deciding.issue_findings(shed.id, Seen.of(1), [1, 2, 3].map(reject))
    expect cast.hal.client.send(ruling) fails e and e.kind is :not_found
  })
}

test "a handler who is restored gets back their complaint and their notes, if nobody took it"
    with scenarios {
  play(() => {
    (cast, tap) = about_nobody()
    (hal, reading_notes) = (cast.hal.client, Server.notes.mine(tap.id))
    tap.take_as(cast.hal)
    hal.send(Server.notes.add(tap.id, "Ring the warden"))
    cast.ann.set_role(cast.hal, :member)
    expect hal.send(Server.case_file.open(tap.id)) fails e and e.kind is :not_found
    expect hal.send(reading_notes) fails e and e.kind is :not_found

    cast.ann.set_role(cast.hal, :handler)
    expect tap.file().progress.handler == "Hal"
    expect hal.send(reading_notes).map(it => it.text) == ["Ring the warden"]
    expect cast.ann.client.send(reading_notes).is_empty()
  })
}

// ## Who is told

fn with_hal_after_joe() -> (Cast, Case) {
  (cast, shed) = about_bea()
  shed.hear(cast.joe, [1, 2, 3].map(reject))
  shed.answer([1, 2, 3].map(appeal))
  shed.take_as(cast.hal)
  (cast, shed)
}

test "when its handler leaves, everyone eligible is told, including the admin who acted"
    with scenarios {
  play(() => {
    (cast, shed) = with_hal_after_joe()
    if each(false, true) { shed.ask(cast.hal, [1]) }
    names_ann = each(false, true)
    if names_ann { shed.name_later(cast.ann) }
    how = each(Departure.disabled, Departure.demoted)
    readers: List<Str> = if names_ann { ["ida"] } else { ["ann", "ida"] }
    expect mail_from(() => remove(cast.ann, cast.hal, how)).filter(is_notice)
      == notices_to(readers, shed.id, :needs_handler)
  })
}

test "the email about the handler's account goes as well, and not to the admin who acted"
    with scenarios {
  play(() => {
    (cast, shed) = with_hal_after_joe()
    due = alerts_to(["bea", "hal", "ida", "joe"], "disabled an account", "Hal")
      + notices_to(["ann", "ida"], shed.id, :needs_handler)
    expect mail_from(() => cast.ann.set_disabled(cast.hal, true)) == due.sorted()
  })
}

test "one loss of a handler is mailed once, and a second loss again" with scenarios {
  play(() => {
    (cast, shed) = with_hal_after_joe()
    offers = notices_to(["ann", "ida"], shed.id, :needs_handler)
    expect mail_from(() => cast.ann.set_role(cast.hal, :member)).filter(is_notice) == offers
    expect not mail_from(() => cast.ann.set_disabled(cast.hal, true)).any(is_notice)
    expect not mail_from(() => cast.ann.set_role(cast.hal, :handler)).any(is_notice)
    expect not mail_from(() => cast.ann.set_disabled(cast.hal, false)).any(is_notice)

    // Nobody took it, so it's Hal's again.
    expect mail_from(() => cast.ann.set_disabled(cast.hal, true)).filter(is_notice) == offers
    expect mail_from(() => shed.name_later(cast.hal)).is_empty()
  })
}

test "nobody is asked to take a complaint that hasn't lost its handler" with scenarios {
  play(() => {
    (cast, shed) = with_hal()
    expect not mail_from(() => cast.ann.set_role(cast.hal, :admin)).any(is_notice)
    expect not mail_from(() => cast.ann.set_disabled(cast.ida, true)).any(is_notice)
    shed.reject_all(cast.hal)
    expect not mail_from(() => cast.ann.set_disabled(cast.hal, true)).any(is_notice)
  })
}

test "if a complaint's handler is named, demoted and disabled at once, that's one loss"
    with scenarios {
  set_time_limit(5m)
  play(() => {
    cast = Cast(ida: :member, joe: :member)
    tap = Case(cast.mia, one_point("The tap"))
    tap.take_as(cast.hal)
    requests = [
      (cast.mia, Server.subjects.add(tap.id, [cast.hal.id])),
      (cast.ann, Server.people.set_role(cast.hal.id, :member)),
      (cast.bea, Server.people.set_disabled(cast.hal.id, true)),
    ]

    sent = mail_from(() => {
      statuses = simulate(only: [], () => tasks.map_index(3, i => {
        requests[i].0.client.post_call(requests[i].1).status()
      }))

      expect statuses == [200, 200, 200]
    })

    expect sent.filter(is_notice) == notices_to(["ann", "bea"], tap.id, :needs_handler)
  })
}
