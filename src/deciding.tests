import tasks
import test_tabs { css }
import server/scenarios { becomes_true, wait }
import ./main { play }
import ./support/accounts { Actor }
import ./support/cases { about_bea, at_final_stage, with_hal }
import ./support/forms { reject_by_form }
import ./support/samples { accept, appeal, reject, uphold }

test "a handler rules on every point, once, and the member reads the findings"
    with scenarios, test_tabs {
  play(() => {
    (cast, shed) = about_bea()
    hal = shed.open_as(cast.hal)
    hal.click("Take it")
    reject_by_form(hal, 1)
    hal.click("Uphold point 2")
    hal.type("Your reason on point 2", "We lost them.")
    hal.click("Grant the remedy sought on point 2")
    hal.type("Your reason on point 3", "I forgot to choose.")
    hal.click("Issue findings")
    expect hal.is_visible("With Hal")

    wait(5s)
    hal.reload()
    reject_by_form(hal, 3)
    hal.set_network(each(:ok, :lost_reply(1)))
    hal.click("Issue findings")
    expect becomes_true(45s, () => hal.is_visible("Your findings have been issued."))
    expect hal.is_visible("With the member")
    expect shed.open_as(cast.mia).texts(css(".finding p")) == [
      "Rejected at stage 1 by Hal, Mar 1, 2027",
      "Not so on 1.",
      "Upheld at stage 1 by Hal, Mar 1, 2027",
      "We lost them.",
      "What will be done: Replace them.",
      "Rejected at stage 1 by Hal, Mar 1, 2027",
      "Not so on 3.",
    ]
  })
}

test "only the handler who has a complaint can rule, on all of it, and only once" with scenarios {
  play(() => {
    (cast, shed) = about_bea()
    ruling = Server.deciding.issue_findings(shed.id, Seen.of(1), [uphold(1), reject(2), reject(3)])
    expect cast.hal.client.send(ruling) fails e and e.kind is :forbidden
    shed.take_as(cast.hal)
    for other in [cast.mia, cast.ida] {
      expect other.client.send(ruling) fails e and e.kind is :forbidden
    }

    expect cast.bea.client.send(ruling) fails e and e.kind is :not_found

    partial = Server.deciding.issue_findings(shed.id, Seen.of(1), [uphold(1)])
    expect cast.hal.client.send(partial) fails e
      and e.message.contains("each point that's in dispute")
    cast.hal.client.send(ruling)
    expect cast.hal.client.send(ruling) fails e and e.kind is :forbidden
    expect shed.take_as(cast.ida) fails e and e.message.contains("isn't waiting for findings")
  })
}

// ## The member's answers

test "only the point that's appealed moves up, to someone new" with scenarios, test_tabs {
  play(() => {
    (cast, shed) = about_bea()
    shed.hear(cast.hal, [uphold(1), reject(2), reject(3)])
    wait(48h)
    mia = shed.open_as(cast.mia)
    for choice in ["Accept point 1", "Appeal point 2", "Accept point 3"] { mia.click(choice) }
    mia.type("Why is the finding wrong? Point 2", "I have receipts.")
    expect mia.is_visible("This settles points 1 and 3 for good. Stage 2 will hear point 2.")
    mia.click("Send answers")
    expect mia.texts(css(".standing")) == ["Accepted", "Awaiting a finding", "Accepted"]
    expect mia.is_visible("The stage 2 findings are due by March 17, 2027.")

    ida = shed.open_as(cast.ida)
    expect ida.texts(css("#point-2 .answer p")) == ["Appealed on Mar 3, 2027", "I have receipts."]
    expect ida.texts(css(".eligible .name")) == ["Ida", "Ann", "Joe"]
    expect ida.texts(css(".barred li")) == ["Bea is named in it.", "Hal has already ruled."]
    ida.click("Take it")
    expect ida.count(css("fieldset")) == 1
    reject_by_form(ida, 2)
    ida.click("Issue findings")

    expect becomes_true(15s, () => mia.is_visible("Accept point 2"))
    expect not mia.is_checked("Appeal point 2") and mia.is_visible("Someone new has the last word.")
    expect mia.texts(css("#point-2 .verdict")) == ["Rejected at stage 1", "Rejected at stage 2"]
    expect mia.texts(css("summary"))
      == ["Upheld at stage 1, and settled", "Rejected at stage 1, and settled"]
    mia.click("Accept point 2")
    mia.click("Send answers")
    expect mia.has_text(css(".next-step"), "This closed on March 3, 2027")
  })
}

test "an earlier handler can't hear an appeal, or choose who does" with scenarios {
  play(() => {
    (cast, shed) = at_final_stage()
    for earlier in [cast.hal, cast.ida] {
      expect cast.joe.client.send(shed.assigning(earlier)) fails e
        and e.message == "Nobody can rule on a point twice."
      expect earlier.client.send(shed.assigning(cast.joe)) fails e and e.kind is :forbidden
      expect earlier.client.send(Server.deciding.issue_findings(shed.id, Seen.of(3), [
        reject(3),
      ])) fails e and e.kind is :forbidden
    }
  })
}

test "the third stage can't touch an accepted point, and can't be appealed"
    with scenarios, test_tabs {
  play(() => {
    (cast, shed) = at_final_stage()
    expect shed.hear(cast.joe, [reject(1), reject(3)]) fails e and e.kind is :invalid
    shed.hear(cast.joe, [reject(3)])
    expect shed.answer([appeal(3)]) fails e and e.message.contains("no findings waiting")
    mia = shed.open_as(cast.mia)
    expect mia.texts(css(".standing")) == ["Accepted", "Accepted", "Finally decided"]
    expect mia.is_visible("Closed") and not mia.is_visible("Send answers")
  })
}

test "an appeal that nobody can hear waits until there's a new handler" with scenarios, test_tabs {
  play(() => {
    (cast, shed) = at_final_stage()
    kim = Actor("Kim", :member)
    for handler in [cast.joe, cast.ann] { cast.bea.set_role(handler, :member) }
    expect shed.open_as(cast.mia).has_text(css("aside"), "No handler is eligible.")
    cast.bea.set_role(kim, :handler)
    expect shed.open_as(kim).texts(css(".eligible .name")) == ["Kim"]
  })
}

test "only the member answers, and not with a form from an earlier stage" with scenarios {
  play(() => {
    (cast, shed) = about_bea()
    shed.hear(cast.hal, [1, 2, 3].map(uphold))
    accepting = Server.deciding.answer_findings(shed.id, Seen.of(1), [1, 2, 3].map(accept))
    for other in [cast.hal.client, cast.ann.client] {
      expect other.send(accepting) fails e and e.kind is :forbidden
    }

    shed.answer([1, 2, 3].map(appeal))
    shed.hear(cast.ida, [1, 2, 3].map(reject))
    expect cast.mia.client.send(accepting) fails e and e.message == moved_on
  })
}

test "findings that were written for stage 1 can't be issued on the appeal" with scenarios {
  play(() => {
    (cast, shed) = about_bea()
    shed.hear(cast.hal, [1, 2, 3].map(reject))
    shed.answer([1, 2, 3].map(appeal))
    shed.take_as(cast.ida)
    stale = Server.deciding.issue_findings(shed.id, Seen.of(1), [1, 2, 3].map(reject))
    expect cast.ida.client.send(stale) fails e and e.message == moved_on
  })
}

test "if the member answers on two devices at once, one set of answers counts" with scenarios {
  play(() => {
    (cast, shed) = about_bea()
    shed.hear(cast.hal, [1, 2, 3].map(reject))
    both = [[1, 2, 3].map(accept), [1, 2, 3].map(appeal)]
    replies = simulate(only: [], () => tasks.map_index(2, i => {
      cast.mia.client.post_call(Server.deciding.answer_findings(shed.id, Seen.of(1), both[i]))
    }))

    expect replies.count(it => it.status() == 200) == 1
    is_closed = shed.file().progress.phase is :closed
    expect is_closed == (replies[0].status() == 200)
  })
}

test "findings are saved whole and once, even if the server crashes or its disk fails"
    with scenarios {
  set_time_limit(5m)
  play(() => {
    (cast, shed) = with_hal()
    same_call = cast.hal.client.with_header("idempotency-key", "findings")
    ruling = Server.deciding.issue_findings(shed.id, Seen.of(1), [1, 2, 3].map(reject))
    simulate(() => {
      _ = same_call.post_call(ruling)
      wait(1s)  // so that faults reach the sending of the email too
    })

    same_call.send(ruling)
    expect shed.file().points.map(it => it.findings.size) == [1, 1, 1]
  })
}
