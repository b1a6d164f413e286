import test_tabs { BrowserTab, css }
import server/scenarios { becomes_true, wait }
import ./cast { Cast }
import ./complaint { reject, uphold }
import ./main { play }
import ./people

fn reject_by_form(tab: BrowserTab, number: Int) {
  tab.click("Reject point {number}")
  tab.type("Your reason on point {number}", "Not so on {number}.")
}

test "a handler rules on every point, once, and the member reads the findings"
    with scenarios, test_tabs {
  play(() => {
    cast = Cast()
    hal = cast.open_as(cast.hal)
    hal.click("Take it")
    reject_by_form(hal, 1)
    hal.click("Uphold point 2")
    hal.type("Your reason on point 2", "We lost them.")
    hal.click("Grant the remedy sought on point 2")
    hal.type("Your reason on point 3", "I forgot to choose.")
    hal.click("Issue findings")
    expect hal.is_visible("With hal")

    wait(5s)
    hal.reload()
    reject_by_form(hal, 3)
    hal.set_network(each(:ok, :lost_reply(1)))
    hal.click("Issue findings")
    expect becomes_true(45s, () => hal.is_visible("Your findings have been issued."))
    expect hal.is_visible("With the member")
    expect cast.open_as(cast.ann).texts(css(".finding p")) == [
      "Rejected at stage 1 by hal, Mar 1, 2027",
      "Not so on 1.",
      "Upheld at stage 1 by hal, Mar 1, 2027",
      "We lost them.",
      "What will be done: Replace them.",
      "Rejected at stage 1 by hal, Mar 1, 2027",
      "Not so on 3.",
    ]
  })
}

test "only the handler who has a complaint can rule, on all of it, and only once" with scenarios {
  play(() => {
    cast = Cast()
    ruling = Server.deciding.issue_findings(cast.id, Seen.of(1), [uphold(1), reject(2), reject(3)])
    expect cast.hal.client.send(ruling) fails e and e.kind is :forbidden
    cast.hal.client.send(cast.assigning(cast.hal))
    for other in [cast.ann, cast.ida] {
      expect other.client.send(ruling) fails e and e.kind is :forbidden
    }

    expect cast.sam.client.send(ruling) fails e and e.kind is :not_found

    partial = Server.deciding.issue_findings(cast.id, Seen.of(1), [uphold(1)])
    expect cast.hal.client.send(partial) fails e
      and e.message.contains("each point that's in dispute")
    cast.hal.client.send(ruling)
    expect cast.hal.client.send(ruling) fails e and e.kind is :forbidden
    expect cast.ida.client.send(cast.assigning(cast.ida)) fails e
      and e.message.contains("isn't waiting for findings")
  })
}

test "a handler who is demoted can't finish their findings" with scenarios {
  play(() => {
    cast = Cast()
    cast.hal.client.send(cast.assigning(cast.hal))
    cast.sam.client.send(Server.people.set_role(cast.hal.id, :member))
    ruling = Server.deciding.issue_findings(cast.id, Seen.of(1), [1, 2, 3].map(reject))
    expect cast.hal.client.send(ruling) fails e and e.kind is :not_found
  })
}
