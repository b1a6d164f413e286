import tasks
import test_tabs { css }
import server/scenarios { becomes_true, wait }
import ./main { play }
import ./support/accounts { Actor }
import ./support/cases { Case, about_bea, about_nobody, with_hal }
import ./support/inbox { mail_from, notices_to }
import ./support/samples { naming }

test "the eligible handlers are listed, and one takes the complaint and releases it"
    with scenarios, test_tabs {
  play(() => {
    (cast, shed) = about_bea()
    (hal, mia) = (shed.open_as(cast.hal), shed.open_as(cast.mia))
    expect hal.texts(css(".eligible .name")) == ["Hal", "Ann", "Ida", "Joe"]
    expect hal.texts(css(".barred li")) == ["Bea is named in it."]
    expect mia.is_visible("Needs a handler") and mia.count(css(".eligible button")) == 0

    hal.click("Take it")
    expect becomes_true(15s, () => mia.is_visible("With Hal"))
    hal.click("Release")
    hal.click("Assign to Ida")
    expect hal.is_visible("With Ida") and hal.count(css(".eligible button")) == 0
  })
}

test "nobody is told that it's taken, and the others are told that it's released"
    with scenarios, test_tabs {
  play(() => {
    (cast, tap) = about_nobody()
    due_at = tap.file().progress.due_at
    wait(24h)
    hal = tap.open_as(cast.hal)
    expect mail_from(() => hal.click("Take it")).is_empty()
    expect tap.file().progress.handler == "Hal"
    expect mail_from(() => hal.click("Release"))
      == notices_to(["ann", "ida", "joe"], tap.id, :needs_handler)
    expect due_at is not none and tap.file().progress.due_at == due_at
  })
}

test "neither its member nor its subject can choose a handler, or be chosen" with scenarios {
  play(() => {
    (cast, shed) = about_bea()
    expect cast.mia.client.send(shed.assigning(cast.hal)) fails e and e.kind is :forbidden
    expect cast.bea.client.send(shed.assigning(cast.hal)) fails e and e.kind is :not_found
    expect cast.hal.client.send(shed.assigning(cast.bea)) fails e
      and e.message.contains("names them")
    expect cast.hal.client.send(shed.assigning(cast.mia)) fails e
      and e.message.contains("isn't a handler")

    hals = Case(cast.hal, naming([]))
    expect cast.hal.client.send(hals.assigning(cast.ida)) fails e and e.kind is :forbidden
    expect cast.ida.client.send(hals.assigning(cast.hal)) fails e
      and e.message.contains("their own")
  })
}

test "of several people who take a complaint at once, exactly one gets it" with scenarios {
  play(() => {
    (cast, shed) = about_bea()
    takers = [cast.hal, Actor("Kim", :admin), Actor("Lee", :admin)]
    takes = takers.map(it => shed.assigning(it))
    simulate(only: [], () => {
      replies = tasks.map_index(takers.size, i => takers[i].client.post_call(takes[i]))
      expect replies.count(it => it.status() == 200) == 1
    })
  })
}

test "only an admin can take over a complaint, until it's overdue" with scenarios, test_tabs {
  play(() => {
    (cast, shed) = with_hal()
    cast.ann.client.send(shed.assigning(cast.joe))
    wait(335h)
    expect shed.take_as(cast.ida) fails e and e.message.contains("Another handler")
    wait(2h)
    ida = shed.open_as(cast.ida)
    expect ida.is_visible("The stage 1 findings were due by March 15, 2027.")
    ida.click("Take it")
    expect shed.open_as(cast.mia).is_visible("With Ida, overdue")
  })
}
