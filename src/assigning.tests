import tasks
import test_tabs { css }
import server/scenarios { becomes_true, wait }
import ./filing
import ./main { play }
import ./people
import ./support/accounts { signed_in }
import ./support/cast { Actor, Cast }
import ./support/samples { naming }

test "the eligible handlers are listed, and one takes the complaint and releases it"
    with scenarios, test_tabs {
  play(() => {
    cast = Cast()
    (hal, ann) = (cast.open_as(cast.hal), cast.open_as(cast.ann))
    expect hal.texts(css(".eligible .name")) == ["hal", "Admin", "ida", "joe"]
    expect hal.texts(css(".barred li")) == ["sam is named in it."]
    expect ann.is_visible("Needs a handler") and ann.count(css(".eligible button")) == 0

    hal.click("Take it")
    expect becomes_true(15s, () => ann.is_visible("With hal"))
    hal.click("Release")
    hal.click("Assign to ida")
    expect hal.is_visible("With ida") and hal.count(css(".eligible button")) == 0
  })
}

test "neither its member nor its subject can choose a handler, or be chosen" with scenarios {
  play(() => {
    cast = Cast()
    expect cast.ann.client.send(cast.assigning(cast.hal)) fails e and e.kind is :forbidden
    expect cast.sam.client.send(cast.assigning(cast.hal)) fails e and e.kind is :not_found
    expect cast.hal.client.send(cast.assigning(cast.sam)) fails e
      and e.message.contains("names them")
    expect cast.hal.client.send(cast.assigning(cast.ann)) fails e
      and e.message.contains("isn't a handler")

    hals = Cast { ..cast, id: cast.hal.client.send(Server.filing.file(naming([]))) }
    expect cast.hal.client.send(hals.assigning(cast.ida)) fails e and e.kind is :forbidden
    expect cast.ida.client.send(hals.assigning(cast.hal)) fails e
      and e.message.contains("their own")
  })
}

test "of several people who take a complaint at once, exactly one gets it" with scenarios {
  play(() => {
    cast = Cast()
    takers = [cast.hal, Actor("kim", :admin), Actor("lee", :admin)]
    takes = takers.map(it => cast.assigning(it))
    simulate(only: [], () => {
      replies = tasks.map_index(takers.size, i => takers[i].client.post_call(takes[i]))
      expect replies.count(it => it.status() == 200) == 1
    })
  })
}

test "only an admin can take over a complaint, until it's overdue" with scenarios, test_tabs {
  play(() => {
    cast = Cast()
    cast.hal.client.send(cast.assigning(cast.hal))
    signed_in("admin").send(cast.assigning(cast.joe))
    wait(335h)
    expect cast.ida.client.send(cast.assigning(cast.ida)) fails e
      and e.message.contains("Another handler")
    wait(2h)
    ida = cast.open_as(cast.ida)
    expect ida.is_visible("The stage 1 findings were due by March 15, 2027.")
    ida.click("Take it")
    expect cast.open_as(cast.ann).is_visible("With ida, overdue")
  })
}

test "a complaint is free again if its handler is demoted or disabled" with scenarios, test_tabs {
  play(() => {
    cast = Cast()
    cast.hal.client.send(cast.assigning(cast.hal))
    cast.sam.client.send(
      each(
        Server.people.set_role(cast.hal.id, :member),
        Server.people.set_disabled(cast.hal.id, true),
      )
    )
    ida = cast.open_as(cast.ida)
    expect ida.is_visible("Needs a handler")
    expect ida.texts(css(".eligible .name")) == ["ida", "Admin", "joe"]
    cast.ida.client.send(cast.assigning(cast.ida))
  })
}
