import calls { Seen }
import test_tabs { css }
import server/scenarios { becomes_true }
import ./case_file
import ./cast { Actor, Cast }
import ./complaint { reject }
import ./deciding
import ./main { play }

test "a handler who is named later loses the complaint, even with it open"
    with scenarios, test_tabs {
  play(() => {
    cast = Cast()
    cast.hal.client.send(cast.assigning(cast.hal))
    (hal, ann) = (cast.open_as(cast.hal), cast.open_as(cast.ann))
    ann.click("Name someone")
    ann.type("Who is it about?", "hal")
    ann.click(css("[role=option]"))
    ann.click("Name them")
    expect ann.is_visible("sam and hal, who can't open it.") and ann.is_visible("Needs a handler")
    expect becomes_true(15s, () => not hal.has_text(css("body"), "It was pulled down."))
    ruling = Server.deciding.issue_findings(cast.id, Seen.of(1), [1, 2, 3].map(reject))
    expect cast.hal.client.send(ruling) fails e and e.kind is :not_found
  })
}

test "a handler steps aside from a complaint that's about them" with scenarios, test_tabs {
  play(() => {
    cast = Cast()
    cast.ida.client.send(cast.assigning(cast.ida))
    hal = cast.open_as(cast.hal)
    hal.click("This is about me")
    hal.click("Step aside")
    expect hal.address() == "/" and hal.is_visible("Hello, hal")
    expect cast.hal.client.send(Server.case_file.open(cast.id)) fails e and e.kind is :not_found
    expect cast.open_as(cast.ann).is_visible("With ida")
  })
}

test "only its member names other people, and nobody is named twice" with scenarios {
  play(() => {
    cast = Cast()
    naming = Server.subjects.add(cast.id, [cast.ida.id, cast.sam.id, cast.ida.id])
    expect cast.hal.client.send(naming) fails e and e.kind is :forbidden
    expect cast.sam.client.send(naming) fails e and e.kind is :not_found
    leaving = Server.subjects.add_myself(cast.id)
    expect cast.ann.client.send(leaving) fails e and e.kind is :forbidden
    expect Actor("bo", :member).client.send(leaving) fails e and e.kind is :not_found
    cast.ann.client.send(naming)
    expect cast.ann.client.send(Server.case_file.open(cast.id)).subjects == ["sam", "ida"]
  })
}
