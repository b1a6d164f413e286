import test_tabs { css }
import server/scenarios
import ./main { play }
import ./support/cases { about_bea }

test "each handler sees only their own notes, newest first" with scenarios, test_tabs {
  play(() => {
    (cast, shed) = about_bea()
    cast.ida.client.send(Server.notes.add(shed.id, "Ida's hunch"))
    hal = shed.open_as(cast.hal)
    for text in ["Ring the warden", "He admits it"] {
      hal.type("Working note", text)
      hal.click("Add note")
    }

    expect hal.texts(css(".note p")) == ["He admits it", "Ring the warden"]
    expect shed.open_as(cast.ida).texts(css(".note p")) == ["Ida's hunch"]
    expect cast.ann.client.send(Server.notes.mine(shed.id)).is_empty()
  })
}

test "its member and its subject can't read or keep notes on a complaint"
    with scenarios, test_tabs {
  play(() => {
    (cast, shed) = about_bea()
    expect not shed.open_as(cast.mia).is_visible("Add note")
    expect cast.mia.client.send(Server.notes.mine(shed.id)) fails e and e.kind is :forbidden
    expect cast.mia.client.send(Server.notes.add(shed.id, "Hm")) fails e and e.kind is :forbidden
    expect cast.bea.client.send(Server.notes.mine(shed.id)) fails e and e.kind is :not_found
    expect cast.bea.client.send(Server.notes.add(shed.id, "Hm")) fails e and e.kind is :not_found
  })
}

test "a handler can keep 200 notes on a complaint, and no more" with scenarios {
  play(() => {
    (cast, shed) = about_bea()
    adding = Server.notes.add(shed.id, "Hm")
    for _ in 0..200 { cast.hal.client.send(adding) }
    expect cast.hal.client.send(adding) fails e and e.message.contains("up to 200 notes")
    cast.ida.client.send(adding)
  })
}
