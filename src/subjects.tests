import calls { Seen }
import tasks
import test_tabs { BrowserTab, css }
import server/scenarios { becomes_true, wait }
import ./assigning
import ./case_file
import ./deciding
import ./evidence
import ./letter
import ./lists
import ./main { play }
import ./notes
import ./support/accounts { Actor }
import ./support/cases { Naming, about_bea, about_nobody, with_hal }
import ./support/inbox { mail_from }
import ./support/samples { accept, attaching, reject }

fn pick(tab: BrowserTab, name: Str) {
  tab.type("Who is it about?", name)
  tab.click(css("[role=option]"))
}

test "a handler who is named later loses the complaint, even with it open"
    with scenarios, test_tabs {
  play(() => {
    (cast, shed) = with_hal()
    (hal, mia) = (shed.open_as(cast.hal), shed.open_as(cast.mia))
    mia.click("Name someone")
    pick(mia, "hal")
    mia.click("Name them")
    mia.click("Yes, name them")
    expect mia.is_visible("Bea and Hal, who can't open it.") and mia.is_visible("Needs a handler")
    expect becomes_true(15s, () => not hal.has_text(css("body"), "It was pulled down."))
    ruling = Server.deciding.issue_findings(shed.id, Seen.of(1), [1, 2, 3].map(reject))
    expect cast.hal.client.send(ruling) fails e and e.kind is :not_found
  })
}

test "naming asks first about just those who are picked, and going back keeps them"
    with scenarios, test_tabs {
  play(() => {
    (cast, shed) = about_bea()
    mia = shed.open_as(cast.mia)
    mia.click("Name someone")
    pick(mia, "hal")
    mia.type("Who is it about?", "ida")
    mia.click("Name them")
    expect shed.file().subjects == ["Bea"]
    expect mia.is_visible("Name Hal?")
    expect mia.has_text(
      css("dialog"),
      "A name that you only typed, and didn't pick, isn't included.",
    )
    expect mia.has_text(css("dialog"), "This can't be undone.")

    if each(true, false) { mia.click("Go back") } else { mia.press("escape") }
    expect shed.file().subjects == ["Bea"]
    pick(mia, "ida")
    mia.click("Name them")
    expect mia.is_visible("Name Hal and Ida?")
    mia.click("Yes, name them")
    expect mia.is_visible("Bea, Hal, and Ida, who can't open it.") and mia.count(css("dialog")) == 0
    for named in [cast.hal, cast.ida] {
      expect named.client.send(Server.case_file.open(shed.id)) fails e and e.kind is :not_found
    }
  })
}

test "Enter alone names nobody, though it may pick a longer name than was typed"
    with scenarios, test_tabs {
  play(() => {
    (cast, shed) = about_bea()
    _ = (
      Actor("Sam Lee", :member, mailbox: "lee"),
      Actor("Sam Leeson", :handler, mailbox: "leeson"),
    )
    mia = shed.open_as(cast.mia)
    mia.click("Name someone")
    mia.type("Who is it about?", "Sam Lee")
    for _ in 0..2 { mia.press("enter") }
    expect shed.file().subjects == ["Bea"]
    expect mia.is_visible("Name Sam Leeson?")
    mia.press("enter")
    expect shed.file().subjects == ["Bea"]
  })
}

test "with a name typed and none picked, the member is told to choose" with scenarios, test_tabs {
  play(() => {
    (cast, shed) = about_bea()
    mia = shed.open_as(cast.mia)
    mia.click("Name someone")
    mia.type("Who is it about?", "ida")
    mia.click("Name them")
    expect mia.is_visible("Choose someone to name.") and shed.file().subjects == ["Bea"]
  })
}

test "a handler steps aside from a complaint that's about them" with scenarios, test_tabs {
  play(() => {
    (cast, shed) = about_bea()
    shed.take_as(cast.ida)
    hal = shed.open_as(cast.hal)
    hal.click("This is about me")
    hal.click("Step aside")
    expect hal.address() == "/" and hal.is_visible("Hello, Hal")
    expect cast.hal.client.send(Server.case_file.open(shed.id)) fails e and e.kind is :not_found
    expect shed.open_as(cast.mia).is_visible("With Ida")
  })
}

test "whoever is named later loses all of the complaint, even their own notes on it"
    with scenarios {
  play(() => {
    (cast, shed) = about_bea()
    cast.mia.client.send(attaching(shed.id, "%PDF-1.4"))
    cast.hal.client.send(Server.notes.add(shed.id, "Hm"))
    shed.hear(cast.hal, [1, 2, 3].map(reject))
    expect statuses_of_reads(cast.hal, shed.id) == List.filled(6, 200)
    expect cast.hal.client.send(Server.lists.desk()).size == 1

    shed.name_later(cast.hal, each(Naming.by_member, Naming.by_themselves))
    expect statuses_of_reads(cast.hal, shed.id) == List.filled(6, 404)
    expect cast.hal.client.send(Server.lists.desk()).is_empty()
    expect cast.mia.client.send(Server.letter.assemble(shed.id)).outcomes[0].handler == "Hal"
  })
}

test "naming the handler of a closed complaint tells nobody, and leaves the letter as it was"
    with scenarios {
  play(() => {
    (cast, tap) = about_nobody()
    tap.hear(cast.ida, [reject(1)])
    tap.answer([accept(1)])
    reading = Server.letter.assemble(tap.id)
    closing_letter = cast.mia.client.send(reading)
    expect closing_letter.is_final and closing_letter.outcomes[0].handler == "Ida"

    wait(48h)
    expect mail_from(() => tap.name_later(cast.ida)).is_empty()
    expect cast.ida.client.send(reading) fails e and e.kind is :not_found
    expect cast.ida.client.send(Server.lists.desk()).is_empty()
    expect cast.mia.client.send(reading) == closing_letter
  })
}

fn statuses_of_reads(reader: Actor, id: Text) -> List<Int> {
  [
    reader.client.post_call(Server.case_file.open(id)),
    reader.client.post_call(Server.assigning.bench(id)),
    reader.client.post_call(Server.letter.assemble(id)),
    reader.client.post_call(Server.notes.mine(id)),
    reader.client.post_call(Server.evidence.list(id)),
    reader.client.get("/evidence/{id}/1"),
  ].map(reply => reply.status())
}

test "if a handler rules just as they're named, neither change undoes the other" with scenarios {
  play(() => {
    (cast, shed) = with_hal()
    ruling = Server.deciding.issue_findings(shed.id, Seen.of(1), [1, 2, 3].map(reject))
    senders = [cast.hal, cast.mia, cast.ida]
    sent = [
      ruling,
      Server.subjects.add(shed.id, [cast.hal.id]),
      Server.subjects.add_myself(shed.id),
    ]
    statuses = simulate(
      only: [],
      () => tasks.map_index(3, i => senders[i].client.post_call(sent[i]).status()),
    )

    file = shed.file()
    was_in_time = file.progress.phase == :awaiting_answers
    expect statuses == [if was_in_time { 200 } else { 404 }, 200, 200]
    expect file.subjects.sorted() == ["Bea", "Hal", "Ida"] and file.progress.handler is none
  })
}

test "only its member names other people, and nobody is named twice" with scenarios {
  play(() => {
    (cast, shed) = about_bea()
    naming = Server.subjects.add(shed.id, [cast.ida.id, cast.bea.id, cast.ida.id])
    expect cast.hal.client.send(naming) fails e and e.kind is :forbidden
    expect cast.bea.client.send(naming) fails e and e.kind is :not_found
    leaving = Server.subjects.add_myself(shed.id)
    expect cast.mia.client.send(leaving) fails e and e.kind is :forbidden
    expect Actor("Bo", :member).client.send(leaving) fails e and e.kind is :not_found
    cast.mia.client.send(naming)
    expect shed.file().subjects == ["Bea", "Ida"]
  })
}
