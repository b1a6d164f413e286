import test_tabs { css }
import server/scenarios { kill, start, wait }
import ../share/procedure { Ruling }
import ./main { play }
import ./support/accounts { Actor }
import ./support/cases { about_bea, about_nobody, at_final_stage }
import ./support/samples { accept, appeal, reject, uphold }

test "the letter takes each point from the last stage that heard it" with scenarios, test_tabs {
  play(() => {
    (cast, shed) = at_final_stage()
    wait(72h)
    shed.hear(cast.joe, [uphold(3)])
    kill()
    start([])

    tab = shed.open_as(cast.mia)
    tab.click("Outcome letter")
    expect tab.is_visible("Final outcome: The shed") and tab.is_visible("{shed.id} · March 4, 2027")
    expect tab.is_visible("On March 1, 2027 you raised 3 points. We have upheld 2 and rejected 1.")
    expect tab.texts(css(".outcome h2"))
      == ["Point 1: Upheld", "Point 2: Rejected", "Point 3: Upheld"]
    expect tab.texts(css(".reason"))
      == ["We found: It's admitted.", "We found: Not shown.", "We found: It's admitted."]
    expect tab.is_visible("You said: My tools were lost.")
      and tab.is_visible("You asked: Replace them.")
    expect tab.count(css(".granted", text: "What will be done: We'll put it right.")) == 2
    expect tab.texts(css(".source")) == [
      "Decided by Hal at stage 1. You accepted this finding.",
      "Decided by Ida at stage 2. You accepted this finding.",
      "Decided by Joe at stage 3. This finding is final.",
    ]
  })
}

test "the letter isn't final while a point is in dispute" with scenarios, test_tabs {
  play(() => {
    (cast, shed) = at_final_stage()
    tab = shed.open_as(cast.mia)
    tab.click("Outcome letter")
    expect tab.is_visible("Outcome so far: The shed")
      and tab.has_text(css(".closing"), "still open")
    expect tab.is_visible("Decided by Ida at stage 2. You have appealed this finding.")
  })
}

test "a remedy stays in the letter while it's appealed, and goes if the next finding rejects it"
    with scenarios, test_tabs {
  play(() => {
    (cast, tap) = about_nobody()
    tap.hear(cast.hal, [Ruling { ..uphold(1), verdict: :upheld("Half the cost.") }])
    tap.answer([appeal(1)])
    tab = cast.mia.client.open_tab("/complaints/{tap.id}/letter")
    expect tab.texts(css("h1")) == ["Outcome so far: The tap"]
    expect tab.texts(css(".granted")) == ["What will be done: Half the cost."]

    tap.hear(cast.ida, [reject(1)])
    tap.answer([accept(1)])
    tab.reload()
    expect tab.texts(css("h1")) == ["Final outcome: The tap"]
    expect tab.texts(css(".outcome h2")) == ["Point 1: Rejected"]
    expect tab.texts(css(".source")) == ["Decided by Ida at stage 2. You accepted this finding."]
    expect not tab.screen().contains("What will be done")
  })
}

test "there's no letter before the first findings, and never one for an outsider"
    with scenarios, test_tabs {
  play(() => {
    (cast, shed) = about_bea()
    reading = Server.letter.assemble(shed.id)
    expect not shed.open_as(cast.mia).is_visible("Outcome letter")
    expect cast.mia.client.send(reading) fails e and e.message.contains("once the first findings")
    shed.hear(cast.hal, [1, 2, 3].map(reject))
    expect cast.mia.client.open_tab("/complaints/{shed.id}/letter")
      .has_text(css(".opening"), "We have rejected each of them.")
    for outsider in [cast.bea, Actor("Bo", :member)] {
      expect outsider.client.send(reading) fails e and e.kind is :not_found
    }
  })
}
