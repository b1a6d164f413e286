import test_tabs { css }
import server/scenarios { anonymous }
import ./main { play }
import ./support/accounts { Actor }
import ./support/cases { about_bea, at_final_stage, with_hal }
import ./support/cast { wait_for_march }
import ./support/samples { accept, appeal }

test "its member and a handler can read a complaint" with scenarios, test_tabs {
  play(() => {
    (cast, shed) = about_bea()
    tab = shed.open_as(each(cast.mia, cast.hal))
    expect tab.texts(css(".grievance"))
      == ["It was pulled down.", "My tools were lost.", "Nobody told me."]
    expect tab.has_text(css("#point-2"), "Remedy sought: Replace them.")
    expect tab.has_text(css("hgroup"), "Made by Mia on March 1, 2027")
    expect tab.is_visible("Bea, who can't open it.")
  })
}

test "its subject, another member and a visitor can't" with scenarios, test_tabs {
  play(() => {
    (cast, shed) = about_bea()
    for outsider in [cast.bea, Actor("Bo", :member)] {
      expect shed.open_as(outsider).is_visible("There's no complaint here that you can open.")
      expect outsider.client.send(Server.case_file.open(shed.id)) fails e and e.kind is :not_found
    }

    expect anonymous().send(Server.case_file.open(shed.id)) fails e and e.kind is :signed_out
  })
}

test "the map shows how far each point went, and locks the settled ones" with scenarios, test_tabs {
  play(() => {
    (cast, shed) = at_final_stage()
    tab = shed.open_as(cast.mia)
    expect tab.texts(css("#track-1 .pill")) == ["Upheld"]
    expect tab.texts(css("#track-2 .pill")) == ["Rejected", "Rejected"]
    expect tab.texts(css("#track-3 .pill")) == ["Rejected", "Rejected", "Waiting"]
    expect tab.count(css("#track-2 .lock")) == 1 and tab.count(css("#track-3 .lock")) == 0
    expect tab.count(css(".appealed")) == 3
  })
}

// ## Questions

test "questions and replies are under their points, in order among the findings and appeals"
    with scenarios, test_tabs {
  play(() => {
    (cast, shed) = with_hal()
    wait_for_march(3)
    shed.ask(cast.hal, [3, 1])
    wait_for_march(5)
    shed.reply([1, 3])
    cast.hal.client.send(shed.assigning(cast.ida))
    shed.ask(cast.ida, [3])
    wait_for_march(12)
    shed.reject_all(cast.ida)
    shed.answer([accept(1), appeal(2), appeal(3)])
    shed.take_as(cast.hal)
    shed.ask(cast.hal, [3])
    wait_for_march(20)
    shed.reply([3])
    shed.ask(cast.hal, [3])

    tab = shed.open_as(each(cast.mia, cast.hal, cast.joe))
    expect tab.texts(css("#point-3 .thread p")) == [
      "Asked at stage 1 by Hal, Mar 3, 2027",
      "When was point 3?",
      "Reply from Mia, Mar 5, 2027",
      "Point 3 was in May.",
      "Asked at stage 1 by Ida, Mar 5, 2027",
      "When was point 3?",
      "No reply",
      "Rejected at stage 1 by Ida, Mar 12, 2027",
      "Not shown.",
      "Appealed on Mar 12, 2027",
      "Look again.",
      "Asked at stage 2 by Hal, Mar 12, 2027",
      "When was point 3?",
      "Late reply from Mia, Mar 20, 2027",
      "Point 3 was in May.",
      "Asked at stage 2 by Hal, Mar 20, 2027",
      "When was point 3?",
      "Awaiting a reply",
    ]
    expect tab.count(css("#point-2 .question")) == 0
  })
}

test "a question says No reply only once a handler has ruled or asked again"
    with scenarios, test_tabs {
  play(() => {
    (cast, shed) = with_hal()
    shed.ask(cast.hal, [1])
    wait_for_march(9)
    expect shed.open_as(cast.mia).texts(css("#point-1 .question .badge")) == ["Awaiting a reply"]
    if each(true, false) { shed.reject_all(cast.hal) } else { shed.ask(cast.hal, [2]) }
    expect shed.open_as(cast.mia).texts(css("#point-1 .question .badge")) == ["No reply"]
  })
}

test "while a round is open, the page gives the date to reply by in place of the due date"
    with scenarios, test_tabs {
  play(() => {
    (cast, shed) = with_hal()
    wait_for_march(3)
    shed.ask(cast.hal, [1, 3])
    expect shed.open_as(cast.mia).texts(css(".next-step"))
      == ["Please reply to the questions below by March 10, 2027 at 9:00 AM."]
    expect shed.open_as(cast.ida).texts(css(".next-step"))
      == ["Mia has been asked to reply by March 10, 2027 at 9:00 AM."]
    wait_for_march(10)
    expect shed.open_as(cast.mia).texts(css(".next-step"))
      == ["The stage 1 findings are due by March 22, 2027."]
  })
}
