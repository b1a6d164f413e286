// Mia's complaint is made at 09:00 on 1 March 2027, so its findings are due on the 15th.
import json
import tasks
import test_tabs { css }
import server/scenarios { becomes_true, kill, start, wait }
import ./case_file
import ./deciding
import ./main { play }
import ./people
import ./subjects
import ./support/accounts { Actor }
import ./support/cases { Case, with_hal }
import ./support/cast { wait_for_march }
import ./support/forms { reject_by_form }
import ./support/inbox { mail_from, notices_to }
import ./support/samples { accept, appeal, question, reject, reply }

const still_open = "The member still has time to reply to the questions."
const nothing_pending = "There are no questions waiting for your reply."

test "findings and another round wait for one reply to all the questions" with scenarios {
  play(() => {
    (cast, shed) = with_hal()
    shed.ask(cast.hal, [1, 3])
    expect shed.reject_all(cast.hal) fails e and e.message == still_open
    expect shed.ask(cast.hal, [2]) fails e and e.message == still_open
    expect shed.reply([1]) fails e and e.message.contains("each of the questions")
    shed.reply([1, 3])
    expect shed.reply([1, 3]) fails e and e.message == nothing_pending
    shed.reject_all(cast.hal)
  })
}

test "after seven days of silence the handler may rule, and a reply is then refused"
    with scenarios {
  play(() => {
    (cast, shed) = with_hal()
    shed.ask(cast.hal, [1])
    wait(72h)
    kill()
    start([])
    wait(96h - 1m)
    expect shed.reject_all(cast.hal) fails e and e.message == still_open
    wait(1m)
    expect shed.file().progress.phase is :awaiting_findings
    shed.reject_all(cast.hal)
    expect shed.reply([1]) fails e and e.message == nothing_pending
  })
}

test "findings from a page that hadn't shown the latest reply are refused" with scenarios {
  play(() => {
    (cast, shed) = with_hal()
    rulings = [1, 2, 3].map(reject)
    for replied in 0..2 {
      shed.ask(cast.hal, [1])
      wait(each(1h, 216h))
      shed.reply([1])
      stale = Server.deciding.issue_findings(shed.id, Seen.of(1), rulings, Seen.of(replied))
      expect cast.hal.client.send(stale) fails e and e.message.contains("The member has replied")
    }

    // A page from before there were questions doesn't say what it has shown.
    expect cast.hal.client.send(
      Server.deciding.issue_findings(shed.id, Seen.of(1), rulings)
    ) fails e and e.message.contains("The member has replied")
    shed.reject_all(cast.hal)
  })
}

test "a reply isn't taken for a later round, and a stage has two whoever asks" with scenarios {
  play(() => {
    (cast, shed) = with_hal()
    shed.ask(cast.hal, [1])
    for_first_round = shed.replying([1])
    wait(192h)
    shed.ask(cast.hal, [1])
    expect cast.mia.client.send(for_first_round) fails e and e.message == asked_since
    shed.reply([1])
    expect shed.ask(cast.hal, [2]) fails e and e.message.contains("its 2 rounds")
    cast.hal.client.send(shed.assigning(cast.ida))
    expect shed.ask(cast.ida, [2]) fails e and e.message.contains("its 2 rounds")
  })
}

test "a round isn't taken for a later round, or a later stage" with scenarios {
  play(() => {
    (cast, shed) = with_hal()
    for_first_round = shed.asking([2])
    shed.ask(cast.hal, [1])
    shed.reply([1])
    expect cast.hal.client.send(for_first_round) fails e and e.message == asked_since

    for_first_stage = shed.asking([2])
    shed.reject_all(cast.hal)
    shed.answer([1, 2, 3].map(appeal))
    shed.take_as(cast.ida)
    expect cast.ida.client.send(for_first_stage) fails e and e.message == moved_on
  })
}

test "only its handler asks, a bad round uses up nothing, and only its member replies"
    with scenarios {
  play(() => {
    (cast, shed) = with_hal()
    for other in [cast.ida.client, cast.ann.client, cast.mia.client] {
      expect other.send(shed.asking([1])) fails e and e.kind is :forbidden
    }

    wrong: List<List<Int>> = [[], [1, 1], [4]]
    for numbers in wrong {
      expect shed.ask(cast.hal, numbers) fails e and e.kind is :invalid
    }

    for text in ["", " ", "é".repeat(2_001)] { expect post_question(cast.hal, shed, text) == 400 }
    expect shed.file().rounds.left == 2

    expect post_question(cast.hal, shed, "é".repeat(2_000)) == 200
    for other in [cast.hal.client, cast.ann.client] {
      expect other.send(shed.replying([1])) fails e and e.kind is :forbidden
    }

    for text in ["", " ", "é".repeat(4_001)] { expect post_reply(shed, text) == 400 }
    expect post_reply(shed, "é".repeat(4_000)) == 200
  })
}

// These two can send a text that doesn't fit its type. They return the status.
fn post_question(handler: Actor, shed: Case, text: Str) -> Int {
  body = json.fill(
    `{"id": ?, "stage": 1, "round": 1, "questions": [{"number": 1, "text": ?}]}`,
    shed.id,
    text,
  )
  handler.client.post("/_calls/asking/ask", body).status()
}

fn post_reply(shed: Case, text: Str) -> Int {
  body = json.fill(`{"id": ?, "round": 1, "replies": [{"number": 1, "text": ?}]}`, shed.id, text)
  shed.member.client.post("/_calls/asking/send_replies", body).status()
}

test "its subject is told just what they would be if the complaint didn't exist" with scenarios {
  play(() => {
    (cast, shed) = with_hal()
    shed.ask(cast.hal, [1])
    bea = cast.bea.client
    told = [shed.id, "BCDF-2345"].map(
      id => [
        bea.post_call(Server.asking.ask(id, Seen.of(1), Seen.of(2), [question(1)])),
        bea.post_call(Server.asking.send_replies(id, Seen.of(1), [reply(1)])),
        bea.post_call(Server.case_file.open(id)),
      ].map(it => (it.status(), it.text_at("message")))
    )

    expect told[0] == told[1] and told[0].all(it => it.0 == 404)
  })
}

test "a round stays open when its handler is replaced, named or demoted" with scenarios {
  play(() => {
    (cast, shed) = with_hal()
    shed.ask(cast.hal, [1])
    (sender, call) = each(
      (cast.hal, shed.assigning(cast.ida)),
      (cast.mia, Server.subjects.add(shed.id, [cast.hal.id])),
      (cast.bea, Server.people.set_role(cast.hal.id, :member)),
    )

    sender.client.send(call)
    shed.take_as(cast.ida)
    expect shed.reject_all(cast.ida) fails e and e.message == still_open
    expect shed.ask(cast.ida, [2]) fails e and e.message == still_open
    shed.reply([1])
    expect shed.ask(cast.hal, [2]) fails e and e.kind is :forbidden | :not_found
    shed.reject_all(cast.ida)
  })
}

test "someone who only asked can hear the appeal, and ask twice about what's in dispute"
    with scenarios {
  play(() => {
    (cast, shed) = with_hal()
    shed.ask_twice(cast.hal, [1, 2])
    cast.hal.client.send(shed.assigning(cast.ida))
    shed.reject_all(cast.ida)
    shed.answer([accept(1), appeal(2), appeal(3)])
    shed.take_as(cast.hal)
    expect shed.ask(cast.hal, [1, 2]) fails e and e.message.contains("awaits a finding")
    shed.ask_twice(cast.hal, [2, 3])
    expect shed.ask(cast.hal, [2]) fails e and e.message.contains("its 2 rounds")
    shed.reject_all(cast.hal)
  })
}

test "of a late reply and findings that are sent at once, just one is taken" with scenarios {
  play(() => {
    (cast, shed) = with_hal()
    shed.ask(cast.hal, [1])
    wait(169h)
    sent = [(cast.mia, shed.replying([1])), (cast.hal, shed.rejecting_all())]
    replies =
      simulate(only: [], () => tasks.map_index(2, i => sent[i].0.client.post_call(sent[i].1)))
    file = shed.file()
    expect replies.map(it => it.status() == 200)
      == [file.rounds.replied == 1, file.progress.phase is :awaiting_answers]
    expect replies.count(it => it.status() == 200) == 1
  })
}

test "of two rounds and findings that are sent at once, just one is taken" with scenarios {
  play(() => {
    (cast, shed) = with_hal()
    sent = [shed.asking([1]), shed.asking([2]), shed.rejecting_all()]
    replies = simulate(only: [], () => tasks.map_index(3, i => cast.hal.client.post_call(sent[i])))
    expect replies.count(it => it.status() == 200) == 1
  })
}

test "a round is saved once, and its silence is reported, even if the server crashes or its disk fails"
    with scenarios {
  set_time_limit(5m)
  play(() => {
    (cast, shed) = with_hal()
    (same_call, asking) =
      (cast.hal.client.with_header("idempotency-key", "round"), shed.asking([1]))
    _ = simulate(() => same_call.post_call(asking))
    same_call.send(asking)
    expect shed.file().rounds.asked == 1

    expect mail_from(() => wait(169h)).filter(it => it.says(:no_reply))
      == notices_to(["hal"], shed.id, :no_reply)
  })
}

// ## The forms

const opener = "Ask the member before you rule"

test "a handler asks without losing their findings, and issues them after the reply"
    with scenarios, test_tabs {
  play(() => {
    (cast, shed) = with_hal()
    hal = shed.open_as(cast.hal)
    for number in 1..=3 { reject_by_form(hal, number) }
    hal.click(opener)
    expect hal.has_text(css(".asking"), "The member will read your questions")
    expect hal.has_text(css(".asking"), "This stage has 2 rounds of questions left.")
    hal.type("Your question on point 2", " ")
    hal.click("Send questions")
    expect hal.is_visible("Ask about at least one point.")

    hal.type("Your question on point 1", "Which day?")
    hal.type("Your question on point 3", "Who knew?")
    hal.set_network(each(:ok, :lost_reply(1)))
    hal.click("Send questions")
    expect becomes_true(45s, () => hal.is_visible("Your questions have been sent."))
    expect hal.is_disabled("Issue findings") and not hal.is_visible(opener)
    if each(false, true) {
      wait(5s)
      hal.reload()
    }

    mia = shed.open_as(cast.mia)
    expect mia.count(css(".point textarea")) == 2 and mia.is_visible("Add evidence")
    mia.type("Your reply on point 1", "Monday.")
    mia.click("Send reply")
    expect shed.file().rounds.replied == 0
    mia.type("Your reply on point 3", "Nobody.")
    mia.click("Send reply")
    expect mia.is_visible("Your reply has been sent.") and not mia.is_visible("Send reply")

    expect becomes_true(15s, () => hal.is_visible("Nobody."))
    expect hal.texts(css(".thread .written")) == ["Which day?", "Monday.", "Who knew?", "Nobody."]
    expect hal.screen().split_text("Which day?").list().size == 2  // No draft of it is left over.
    wait(1s)
    hal.click(opener)
    expect hal.has_text(css(".asking"), "This stage has 1 round of questions left.")
    expect hal.value("Your question on point 1") == ""
    hal.click("Issue findings")
    expect shed.file().points.map(it => it.findings[0].reason)
      == ["Not so on 1.", "Not so on 2.", "Not so on 3."]
  })
}

test "findings that cross with a late reply are refused and kept, and issued once it's shown"
    with scenarios, test_tabs {
  play(() => {
    (cast, shed) = with_hal()
    wait_for_march(3)
    shed.ask(cast.hal, [1])
    wait_for_march(12)
    hal = shed.open_as(cast.hal)
    for number in 1..=3 { reject_by_form(hal, number) }
    hal.set_network(:late_request(5s))
    hal.click("Issue findings")
    shed.reply([1])
    expect becomes_true(45s, () => hal.screen().contains("The member has replied, and your page"))
    expect hal.value("Your reason on point 2") == "Not so on 2."
      and hal.is_checked("Reject point 2")

    hal.set_network(:ok)
    expect becomes_true(15s, () => hal.is_visible("Late reply from Mia, Mar 12, 2027"))
    expect hal.is_visible("The stage 1 findings are due by March 22, 2027.")
    wait(1s)
    hal.click("Issue findings")
    expect hal.is_visible("Your findings have been issued.")
    wait(1m)  // for the copy of the first request that was held up
    expect shed.file().points.map(it => it.findings.size) == [1, 1, 1]
  })
}

test "unsent questions and replies are back after a reload" with scenarios, test_tabs {
  play(() => {
    (cast, shed) = with_hal()
    hal = shed.open_as(cast.hal)
    hal.click(opener)
    hal.type("Your question on point 2", "Which tools?")
    wait(5s)
    hal.reload()
    expect hal.value("Your question on point 2") == "Which tools?"
    hal.click("Send questions")

    mia = shed.open_as(cast.mia)
    mia.type("Your reply on point 2", "A spade.")
    wait(5s)
    mia.reload()
    expect mia.value("Your reply on point 2") == "A spade."
  })
}

test "what was typed for one round isn't put in the form for the next" with scenarios, test_tabs {
  play(() => {
    (cast, shed) = with_hal()
    shed.ask(cast.hal, [1])
    wait_for_march(9)
    (mia, hal) = (shed.open_as(cast.mia), shed.open_as(cast.hal))
    expect mia.screen().contains("this will be marked as late")
    mia.type("Your reply on point 1", "For the first round.")
    shed.ask(cast.hal, [1, 2])
    expect becomes_true(15s, () => mia.is_visible("Your reply on point 2"))
    expect mia.value("Your reply on point 1") == ""
    wait(5s)
    mia.reload()
    expect mia.value("Your reply on point 1") == ""
      and mia.screen().contains("For the first round.")

    shed.reply([1, 2])
    expect becomes_true(15s, () => hal.screen().contains("there are none left"))
    expect not hal.is_visible(opener)
  })
}

test "only its handler is offered a question, and only its member a reply"
    with scenarios, test_tabs {
  play(() => {
    (cast, shed) = with_hal()
    for other in [cast.mia, cast.ida] { expect not shed.open_as(other).is_visible(opener) }
    shed.ask(cast.hal, [1])
    for other in [cast.hal, cast.ida] { expect not shed.open_as(other).is_visible("Send reply") }
  })
}
