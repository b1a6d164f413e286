// Mia's complaint is made at 09:00 on 1 March 2027, so its findings are due on the 15th.
import time
import server/scenarios
import ./letter
import ./main { play }
import ./support/cases { Case, with_hal }
import ./support/cast { wait_for_march }
import ./support/samples { accept, appeal, heard_by, mias_complaint, question, reply }

fn due_day(shed: Case) -> Int? { shed.file().progress.due_at.map(it => time.date(it).day) }

test "the due date moves by as long as the round was open, which is seven days at most"
    with scenarios {
  play(() => {
    (cast, shed) = with_hal()
    wait_for_march(3)
    shed.ask(cast.hal, [1, 3])
    (replied_on, due_on) = each((3, 15), (5, 17), (10, 22), (12, 22), (25, 22))
    wait_for_march(replied_on)
    shed.reply([1, 3])
    expect due_day(shed) == due_on and shed.file().progress.is_overdue == (replied_on == 25)
  })
}

test "a second round moves it again, but the wait between the two doesn't" with scenarios {
  play(() => {
    (cast, shed) = with_hal()
    wait_for_march(3)
    shed.ask(cast.hal, [1])
    wait_for_march(11)
    expect due_day(shed) == 22
    shed.ask(cast.hal, [1])
    wait_for_march(12)
    shed.reply([1])
    expect due_day(shed) == 23
  })
}

test "a complaint can't be taken over as overdue while a round that was asked in time is open"
    with scenarios {
  play(() => {
    (cast, shed) = with_hal()
    wait_for_march(14)
    shed.ask(cast.hal, [1])
    wait_for_march(18)
    expect not shed.file().progress.is_overdue
    expect shed.take_as(cast.ida) fails e and e.message.contains("Another handler")
    wait_for_march(21)
    expect due_day(shed) == 22 and not shed.file().progress.is_overdue
    wait_for_march(23)
    shed.take_as(cast.ida)
  })
}

test "a round that's asked when it's overdue moves nothing, but still holds up findings"
    with scenarios {
  play(() => {
    (cast, shed) = with_hal()
    wait_for_march(16)
    shed.ask(cast.hal, [1])
    expect shed.file().progress.is_overdue
    shed.take_as(cast.ida)
    expect shed.reject_all(cast.ida) fails e and e.message.contains("still has time")
    wait_for_march(18)
    shed.reply([1])
    expect due_day(shed) == 15 and shed.file().progress.is_overdue
  })
}

test "each stage has its own 14 days, and the letter takes no notice of questions" with scenarios {
  play(() => {
    (cast, shed) = with_hal()
    shed.ask(cast.hal, [1])
    wait_for_march(4)
    shed.reply([1])
    cast.hal.client.send(shed.assigning(cast.ida))
    shed.reject_all(cast.ida)
    wait_for_march(10)
    shed.answer([accept(1), appeal(2), appeal(3)])
    expect due_day(shed) == 24

    unasked = cast.mia.client.send(Server.letter.assemble(shed.id))
    expect time.date(unasked.dated).day == 10
    wait_for_march(11)
    shed.take_as(cast.hal)
    shed.ask_twice(cast.hal, [2, 3])
    expect cast.mia.client.send(Server.letter.assemble(shed.id)) == unasked
  })
}

test "a round that's asked at the last moment stops the clock, and one a moment later doesn't" {
  (filed, due_at) = (mias_complaint([heard_by([])]), Moment.epoch() + 336h)
  in_time = filed.with_round("hal", [question(1)], due_at)
  expect not in_time.is_overdue(due_at + 168h) and in_time.is_overdue(due_at + 168h + 1ms)
  expect filed.with_round("hal", [question(1)], due_at + 1ms).due_at() == due_at

  // The second is past the first due date, but not the one that stands.
  expect in_time.with_round("hal", [question(1)], due_at + 168h).due_at() == due_at + 336h
}

test "a clock that's set back before the reply doesn't bring the due date forward" {
  asked = mias_complaint([heard_by([])]).with_round("hal", [question(1)], Moment.epoch() + 5h)
  expect asked.with_replies([reply(1)], Moment.epoch() + 1h).due_at() == Moment.epoch() + 336h
}
