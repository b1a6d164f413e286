import server/scenarios { Behavior, kill, set_peer, set_peer_behavior, start, wait }
import ./main { play }
import ./support/cases { Case, Naming, about_bea, at_final_stage, with_hal }
import ./support/cast { Cast, wait_for_march }
import ./support/inbox { Mail, is_notice, mail_from, notices_to }
import ./support/samples { accept, appeal, naming, reject }

test "each step is mailed to those whose turn it is, and never to the subject" with scenarios {
  play(() => {
    (cast, shed) = about_bea()
    var id = ""
    expect mail_from(() => id = Case(cast.mia, naming([cast.bea.id])).id)
      == notices_to(["ann", "hal", "ida", "joe"], id, :needs_handler)
    expect mail_from(() => shed.hear(cast.hal, [1, 2, 3].map(reject)))
      == notices_to(["mia"], shed.id, :findings)
    expect mail_from(() => shed.answer([accept(1), accept(2), appeal(3)]))
      == notices_to(["ann", "ida", "joe"], shed.id, :needs_handler)
    expect mail_from(() => cast.ida.client.send(shed.assigning(cast.joe)))
      == notices_to(["joe"], shed.id, :assigned)
    expect mail_from(() => shed.name_later(cast.joe))
      == notices_to(["ann", "ida"], shed.id, :needs_handler)
  })
}

test "a notice that was held up isn't sent to someone who has since lost the complaint"
    with scenarios {
  play(() => {
    cast = Cast()
    wait(1m)
    set_peer("smtp", :down)
    shed = Case(cast.mia, naming([]))
    shed.name_later(cast.hal, each(Naming.by_member, Naming.by_themselves))
    cast.bea.set_role(cast.ida, :member)
    cast.bea.set_disabled(cast.joe, true)
    expect mail_from(mail_comes_back).filter(is_notice)
      == notices_to(["ann", "bea"], shed.id, :needs_handler)
  })
}

test "a notice has a link, and none of the complaint's words" with scenarios {
  play(() => {
    (cast, shed) = at_final_stage()
    expect mail_from(() => shed.hear(cast.joe, [reject(3)])) == [
      Mail {
        to: "mia",
        subject: "Your complaint has its final outcome ({shed.id})",
        text: "Your complaint has its final outcome. To read it, sign in:\n\nhttps://app.example/complaints/{shed.id}\n",
      },
    ]
  })
}

// ## Questions

test "a round is mailed once to the member, and the reply once to the handler" with scenarios {
  play(() => {
    (cast, shed) = with_hal()
    expect mail_from(() => { expect shed.ask(cast.hal, [4]) fails _ }).is_empty()
    for _ in 0..2 {
      expect mail_from(() => shed.ask(cast.hal, [1, 3])) == notices_to(["mia"], shed.id, :questions)
      expect mail_from(() => shed.reply([1, 3])) == notices_to(["hal"], shed.id, :replied)
    }

    expect mail_from(() => wait(400h)).is_empty()
  })
}

test "the handler is told once when seven days end with no reply, even after a restart"
    with scenarios {
  play(() => {
    (cast, shed) = with_hal()
    shed.ask(cast.hal, [1])
    expect mail_from(() => {
      wait(72h)
      kill()
      start([])
      wait(96h - 4m)
    }).is_empty()

    // It's now two minutes before the end.
    expect mail_from(() => wait(1m)) == notices_to(["hal"], shed.id, :no_reply)
    expect mail_from(() => wait(200h)).is_empty()
    expect mail_from(() => shed.reply([1])) == notices_to(["hal"], shed.id, :replied)
  })
}

test "a second round has its own seven days, which may end while the server is down"
    with scenarios {
  play(() => {
    (cast, shed) = with_hal()
    shed.ask(cast.hal, [1])
    shed.reply([1])
    wait_for_march(5)
    shed.ask(cast.hal, [1])
    expect mail_from(() => wait_for_march(11)).is_empty()
    expect mail_from(() => {
      kill()
      wait(48h)
      start([])
    }) == notices_to(["hal"], shed.id, :no_reply)
  })
}

test "a reply or a silence goes to whoever then has the complaint, or else to all who could"
    with scenarios {
  play(() => {
    (cast, shed) = with_hal()
    shed.ask(cast.hal, [1])
    if each(true, false) { shed.name_later(cast.hal) } else { cast.bea.set_role(cast.hal, :member) }

    is_taken = each(true, false)
    if is_taken { shed.take_as(cast.ida) }
    readers: List<Str> = if is_taken { ["ida"] } else { ["ann", "ida", "joe"] }
    if each(true, false) {
      expect mail_from(() => shed.reply([1])) == notices_to(readers, shed.id, :replied)
    } else {
      expect mail_from(() => wait(168h)) == notices_to(readers, shed.id, :no_reply)
    }
  })
}

// ## Outages and refusals

fn mail_comes_back() {
  set_peer("smtp", :ok)
  wait(30m)
}

fn refuse_mail_to(name: Str, code: Int) {
  set_peer_behavior("smtp", Behavior { response: :status(code), path: "{name}@example.com" })
}

// Ann and Hal have each rejected the complaint, and Ida is named.
fn leave_only_joe(cast: Cast, shed: Case) {
  for handler in [cast.ann, cast.hal] {
    shed.hear(handler, [1, 2, 3].map(reject))
    shed.answer([1, 2, 3].map(appeal))
  }

  shed.name_later(cast.ida)
}

test "the member hears of questions after 84 hours with no mail, and her date doesn't move"
    with scenarios {
  play(() => {
    (cast, shed) = with_hal()
    wait(1m)
    set_peer("smtp", :down)
    shed.ask(cast.hal, [1])
    reply_by = shed.file().progress.reply_by
    wait(84h)
    expect mail_from(mail_comes_back) == notices_to(["mia"], shed.id, :questions)
    expect reply_by is not none and shed.file().progress.reply_by == reply_by
  })
}

test "the member hears of questions once her mailbox has room, and others' mail goes meanwhile"
    with scenarios {
  play(() => {
    (cast, shed) = with_hal()
    wait(1m)
    refuse_mail_to("mia", 552)
    shed.ask(cast.hal, [1])
    reply_by = shed.file().progress.reply_by
    wait(30m)
    expect mail_from(() => cast.hal.client.send(shed.assigning(cast.ida)))
      == notices_to(["ida"], shed.id, :assigned)
    wait(30m)
    expect mail_from(mail_comes_back) == notices_to(["mia"], shed.id, :questions)
    expect reply_by is not none and shed.file().progress.reply_by == reply_by
  })
}

test "an admin hears of a stuck complaint after ten days with no mail, unless it then names them"
    with scenarios {
  play(() => {
    (cast, shed) = about_bea()
    leave_only_joe(cast, shed)
    wait(1m)
    set_peer("smtp", :down)
    shed.name_later(cast.joe)
    wait(120h)
    is_named = each(false, true)
    if is_named { shed.name_later(cast.ann) }
    wait(120h)
    expect mail_from(mail_comes_back)
      == if is_named { [] } else { notices_to(["ann"], shed.id, :stuck) }
  })
}

test "a long queue for one full mailbox holds up nobody else's mail" with scenarios {
  set_time_limit(5m)
  play(() => {
    (cast, shed) = with_hal()
    wait(1m)
    refuse_mail_to("ida", each(452, 552))
    for _ in 0..40 { cast.ann.client.send(shed.assigning(cast.ida)) }
    for _ in 0..5 {
      expect mail_from(() => cast.ann.client.send(shed.assigning(cast.joe)))
        == notices_to(["joe"], shed.id, :assigned)
      wait(7m)
    }

    expect mail_from(mail_comes_back) == notices_to(List.filled(40, "ida"[..]), shed.id, :assigned)
  })
}

type Code = Int where 400 <= it <= 599
type Outage = down | refused(Code)

test "any notice goes once after any outage or refusal" (
  news: News,
  outage: Outage,
  hours: u8,
  restarts: Bool,
) with scenarios {
  set_time_limit(5m)
  check_arrival(news, outage, 1h * hours, restarts)
}

test "every kind of notice goes after 40 days of being refused" with scenarios {
  set_time_limit(5m)
  check_arrival(News.all[each(0..News.all.size)], :refused(550), 24h * 40, true)
}

fn check_arrival(news: News, outage: Outage, time: Duration, restarts: Bool) {
  play(() => {
    (cast, shed) = with_hal()
    if news is :replied | :no_reply { shed.ask(cast.hal, [1]) }
    if news is :closed | :stuck { leave_only_joe(cast, shed) }
    wait(1m)
    set_peer("smtp", if outage is :refused(code) { :status(code) } else { :down })
    readers = cause(cast, shed, news)
    wait(1m + time)
    if restarts {
      kill()
      start([])
    }

    // A round may have run out meanwhile, which has a notice of its own.
    sent = mail_from(mail_comes_back).filter(it => it.says(news))
    expect sent == notices_to(readers.map(it => it[..]), shed.id, news)
  })
}

// Takes a step that calls for this news, and returns who is due it.
fn cause(cast: Cast, shed: Case, news: News) -> List<Text> {
  match news {
    :needs_handler => shed.name_later(cast.hal)
    :assigned => cast.hal.client.send(shed.assigning(cast.ida))
    :findings => shed.reject_all(cast.hal)
    :closed => shed.hear(cast.joe, [1, 2, 3].map(reject))
    :questions => shed.ask(cast.hal, [1])
    :replied => shed.reply([1])
    :no_reply => wait(168h)
    :stuck => shed.name_later(cast.joe)
  }

  match news {
    :needs_handler => ["ann", "ida", "joe"]
    :assigned => ["ida"]
    :findings | :closed | :questions => ["mia"]
    :replied | :no_reply => ["hal"]
    :stuck => ["ann"]
  }
}
