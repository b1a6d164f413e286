import calls { ExportCall }
import server/scenarios {
  Behavior, checkpoint, kill, last_as_reply, set_peer, set_peer_behavior, start, wait,
}
import ./alerts { mail_from }
import ./filing
import ./main { play }
import ./people
import ./subjects
import ./support/accounts { Actor, first_admin, signed_in }
import ./support/cast { Cast, Naming, wait_for_march, with_hal }
import ./support/samples { accept, appeal, naming, reject }

// Returns the names of those who are mailed about anything but an account because of `step`.
fn told_of<E>(step: fn() fails E) -> List<Text> {
  wait(1m)
  since = checkpoint()
  step()
  wait(1m)
  everyone: List<Text> = ["ann", "mia", "hal", "ida", "joe", "bea"]
  everyone.filter(name => {
    since.outgoing_calls("MAIL {name}@example.com")
      .any(it => not it.body.starts_with("An admin has"))
  })
}

test "each step is mailed to those whose turn it is, and never to the subject" with scenarios {
  play(() => {
    cast = Cast()
    filing_again = Server.filing.file(naming([cast.bea.id]))
    expect told_of(() => _ = cast.mia.client.send(filing_again)) == ["ann", "hal", "ida", "joe"]
    expect told_of(() => cast.hear(cast.hal, [1, 2, 3].map(reject))) == ["mia"]
    expect told_of(() => cast.answer([accept(1), accept(2), appeal(3)])) == ["ann", "ida", "joe"]
    expect told_of(() => cast.ida.client.send(cast.assigning(cast.joe))) == ["joe"]
    naming_joe = Server.subjects.add(cast.id, [cast.joe.id])
    expect told_of(() => cast.mia.client.send(naming_joe)) == ["ann", "ida"]
  })
}

test "a notice that was held up isn't sent to someone who has since lost the complaint"
    with scenarios {
  play(() => {
    cast = Cast()
    wait(1m)
    set_peer("smtp", :down)
    second = Cast { ..cast, id: cast.mia.client.send(Server.filing.file(naming([]))) }
    second.name_later(cast.hal, each(Naming.by_member, Naming.by_themselves))
    cast.bea.client.send(Server.people.set_role(cast.ida.id, :member))
    cast.bea.client.send(Server.people.set_disabled(cast.joe.id, true))
    told = told_of(() => {
      set_peer("smtp", :ok)
      wait(30m)
    })

    expect told == ["ann", "bea"]
  })
}

test "a notice has a link, and none of the complaint's words" with scenarios {
  play(() => {
    (cast, since) = (Cast(), checkpoint())
    cast.reach_final_stage()
    wait(1m)
    cast.hear(cast.joe, [reject(3)])
    wait(1m)
    expect last_as_reply(since.outgoing_calls("MAIL mia@example.com")).body.lines() == [
      "Your complaint has its final outcome. To read it, sign in:",
      "",
      "https://app.example/complaints/{cast.id}",
    ]
  })
}

// ## Questions

const asked = "There are questions about your complaint"
const replied = "The member has replied about a complaint"
const no_reply = "The time to reply about a complaint has ended"

// Returns each notice that's mailed during `step` or the minute after, as "NAME: NEWS", in sorted
// order. It fails the test if one has more than its news and the link.
fn notices_from<E>(cast: Cast, step: fn() fails E) -> List<Text> {
  wait(1m)
  since = checkpoint()
  step()
  wait(1m)
  ending = ". To read it, sign in:\n\nhttps://app.example/complaints/{cast.id}\n"
  since.outgoing_calls("MAIL")
    .map(sent => {
      name = sent.text.replace("MAIL ", "").cut('@').0
      Text(
        "{name}: {sent.body.strip_suffix(ending) else panic("a notice says more than it should")}"
      )
    })
    .sorted()
}

test "a round is mailed once to the member, and the reply once to the handler" with scenarios {
  play(() => {
    cast = with_hal()
    expect notices_from(cast, () => { expect cast.ask(cast.hal, [4]) fails _ }).is_empty()
    for _ in 0..2 {
      expect notices_from(cast, () => cast.ask(cast.hal, [1, 3])) == ["mia: {asked}"]
      expect notices_from(cast, () => cast.reply([1, 3])) == ["hal: {replied}"]
    }

    expect notices_from(cast, () => wait(400h)).is_empty()
  })
}

test "the handler is told once when seven days end with no reply, even after a restart"
    with scenarios {
  play(() => {
    cast = with_hal()
    cast.ask(cast.hal, [1])
    expect notices_from(cast, () => {
      wait(72h)
      kill()
      start([])
      wait(96h - 4m)
    }).is_empty()

    // It's now two minutes before the end.
    expect notices_from(cast, () => wait(1m)) == ["hal: {no_reply}"]
    expect notices_from(cast, () => wait(200h)).is_empty()
    expect notices_from(cast, () => cast.reply([1])) == ["hal: {replied}"]
  })
}

test "a second round has its own seven days, which may end while the server is down"
    with scenarios {
  play(() => {
    cast = with_hal()
    cast.ask(cast.hal, [1])
    cast.reply([1])
    wait_for_march(5)
    cast.ask(cast.hal, [1])
    expect notices_from(cast, () => wait_for_march(11)).is_empty()
    expect notices_from(cast, () => {
      kill()
      wait(48h)
      start([])
    }) == ["hal: {no_reply}"]
  })
}

test "a reply or a silence goes to whoever then has the complaint, or else to all who could"
    with scenarios {
  play(() => {
    cast = with_hal()
    cast.ask(cast.hal, [1])
    if each(true, false) {
      cast.name_later(cast.hal, :by_member)
    } else {
      cast.bea.client.send(Server.people.set_role(cast.hal.id, :member))
    }

    is_taken = each(true, false)
    if is_taken { cast.ida.client.send(cast.assigning(cast.ida)) }
    readers: List<Text> = if is_taken { ["ida"] } else { ["ann", "ida", "joe"] }
    if each(true, false) {
      expect notices_from(cast, () => cast.reply([1])) == readers.map(it => Text("{it}: {replied}"))
    } else {
      expect notices_from(cast, () => wait(168h)) == readers.map(it => Text("{it}: {no_reply}"))
    }
  })
}

// ## Losing a handler

type Departure = disabled | demoted

fn Departure.of(self, leaver: Actor) -> ExportCall<()> {
  match self {
    :disabled => Server.people.set_disabled(leaver.id, true)
    :demoted => Server.people.set_role(leaver.id, :member)
  }
}

// Returns who is told that the complaint needs a handler, when the first admin makes this call.
fn asked_to_take(cast: Cast, call: ExportCall<()>) -> List<Text> {
  sent = mail_from(() => signed_in("ann").send(call)).filter(it => it.1.contains("/complaints/"))
  link: Text = "https://app.example/complaints/{cast.id}"
  expect sent.all(it => it.1 == "A complaint needs a handler. To read it, sign in:\n\n{link}\n")
  sent.map(it => it.0)
}

fn with_hal_after_joe() -> Cast {
  cast = Cast()
  cast.hear(cast.joe, [1, 2, 3].map(reject))
  cast.answer([1, 2, 3].map(appeal))
  cast.hal.client.send(cast.assigning(cast.hal))
  cast
}

test "when its handler leaves, everyone eligible is told, including the admin who acted"
    with scenarios {
  play(() => {
    cast = with_hal_after_joe()
    if each(false, true) { cast.ask(cast.hal, [1]) }
    names_admin = each(false, true)
    if names_admin { cast.name_later(first_admin(), :by_member) }
    expect asked_to_take(cast, each(Departure.disabled, Departure.demoted).of(cast.hal))
      == if names_admin { ["ida"] } else { ["ann", "ida"] }
  })
}

test "the email about the handler's account goes as well, and not to the admin who acted"
    with scenarios {
  play(() => {
    cast = with_hal_after_joe()
    sent = mail_from(() => signed_in("ann").send(Departure.disabled.of(cast.hal)))
    expect sent.filter(it => it.1.starts_with("An admin has disabled")).map(it => it.0)
      == ["bea", "hal", "ida", "joe"]
    expect sent.size == 6
  })
}

test "one loss of a handler is mailed once, and a second loss again" with scenarios {
  play(() => {
    cast = with_hal_after_joe()
    expect asked_to_take(cast, Departure.demoted.of(cast.hal)) == ["ann", "ida"]
    expect asked_to_take(cast, Departure.disabled.of(cast.hal)).is_empty()
    expect asked_to_take(cast, Server.people.set_role(cast.hal.id, :handler)).is_empty()
    expect asked_to_take(cast, Server.people.set_disabled(cast.hal.id, false)).is_empty()

    // Nobody took it, so it's Hal's again.
    expect asked_to_take(cast, Departure.disabled.of(cast.hal)) == ["ann", "ida"]
    expect mail_from(() => cast.name_later(cast.hal, :by_member)).is_empty()
  })
}

test "nobody is asked to take a complaint that hasn't lost its handler" with scenarios {
  play(() => {
    cast = with_hal()
    expect asked_to_take(cast, Server.people.set_role(cast.hal.id, :admin)).is_empty()
    expect asked_to_take(cast, Departure.disabled.of(cast.ida)).is_empty()
    cast.reject_all(cast.hal)
    expect asked_to_take(cast, Departure.disabled.of(cast.hal)).is_empty()
  })
}

// ## Outages and refusals

const assigned = "A complaint has been assigned to you"

fn mail_comes_back() {
  set_peer("smtp", :ok)
  wait(30m)
}

fn refuse_mail_to(name: Str, code: Int) {
  set_peer_behavior("smtp", Behavior { response: :status(code), path: "{name}@example.com" })
}

// The admin and Hal have each rejected the complaint, and Ida is named.
fn leave_only_joe(cast: Cast) {
  for handler in [first_admin(), cast.hal] {
    cast.hear(handler, [1, 2, 3].map(reject))
    cast.answer([1, 2, 3].map(appeal))
  }

  cast.name_later(cast.ida, :by_member)
}

test "the member hears of questions after 84 hours with no mail, and her date doesn't move"
    with scenarios {
  play(() => {
    cast = with_hal()
    wait(1m)
    set_peer("smtp", :down)
    cast.ask(cast.hal, [1])
    reply_by = cast.file().progress.reply_by
    wait(84h)
    expect notices_from(cast, mail_comes_back) == ["mia: {asked}"]
    expect reply_by is not none and cast.file().progress.reply_by == reply_by
  })
}

test "the member hears of questions once her mailbox has room, and others' mail goes meanwhile"
    with scenarios {
  play(() => {
    cast = with_hal()
    wait(1m)
    refuse_mail_to("mia", 552)
    cast.ask(cast.hal, [1])
    reply_by = cast.file().progress.reply_by
    wait(30m)
    expect notices_from(cast, () => cast.hal.client.send(cast.assigning(cast.ida)))
      == ["ida: {assigned}"]
    wait(30m)
    expect notices_from(cast, mail_comes_back) == ["mia: {asked}"]
    expect reply_by is not none and cast.file().progress.reply_by == reply_by
  })
}

test "an admin hears of a stuck complaint after ten days with no mail, unless it then names them"
    with scenarios {
  play(() => {
    cast = Cast()
    leave_only_joe(cast)
    wait(1m)
    set_peer("smtp", :down)
    cast.name_later(cast.joe, :by_member)
    wait(120h)
    is_named = each(false, true)
    if is_named { cast.name_later(first_admin(), :by_member) }
    wait(120h)
    expect notices_from(cast, mail_comes_back)
      == if is_named { [] } else { ["ann: No handler is eligible for a complaint"] }
  })
}

test "a long queue for one full mailbox holds up nobody else's mail" with scenarios {
  set_time_limit(5m)
  play(() => {
    cast = with_hal()
    wait(1m)
    refuse_mail_to("ida", each(452, 552))
    admin = signed_in("ann")
    for _ in 0..40 { admin.send(cast.assigning(cast.ida)) }
    for _ in 0..5 {
      expect notices_from(cast, () => admin.send(cast.assigning(cast.joe))) == ["joe: {assigned}"]
      wait(7m)
    }

    expect notices_from(cast, mail_comes_back) == List.filled(40, Text("ida: {assigned}"))
  })
}

type Code = Int where 400 <= it <= 599
type Outage = down | refused(Code)

test "any notice goes once after any outage or refusal" (
  news: News,
  outage: Outage,
  hours: u8,
  restarts: Bool,
) with scenarios {
  set_time_limit(5m)
  check_arrival(news, outage, 1h * hours, restarts)
}

test "every kind of notice goes after 40 days of being refused" with scenarios {
  set_time_limit(5m)
  check_arrival(News.all[each(0..News.all.size)], :refused(550), 24h * 40, true)
}

fn check_arrival(news: News, outage: Outage, time: Duration, restarts: Bool) {
  play(() => {
    cast = with_hal()
    if news is :replied | :no_reply { cast.ask(cast.hal, [1]) }
    if news is :closed | :stuck { leave_only_joe(cast) }
    wait(1m)
    set_peer("smtp", if outage is :refused(code) { :status(code) } else { :down })
    readers = cause(cast, news)
    wait(1m + time)
    if restarts {
      kill()
      start([])
    }

    // A round may have run out meanwhile, which has a notice of its own.
    sent = notices_from(cast, mail_comes_back).filter(it => it.ends_with(news.subject))
    expect sent == readers.map(it => Text("{it}: {news.subject}"))
  })
}

// Takes a step that calls for this news, and returns who is due it.
fn cause(cast: Cast, news: News) -> List<Text> {
  match news {
    :needs_handler => cast.name_later(cast.hal, :by_member)
    :assigned => cast.hal.client.send(cast.assigning(cast.ida))
    :findings => cast.reject_all(cast.hal)
    :closed => cast.hear(cast.joe, [1, 2, 3].map(reject))
    :questions => cast.ask(cast.hal, [1])
    :replied => cast.reply([1])
    :no_reply => wait(168h)
    :stuck => cast.name_later(cast.joe, :by_member)
  }

  match news {
    :needs_handler => ["ann", "ida", "joe"]
    :assigned => ["ida"]
    :findings | :closed | :questions => ["mia"]
    :replied | :no_reply => ["hal"]
    :stuck => ["ann"]
  }
}
