import server/scenarios {
  Behavior, PeerResponse, checkpoint, kill, last_as_reply, set_peer, set_peer_behavior, start, wait,
}
import ./account { signed_in }
import ./cast { Actor, Cast, Naming, naming, wait_for_march, with_hal }
import ./complaint { accept, appeal, reject }
import ./filing
import ./main { play }
import ./people { id_of }
import ./subjects

// Returns the names of those who are mailed about anything but an account because of `step`.
fn told_of<E>(step: fn() fails E) -> List<Text> {
  wait(1m)
  since = checkpoint()
  step()
  wait(1m)
  everyone: List<Text> = ["admin", "ann", "hal", "ida", "joe", "sam"]
  everyone.filter(name => {
    since.outgoing_calls("MAIL {name}@example.com")
      .any(it => not it.body.starts_with("An admin has"))
  })
}

test "each step is mailed to those whose turn it is, and never to the subject" with scenarios {
  play(() => {
    cast = Cast()
    filing_again = Server.filing.file(naming([cast.sam.id]))
    expect told_of(() => _ = cast.ann.client.send(filing_again)) == ["admin", "hal", "ida", "joe"]
    expect told_of(() => cast.hear(cast.hal, [1, 2, 3].map(reject))) == ["ann"]
    expect told_of(() => cast.answer([accept(1), accept(2), appeal(3)])) == ["admin", "ida", "joe"]
    expect told_of(() => cast.ida.client.send(cast.assigning(cast.joe))) == ["joe"]
    naming_joe = Server.subjects.add(cast.id, [cast.joe.id])
    expect told_of(() => cast.ann.client.send(naming_joe)) == ["admin", "ida"]
  })
}

test "a notice that was held up isn't sent to someone who has since lost the complaint"
    with scenarios {
  play(() => {
    cast = Cast()
    wait(1m)
    set_peer("smtp", :down)
    second = Cast { ..cast, id: cast.ann.client.send(Server.filing.file(naming([]))) }
    second.name_later(cast.hal, each(Naming.by_member, Naming.by_themselves))
    cast.sam.client.send(Server.people.set_role(cast.ida.id, :member))
    cast.sam.client.send(Server.people.set_disabled(cast.joe.id, true))
    told = told_of(() => {
      set_peer("smtp", :ok)
      wait(30m)
    })

    expect told == ["admin", "sam"]
  })
}

test "a notice has a link, and none of the complaint's words" with scenarios {
  play(() => {
    (cast, since) = (Cast(), checkpoint())
    cast.reach_final_stage()
    wait(1m)
    cast.hear(cast.joe, [reject(3)])
    wait(1m)
    expect last_as_reply(since.outgoing_calls("MAIL ann@example.com")).body.lines() == [
      "Your complaint has its final outcome. To read it, sign in:",
      "",
      "https://app.example/complaints/{cast.id}",
    ]
  })
}

// ## Questions

const asked = "There are questions about your complaint"
const replied = "The member has replied about a complaint"
const no_reply = "The time to reply about a complaint has ended"

// Returns each notice that's mailed during `step` or the minute after, as "NAME: NEWS", in sorted
// order. It fails the test if one has more than its news and the link.
fn notices_from<E>(cast: Cast, step: fn() fails E) -> List<Text> {
  wait(1m)
  since = checkpoint()
  step()
  wait(1m)
  ending = ". To read it, sign in:\n\nhttps://app.example/complaints/{cast.id}\n"
  since.outgoing_calls("MAIL")
    .map(sent => {
      name = sent.text.replace("MAIL ", "").cut('@').0
      Text(
        "{name}: {sent.body.strip_suffix(ending) else panic("a notice says more than it should")}"
      )
    })
    .sorted()
}

test "a round is mailed once to the member, and the reply once to the handler" with scenarios {
  play(() => {
    cast = with_hal()
    expect notices_from(cast, () => { expect cast.ask(cast.hal, [4]) fails _ }).is_empty()
    for _ in 0..2 {
      expect notices_from(cast, () => cast.ask(cast.hal, [1, 3])) == ["ann: {asked}"]
      expect notices_from(cast, () => cast.reply([1, 3])) == ["hal: {replied}"]
    }

    expect notices_from(cast, () => wait(400h)).is_empty()
  })
}

test "the handler is told once when seven days end with no reply, even after a restart"
    with scenarios {
  play(() => {
    cast = with_hal()
    cast.ask(cast.hal, [1])
    expect notices_from(cast, () => {
      wait(72h)
      kill()
      start([])
      wait(96h - 4m)
    }).is_empty()

    // It's now two minutes before the end.
    expect notices_from(cast, () => wait(1m)) == ["hal: {no_reply}"]
    expect notices_from(cast, () => wait(200h)).is_empty()
    expect notices_from(cast, () => cast.reply([1])) == ["hal: {replied}"]
  })
}

test "a second round has its own seven days, which may end while the server is down"
    with scenarios {
  play(() => {
    cast = with_hal()
    cast.ask(cast.hal, [1])
    cast.reply([1])
    wait_for_march(5)
    cast.ask(cast.hal, [1])
    expect notices_from(cast, () => wait_for_march(11)).is_empty()
    expect notices_from(cast, () => {
      kill()
      wait(48h)
      start([])
    }) == ["hal: {no_reply}"]
  })
}

test "a reply or a silence goes to whoever then has the complaint, or else to all who could"
    with scenarios {
  play(() => {
    cast = with_hal()
    cast.ask(cast.hal, [1])
    if each(true, false) {
      cast.name_later(cast.hal, :by_member)
    } else {
      cast.sam.client.send(Server.people.set_role(cast.hal.id, :member))
    }

    is_taken = each(true, false)
    if is_taken { cast.ida.client.send(cast.assigning(cast.ida)) }
    readers: List<Text> = if is_taken { ["ida"] } else { ["admin", "ida", "joe"] }
    if each(true, false) {
      expect notices_from(cast, () => cast.reply([1])) == readers.map(it => Text("{it}: {replied}"))
    } else {
      expect notices_from(cast, () => wait(168h)) == readers.map(it => Text("{it}: {no_reply}"))
    }
  })
}

// ## Outages and refusals

fn mail_comes_back() {
  set_peer("smtp", :ok)
  wait(30m)
}

fn refuse_mail_to(name: Str, code: Int) {
  set_peer_behavior("smtp", Behavior { response: :status(code), path: "{name}@example.com" })
}

fn first_admin() -> Actor {
  client = signed_in("admin")
  Actor { client, id: id_of(client, "admin") }
}

test "the member hears of questions after 84 hours with no mail, and her date doesn't move"
    with scenarios {
  play(() => {
    cast = with_hal()
    wait(1m)
    set_peer("smtp", :down)
    cast.ask(cast.hal, [1])
    reply_by = cast.file().progress.reply_by
    wait(84h)
    expect notices_from(cast, mail_comes_back) == ["ann: {asked}"]
    expect reply_by is not none and cast.file().progress.reply_by == reply_by
  })
}

test "the member hears of questions once her mailbox has room, and others' mail goes meanwhile"
    with scenarios {
  play(() => {
    cast = with_hal()
    wait(1m)
    refuse_mail_to("ann", 552)
    cast.ask(cast.hal, [1])
    reply_by = cast.file().progress.reply_by
    wait(30m)
    expect notices_from(cast, () => cast.hal.client.send(cast.assigning(cast.ida)))
      == ["ida: A complaint has been assigned to you"]
    wait(30m)
    expect notices_from(cast, mail_comes_back) == ["ann: {asked}"]
    expect reply_by is not none and cast.file().progress.reply_by == reply_by
  })
}

test "an admin hears of a stuck complaint after ten days with no mail, unless it then names them"
    with scenarios {
  play(() => {
    (cast, admin) = (Cast(), first_admin())
    for handler in [admin, cast.hal] {
      cast.hear(handler, [1, 2, 3].map(reject))
      cast.answer([1, 2, 3].map(appeal))
    }

    cast.name_later(cast.ida, :by_member)
    wait(1m)
    set_peer("smtp", :down)
    cast.name_later(cast.joe, :by_member)
    wait(120h)
    is_named = each(false, true)
    if is_named { cast.name_later(admin, :by_member) }
    wait(120h)
    expect notices_from(cast, mail_comes_back)
      == if is_named { [] } else { ["admin: No handler is eligible for a complaint"] }
  })
}
