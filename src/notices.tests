import server/scenarios { checkpoint, last_as_reply, set_peer, wait }
import ./cast { Cast, Naming, naming }
import ./complaint { accept, appeal, reject }
import ./filing
import ./main { play }
import ./people
import ./subjects

// Returns the names of those who are mailed about anything but an account because of `step`.
fn told_of<E>(step: fn() fails E) -> List<Text> {
  wait(1m)
  since = checkpoint()
  step()
  wait(1m)
  everyone: List<Text> = ["admin", "ann", "hal", "ida", "joe", "sam"]
  everyone.filter(name => {
    since.outgoing_calls("MAIL {name}@example.com")
      .any(it => not it.body.starts_with("An admin has"))
  })
}

test "each step is mailed to those whose turn it is, and never to the subject" with scenarios {
  play(() => {
    cast = Cast()
    filing_again = Server.filing.file(naming([cast.sam.id]))
    expect told_of(() => _ = cast.ann.client.send(filing_again)) == ["admin", "hal", "ida", "joe"]
    expect told_of(() => cast.hear(cast.hal, [1, 2, 3].map(reject))) == ["ann"]
    expect told_of(() => cast.answer([accept(1), accept(2), appeal(3)])) == ["admin", "ida", "joe"]
    expect told_of(() => cast.ida.client.send(cast.assigning(cast.joe))) == ["joe"]
    naming_joe = Server.subjects.add(cast.id, [cast.joe.id])
    expect told_of(() => cast.ann.client.send(naming_joe)) == ["admin", "ida"]
  })
}

test "a notice that was held up isn't sent to someone who has since lost the complaint"
    with scenarios {
  play(() => {
    cast = Cast()
    wait(1m)
    set_peer("smtp", :down)
    second = Cast { ..cast, id: cast.ann.client.send(Server.filing.file(naming([]))) }
    second.name_later(cast.hal, each(Naming.by_member, Naming.by_themselves))
    cast.sam.client.send(Server.people.set_role(cast.ida.id, :member))
    cast.sam.client.send(Server.people.set_disabled(cast.joe.id, true))
    told = told_of(() => {
      set_peer("smtp", :ok)
      wait(30m)
    })

    expect told == ["admin", "sam"]
  })
}

test "a notice has a link, and none of the complaint's words" with scenarios {
  play(() => {
    (cast, since) = (Cast(), checkpoint())
    cast.reach_final_stage()
    wait(1m)
    cast.hear(cast.joe, [reject(3)])
    wait(1m)
    expect last_as_reply(since.outgoing_calls("MAIL ann@example.com")).body.lines() == [
      "Your complaint has its final outcome. To read it, sign in:",
      "",
      "https://app.example/complaints/{cast.id}",
    ]
  })
}
