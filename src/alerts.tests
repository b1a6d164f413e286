import server/scenarios { checkpoint, kill, set_peer, start, wait }
import ./cast { naming }
import ./club { Club }
import ./filing
import ./main { play }
import ./names { take_it }
import ./people

// Returns each mail that `step` leads to, as its recipient and then its text, in sorted order.
fn mail_from<E>(step: fn() fails E) -> List<(Text, Text)> {
  wait(1m)
  since = checkpoint()
  step()
  wait(1m)
  since.outgoing_calls("MAIL")
    .map(sent => {
      mailbox = (sent.text.strip_prefix("MAIL ") else panic("not a mail")).cut('@').0
      (Text(mailbox), if sent.body.contains("/reset#") { invitation } else { copy sent.body })
    })
    .sorted()
}

const invitation: Text = "(an invitation)"

fn alerts(mailboxes: [Str], change: Str, person: Str, by: Str = "Admin") -> List<(Text, Text)> {
  text: Text = "An admin has {change}.\n\nPerson: {person}\nDone by: {by}\n"
  mailboxes.map(mailbox => (Text(mailbox), copy text))
}

const invited_handler = "invited someone as a handler"

test "the other handlers and admins are told when an admin invites a handler" with scenarios {
  play(() => {
    admin = Club().admin.client
    inviting_bob = Server.people.invite("Bob Jones", "bob@example.com", :handler)
    told = alerts(["bea", "hal", "sam1", "sam2"], invited_handler, "Bob Jones")
    expect mail_from(() => admin.send(inviting_bob)) == (told + [("bob", invitation)]).sorted()
    expect mail_from(() => admin.send(inviting_bob)) == [("bob", invitation)]

    inviting_cy = Server.people.invite("Cy", "cy@example.com", :member)
    expect mail_from(() => admin.send(inviting_cy)) == [("cy", invitation)]
  })
}

test "whoever is demoted or disabled is told too, whether or not there's a complaint"
    with scenarios {
  play(() => {
    Club { admin, bea, hal, mia, .. } = Club()
    if each(false, true) {
      take_it(hal, mia.client.send(Server.filing.file(naming([admin.id, bea.id]))))
    }

    demoting = Server.people.set_role(hal.id, :member)
    expect mail_from(() => admin.client.send(demoting))
      == alerts(["bea", "hal", "sam1", "sam2"], "changed a role from handler to member", "Hal")
    expect mail_from(() => admin.client.send(demoting)).is_empty()
    expect mail_from(() => admin.client.send(Server.people.set_disabled(mia.id, true)))
      == alerts(["bea", "mia", "sam1", "sam2"], "disabled an account", "Mia")
  })
}

test "disabling someone doesn't stop an email that they were due, nor does an outage or a restart"
    with scenarios {
  play(() => {
    club = Club()
    wait(1m)
    set_peer("smtp", :down)
    club.admin.client.send(Server.people.invite("Bob Jones", "bob@example.com", :handler))
    club.admin.client.send(Server.people.set_disabled(club.bea.id, true))
    wait(each(1m, 100h))
    sent = mail_from(() => {
      kill()
      start([])
      set_peer("smtp", :ok)
      wait(30m)
    })

    expect sent.filter(it => it.0 == "bea")
      == alerts(["bea"], "disabled an account", "Bea")
        + alerts(["bea"], invited_handler, "Bob Jones")
  })
}
