import calls { Seen }
import server/access_test { Customer }
import server/scenarios { TestClient, anonymous }
import server/two_worlds
import ../share/procedure { Question, Reply }
import ./asking
import ./assigning { Assignment }
import ./deciding
import ./filing { NewComplaint }
import ./lists
import ./main { play }
import ./notes
import ./people
import ./stuck
import ./support/accounts { Actor, id_of, joined, signed_in }
import ./support/cases { Naming, about_bea }
import ./support/samples { accept, appeal, attaching, naming, reject, uphold }

// This finds each export by itself, and fails if one lets a member see or change what's another's,
// or use what's only for handlers or admins.
test "each route keeps users apart" with scenarios {
  set_time_limit(5m)
  access_test.run(play, set_up_users, [
    :shared("/_calls/account/join"),
    :shared("/_calls/reset/*"),

    // A complaint can be about anyone.
    :shared("/_calls/directory/search"),
    :shared_input("POST /_calls/subjects/add", "person_ids"),
  ])
}

// ## Secrets
// Each of these plays a scene twice, changing only a secret, and fails if any route then sends an
// outsider something different.

test "not even an admin can tell that there's a complaint about them" with scenarios {
  set_time_limit(5m)
  two_worlds.run(play, worlds => {
    (mia, hal, bea) = (Actor("Mia", :member), Actor("Hal", :handler), Actor("Bea", :admin))

    // A server's first upload takes a few milliseconds longer, so both worlds get that over with.
    reach_first_appeal(mia.client, bea, mia.client.send(Server.filing.file(naming([]))), "mia")
    _ = worlds.secretly(owner: mia.client, outsiders: [bea.client, anonymous()], () => {
      reply = mia.client.post_call(Server.filing.file(naming([bea.id])))
      reach_first_appeal(mia.client, hal, mia.client.send(Server.lists.mine())[0].id, "mia")
      reply
    })

    // Bea then handles a later complaint, whose reference mustn't show that one came before it.
    reach_first_appeal(mia.client, bea, mia.client.send(Server.filing.file(naming([]))), "mia")
  })
}

test "an admin can't tell that a complaint about them is stuck, even if they left it so"
    with scenarios {
  set_time_limit(5m)
  two_worlds.run(play, worlds => {
    (cy, hal, bea) = (Actor("Cy", :admin), Actor("Hal", :handler), Actor("Bea", :admin))
    ann_id = id_of(bea.client, "ann")
    reach_first_appeal(cy.client, hal, cy.client.send(Server.filing.file(naming([]))), "cy")
    _ = worlds.secretly(owner: cy.client, outsiders: [bea.client], () => {
      cy.client.post_call(Server.filing.file(naming([bea.id, ann_id])))
    })

    bea.set_role(hal, :member)
    _ = bea.client.send(Server.stuck.list())
  })
}

test "someone who is named later, or steps aside, can't tell what becomes of the complaint"
    with scenarios {
  set_time_limit(5m)
  how = each(Naming.by_member, Naming.by_themselves)
  two_worlds.run(play, worlds => {
    (cast, shed) = about_bea()
    kim = Actor("Kim", :admin)
    kim.client.send(Server.notes.add(shed.id, "This may be about me."))
    shed.hear(kim, [1, 2, 3].map(reject))
    shed.name_later(kim, how)
    cast.mia.client.send(attaching(shed.id, "%PDF-1.4 the first upload is slower"))
    _ = worlds.secretly(owner: cast.mia.client, outsiders: [kim.client], () => {
      reply = cast.mia.client.post_call(attaching(shed.id, "%PDF-1.4 what Kim did"))
      shed.answer([accept(1), appeal(2), appeal(3)])
      shed.take_as(cast.ida)
      shed.ask_twice(cast.ida, [2])
      shed.hear(cast.ida, [2, 3].map(uphold))
      shed.answer([2, 3].map(accept))
      reply
    })

    _ = kim.client.post_call(attaching(shed.id, "%PDF-1.4"))
    _ = kim.client.get("/evidence/{shed.id}/2")
  })
}

test "nobody else can tell that a handler has written a note" with scenarios {
  set_time_limit(5m)
  two_worlds.run(play, worlds => {
    (cast, shed) = about_bea()
    _ = worlds.secretly(
      owner: cast.hal.client,
      outsiders: [cast.mia.client, cast.ida.client, cast.ann.client],
      () => cast.hal.client.post_call(Server.notes.add(shed.id, "I doubt it.")),
    )
    for outsider in [cast.mia.client, cast.ida.client, cast.ann.client] {
      _ = outsider.post_call(attaching(shed.id, "%PDF-1.4"))
    }

    shed.take_as(cast.hal)
    shed.ask(cast.hal, [1])
    shed.reply([1])
    shed.hear(cast.hal, [1, 2, 3].map(reject))
    shed.answer([1, 2, 3].map(appeal))
  })
}

test "only an admin can tell what a member's email address is" with scenarios {
  set_time_limit(5m)
  two_worlds.run(play, worlds => {
    (admin, bo) = (signed_in("ann"), Actor("Bo", :member).client)
    _ = worlds.secretly_either(
      owner: admin,
      outsiders: [bo, anonymous()],
      () => admin.post_call(Server.people.invite("Mia", "mia@example.com", :member)),
      () => admin.post_call(Server.people.invite("Mia", "amy@example.com", :member)),
    )
    id = bo.send(Server.filing.file(naming([])))
    for outsider in [bo, anonymous()] { _ = outsider.post_call(attaching(id, "%PDF-1.4")) }
    reach_first_appeal(bo, Actor("Hal", :handler), id, "bo")
  })
}

// ## Set-up

// This is called for each of two members, on one server.
fn set_up_users(name: Str) -> Customer {
  (user, signed_out, admin) = (joined(name), joined("old-{name}"), signed_in("ann"))
  expect signed_out.post("/_calls/sign_out", "").status() == 204

  // Handlers are known to every member, so their names mustn't count as this one's data.
  (handler, leaver) = (
    Actor("handler-{name.first_bytes(1)}", :handler),
    Actor("leaver-{name.first_bytes(1)}", :handler),
  )

  id = user.send(Server.filing.file(NewComplaint {
    ..naming([handler.id]),
    title: "{name}'s shed",
  }))

  reach_first_appeal(user, leaver, id, name)
  Customer {
    people: [user],
    staff: [copy admin, copy handler.client],  // They may see every user's data.
    staff_only: [
      "/_calls/people/*", "/_calls/notes/*", "/_calls/subjects/add_myself",
      "/_calls/assigning/assign", "/_calls/asking/ask", "/_calls/deciding/issue_findings",
      "/_calls/stuck/*",
    ],
    refused: [
      (signed_out, "/_calls/account/me"),
      (handler.client, "/_calls/people/*"),
      (handler.client, "/_calls/stuck/*"),
    ],
    leavers: [(leaver.client, admin.new_call(Server.people.set_disabled(leaver.id, true)))],
  }
}

// The access test knows whose a text is by the `name` in it.
fn reach_first_appeal(member: TestClient, handler: Actor, id: Text, name: Str) {
  member.send(attaching(id, "%PDF-1.4 {name}'s receipt"))
  unassigned = Seen.of(Assignment { id, stage: 1, handler_id: none })
  handler.client.send(Server.assigning.assign(unassigned, handler.id))
  handler.client.send(Server.notes.add(id, "I doubt what {name} says."))
  handler.client.send(Server.asking.ask(id, Seen.of(1), Seen.of(1), [
    Question { number: 1, text: "When, {name}?" },
  ]))
  member.send(Server.asking.send_replies(id, Seen.of(1), [
    Reply { number: 1, text: "In May, says {name}." },
  ]))
  rulings = [uphold(1), reject(2), reject(3)]
  handler.client.send(Server.deciding.issue_findings(id, Seen.of(1), rulings, Seen.of(1)))
  member.send(Server.deciding.answer_findings(id, Seen.of(1), [accept(1), appeal(2), appeal(3)]))
}
