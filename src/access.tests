import calls { Seen }
import server/access_test { Customer }
import server/scenarios { TestClient, anonymous }
import server/two_worlds
import ./account { joined, signed_in }
import ./assigning { Assignment }
import ./cast { naming }
import ./complaint { accept, appeal, reject, uphold }
import ./deciding
import ./evidence { attaching }
import ./filing { NewComplaint }
import ./main { play }
import ./notes
import ./people { invited }

// This fails if a user can see or change what's another's, or use what's only for staff. It finds
// each export by itself, so keep it when you replace the example. If the app is meant to share
// something, list that here.
test "each route keeps users apart" with scenarios {
  set_time_limit(5m)
  access_test.run(play, set_up_users, [
    :shared("/_calls/account/join"),
    :shared("/_calls/reset/*"),

    // A complaint can be about anyone.
    :shared("/_calls/directory/search"),
    :shared_input("POST /_calls/subjects/add", "person_ids"),
  ])
}

// The test above lets a `:shared` route send anything. This one plays a scene twice, changing only
// a secret, and fails if any route then sends an outsider something different. Copy it for each
// thing that your app hides, such as a private title or a bid.
test "only an admin can tell what a member's email address is" with scenarios {
  set_time_limit(5m)
  two_worlds.run(play, worlds => {
    (admin, (bo, _)) = (signed_in("admin"), invited("bo"))
    _ = worlds.secretly_either(
      owner: admin,
      outsiders: [bo, anonymous()],
      () => admin.post_call(Server.people.invite("Ann", "ann@example.com", :member)),
      () => admin.post_call(Server.people.invite("Ann", "amy@example.com", :member)),
    )
  })
}

// This is called for each of two users, on one server. If the test can't make an export work, it
// prints a line to add here, and a release waits for that.
fn set_up_users(name: Str) -> Customer {
  (user, signed_out, admin) = (joined(name), joined("old-{name}"), signed_in("admin"))
  expect signed_out.post("/_calls/sign_out", "").status() == 204

  // Handlers are known to every member, so their names mustn't count as this one's data.
  ((handler, handler_id), (leaver, leaver_id)) = (
    invited("handler-{name.first_bytes(1)}", :handler),
    invited("leaver-{name.first_bytes(1)}", :handler),
  )

  id = user.send(Server.filing.file(NewComplaint {
    ..naming([handler_id]),
    title: "{name}'s shed",
  }))

  leaver.send(
    Server.assigning.assign(Seen.of(Assignment { id, stage: 1, handler_id: none }), leaver_id)
  )
  user.send(attaching(id, "%PDF-1.4 {name}'s receipt"))
  leaver.send(Server.notes.add(id, "I doubt what {name} says."))
  leaver.send(Server.deciding.issue_findings(id, Seen.of(1), [uphold(1), reject(2), reject(3)]))
  user.send(Server.deciding.answer_findings(id, Seen.of(1), [accept(1), appeal(2), appeal(3)]))
  Customer {
    people: [user],
    staff: [copy admin, copy handler],  // They may see every user's data.
    staff_only: [
      "/_calls/people/*", "/_calls/notes/*", "/_calls/subjects/add_myself",
      "/_calls/assigning/assign", "/_calls/deciding/issue_findings",
    ],
    refused: [(signed_out, "/_calls/account/me"), (handler, "/_calls/people/*")],
    leavers: [(leaver, admin.new_call(Server.people.set_disabled(leaver_id, true)))],
  }
}
