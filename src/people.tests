import test_tabs { css }
import server/scenarios { anonymous, checkpoint }
import ./account
import ./case_file
import ./main { play }
import ./people
import ./reset
import ./subjects
import ./support/accounts { Actor, first_admin, id_of, signed_in }
import ./support/cases { about_bea }
import ./support/cast { Cast }
import ./support/inbox { invitation_to, mail_from, mailed_code }

test "an admin invites a handler, demotes them, and disables them" with scenarios, test_tabs {
  play(() => {
    (office, since) = (signed_in("ann").open_tab("/"), checkpoint())
    office.click("People")
    office.click("Invite someone")
    office.type("Their name", "Hal")
    office.type("Their email", "hal@example.com")
    office.type("Their role", "Handler")
    office.click("Invite")
    expect office.has_text(css(".alert"), "and you have 1.")
    anonymous().send(Server.reset.set_password(mailed_code("hal", since), "a-password"))

    hal = signed_in("hal")
    expect hal.send(Server.account.me()).role == :handler
    office.click("Change hal@example.com")
    office.click("Make member")
    expect hal.send(Server.account.me()).role == :member
    office.click("Change hal@example.com")
    office.click("Disable")
    expect hal.send(Server.account.me()) fails e and e.kind is :signed_out
  })
}

test "a handler can't list, invite, promote or disable anyone" with scenarios {
  play(() => {
    (hal, bo) = (Actor("Hal", :handler).client, Actor("Bo", :member))
    inviting = Server.people.invite("Cy", "cy@example.com", :member)
    expect hal.send(inviting) fails e and e.kind is :forbidden
    expect hal.send(Server.people.list()) fails e and e.kind is :forbidden
    expect hal.send(Server.people.set_role(bo.id, :handler)) fails e and e.kind is :forbidden
    expect hal.send(Server.people.set_disabled(bo.id, true)) fails e and e.kind is :forbidden
  })
}

test "an admin can disable another, even the first, but not themselves" with scenarios {
  play(() => {
    (ann, bea) = (first_admin(), Actor("Bea", :admin))
    bea.set_disabled(ann, true)
    expect ann.client.send(Server.people.list()) fails e and e.kind is :signed_out
    expect bea.set_disabled(bea, true) fails e and e.kind is :forbidden
  })
}

test "inviting someone again doesn't change whom a complaint says it's about" with scenarios {
  play(() => {
    (cast, shed) = about_bea()
    cast.bea.client.send(Server.people.invite("Kim", "kim@example.com", :member))
    cast.mia.client.send(Server.subjects.add(shed.id, [id_of(cast.bea.client, "kim")]))
    renaming = cast.bea.client.post_call(Server.people.invite("Ida", "kim@example.com", :member))
    expect shed.file().subjects == ["Bea", "Kim"]
    expect renaming.status() == 400 and renaming.contains("was invited as Kim")

    kim = Actor("Kim", :handler).client
    expect kim.send(Server.case_file.open(shed.id)) fails e and e.kind is :not_found
  })
}

test "an invitation that was disabled has to be sent again" with scenarios {
  play(() => {
    (ann, since) = (Cast(bea: :member).ann.client, checkpoint())
    inviting = Server.people.invite("Kim", "kim@example.com", :handler)
    ann.send(inviting)
    old_code = mailed_code("kim", since)
    for is_disabled in [true, false] {
      ann.send(Server.people.set_disabled(id_of(ann, "kim"), is_disabled))
    }

    expect anonymous().send(Server.reset.set_password(old_code, "a-password")) fails e
      and e.message == "This link has been used or has expired."
    expect mail_from(() => ann.send(inviting)) == [invitation_to("kim")]
    anonymous().send(Server.reset.set_password(mailed_code("kim", since), "a-password"))
    expect signed_in("kim").send(Server.account.me()).role == :handler
  })
}
