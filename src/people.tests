import test_tabs { css }
import server/scenarios { anonymous, checkpoint }
import ./account
import ./case_file
import ./main { play }
import ./people
import ./reset
import ./subjects
import ./support/accounts { id_of, invited, mailed_code, signed_in }
import ./support/cast { Cast }

test "an admin invites a handler, demotes them, and disables them" with scenarios, test_tabs {
  play(() => {
    (office, since) = (signed_in("admin").open_tab("/"), checkpoint())
    office.click("People")
    office.click("Invite someone")
    office.type("Their name", "ann")
    office.type("Their email", "ann@example.com")
    office.type("Their role", "Handler")
    office.click("Invite")
    expect office.has_text(css(".alert"), "and you have 1.")
    anonymous().send(Server.reset.set_password(mailed_code("ann", since), "a-password"))

    ann = signed_in("ann")
    expect ann.send(Server.account.me()).role == :handler
    office.click("Change ann@example.com")
    office.click("Make member")
    expect ann.send(Server.account.me()).role == :member
    office.click("Change ann@example.com")
    office.click("Disable")
    expect ann.send(Server.account.me()) fails e and e.kind is :signed_out
  })
}

test "a handler can't list, invite, promote or disable anyone" with scenarios {
  play(() => {
    ((ann, _), (_, bo_id)) = (invited("ann", :handler), invited("bo"))
    inviting = Server.people.invite("cy", "cy@example.com", :member)
    expect ann.send(inviting) fails e and e.kind is :forbidden
    expect ann.send(Server.people.list()) fails e and e.kind is :forbidden
    expect ann.send(Server.people.set_role(bo_id, :handler)) fails e and e.kind is :forbidden
    expect ann.send(Server.people.set_disabled(bo_id, true)) fails e and e.kind is :forbidden
  })
}

test "an admin can disable another, even the first, but not themselves" with scenarios {
  play(() => {
    ((ann, ann_id), first) = (invited("ann", :admin), signed_in("admin"))
    ann.send(Server.people.set_disabled(id_of(ann, "admin"), true))
    expect first.send(Server.people.list()) fails e and e.kind is :signed_out
    expect ann.send(Server.people.set_disabled(ann_id, true)) fails e and e.kind is :forbidden
  })
}

test "inviting someone again doesn't change whom a complaint says it's about" with scenarios {
  play(() => {
    cast = Cast()
    cast.sam.client.send(Server.people.invite("kim", "kim@example.com", :member))
    cast.ann.client.send(Server.subjects.add(cast.id, [id_of(cast.sam.client, "kim")]))
    renaming = cast.sam.client.post_call(Server.people.invite("ida", "kim@example.com", :member))
    expect cast.ann.client.send(Server.case_file.open(cast.id)).subjects == ["sam", "kim"]
    expect renaming.status() == 400 and renaming.contains("was invited as kim")

    (kim, _) = invited("kim", :handler)
    expect kim.send(Server.case_file.open(cast.id)) fails e and e.kind is :not_found
  })
}
