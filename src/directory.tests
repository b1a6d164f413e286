import server/scenarios { TestClient }
import ./main { play }
import ./people
import ./support/accounts { invited, signed_in }

fn names_found(member: TestClient, words: Str) -> List<Text> {
  member.send(Server.directory.search(words)).map(it => it.person.name)
}

test "handlers are offered at once, and other members by a search" with scenarios {
  play(() => {
    ((ann, _), _, _) = (invited("ann"), invited("anders"), invited("hannah", :handler))
    expect names_found(ann, each("", "a")) == ["Admin", "hannah"]
    expect names_found(ann, " AN") == ["hannah", "anders"]
  })
}

test "a member is found by their whole name, however short or common it is" with scenarios {
  (name, typed) = each(("Lee", "lee"), ("李", "李"), ("Jo  Reed", "Jo Reed"))
  play(() => {
    admin = signed_in("admin")
    for i in 0..10 {
      admin.send(Server.people.invite("Aileen {i}", "a{i}@example.com", :member))
    }

    admin.send(Server.people.invite(name, "sought@example.com", :member))
    expect names_found(admin, typed).first() == name
  })
}
