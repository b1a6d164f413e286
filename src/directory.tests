import server/scenarios { TestClient }
import ./main { play }
import ./people
import ./support/accounts { Actor, signed_in }

fn names_found(member: TestClient, words: Str) -> List<Text> {
  member.send(Server.directory.search(words)).map(it => it.person.name)
}

test "handlers are offered at once, and other members by a search" with scenarios {
  play(() => {
    joanna = Actor("Joanna", :member).client
    _ = (Actor("anders", :member), Actor("Hal", :handler), Actor("hannah", :handler))
    expect names_found(joanna, each("", "a")) == ["Ann", "Hal", "hannah"]
    expect names_found(joanna, " AN") == ["Ann", "hannah", "anders"]
  })
}

test "a member is found by their whole name, however short or common it is" with scenarios {
  (name, typed) = each(("Lee", "lee"), ("李", "李"), ("Jo  Reed", "Jo Reed"))
  play(() => {
    admin = signed_in("ann")
    for i in 0..10 {
      admin.send(Server.people.invite("Aileen {i}", "a{i}@example.com", :member))
    }

    admin.send(Server.people.invite(name, "sought@example.com", :member))
    expect names_found(admin, typed).first() == name
  })
}
