import server/scenarios { TestClient }
import ./main { play }
import ./people
import ./support/accounts { Actor, signed_in }
import ./support/cast { Cast }

fn names_found(member: TestClient, words: Str) -> List<Text> {
  member.send(Server.directory.search(words)).map(it => it.person.name)
}

test "handlers are offered at once, and other members by a search" with scenarios {
  play(() => {
    joanna = Actor("Joanna", :member).client
    _ = (Actor("anders", :member), Actor("Hal", :handler), Actor("hannah", :handler))
    expect names_found(joanna, each("", "a")) == ["Ann", "Hal", "hannah"]
    expect names_found(joanna, " AN") == ["Ann", "hannah", "anders"]
  })
}

test "a member is found by their whole name, however short or common it is" with scenarios {
  (name, typed) = each(("Lee", "lee"), ("李", "李"), ("Jo  Reed", "Jo Reed"))
  play(() => {
    admin = signed_in("ann")
    for i in 0..10 {
      admin.send(Server.people.invite("Aileen {i}", "a{i}@example.com", :member))
    }

    admin.send(Server.people.invite(name, "sought@example.com", :member))
    expect names_found(admin, typed).first() == name
  })
}

test "a search offers the first ten other members, in order, once two characters are typed"
    with scenarios {
  play(() => {
    cast = Cast(bea: :member)
    lees = List.filled_by(12, i => Text("Lee {(i + 1).zero_pad(2)}"))
    for i, name in reverse lees {
      cast.ann.client.send(Server.people.invite(name, "lee{i}@example.com", :member))
    }

    expect names_found(cast.mia.client, "l") == ["Hal"]
    expect names_found(cast.mia.client, "le") == lees[..10]
    expect names_found(cast.mia.client, "lee 12") == ["Lee 12"]
  })
}
