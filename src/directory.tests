import server/scenarios { TestClient }
import ./main { play }
import ./people { invited }

fn names_found(member: TestClient, words: Str) -> List<Text> {
  member.send(Server.directory.search(words)).map(it => it.person.name)
}

test "handlers are offered at once, and other members by a search" with scenarios {
  play(() => {
    ((ann, _), _, _) = (invited("ann"), invited("anders"), invited("hannah", :handler))
    expect names_found(ann, each("", "a")) == ["Admin", "hannah"]
    expect names_found(ann, " AN") == ["hannah", "anders"]
  })
}
