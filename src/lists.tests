import test_tabs { css }
import server/scenarios
import ./cast { Actor, Cast }
import ./complaint { reject }
import ./main { play }

test "an appeal is offered only to eligible handlers, and then listed for the one who takes it"
    with scenarios, test_tabs {
  play(() => {
    cast = Cast()
    cast.reach_final_stage()
    for other in [cast.hal, cast.ida, cast.sam] {
      expect other.client.open_tab("/").count(css(".summary")) == 0
    }

    joe = cast.joe.client.open_tab("/")
    expect joe.texts(css("#free small")) == ["ann · Mar 1, 2027 · Stage 3, due Mar 15"]
    expect joe.count(css("#with-me h3")) == 0
    cast.joe.client.send(cast.assigning(cast.joe))
    joe.reload()
    expect joe.texts(css("#with-me h3")) == ["The shed"] and joe.count(css("#free h3")) == 0
  })
}

test "a member sees when it's their turn, and nobody else's complaints" with scenarios, test_tabs {
  play(() => {
    cast = Cast()
    cast.hear(cast.hal, [1, 2, 3].map(reject))
    ann = cast.ann.client.open_tab("/")
    expect ann.is_visible("Your answer is needed") and ann.count(css(".mark.open")) == 3
    expect Actor("bo", :member).client.send(Server.lists.desk()).is_empty()
  })
}

test "each point is marked by how it was settled" with scenarios, test_tabs {
  play(() => {
    cast = Cast()
    cast.reach_final_stage()
    ann = cast.ann.client.open_tab("/")
    expect ann.attribute(css(".mark.upheld"), "aria-label") == "Point 1 is upheld"
    expect ann.attribute(css(".mark.rejected"), "aria-label") == "Point 2 is rejected"
    expect ann.attribute(css(".mark.open"), "aria-label") == "Point 3 is open"
  })
}
