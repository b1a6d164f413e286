import tasks
import test_tabs { css }
import server/scenarios { wait }
import ./filing { NewComplaint }
import ./main { play }
import ./support/accounts { Actor }
import ./support/cases { Case, about_bea, at_final_stage, with_hal }
import ./support/cast { wait_for_march }
import ./support/samples { accept, mias_complaint, naming, reject }

test "an appeal is offered only to eligible handlers, and then listed for the one who takes it"
    with scenarios, test_tabs {
  play(() => {
    (cast, shed) = at_final_stage()
    for other in [cast.hal, cast.ida, cast.bea] {
      expect other.client.open_tab("/").count(css(".summary")) == 0
    }

    joe = cast.joe.client.open_tab("/")
    expect joe.texts(css("#free small")) == ["Mia · Mar 1, 2027 · Stage 3, due Mar 15"]
    expect joe.count(css("#with-me h3")) == 0
    shed.take_as(cast.joe)
    joe.reload()
    expect joe.texts(css("#with-me h3")) == ["The shed"] and joe.count(css("#free h3")) == 0
  })
}

test "a member sees when it's their turn, and nobody else's complaints" with scenarios, test_tabs {
  play(() => {
    (cast, shed) = about_bea()
    shed.hear(cast.hal, [1, 2, 3].map(reject))
    mia = cast.mia.client.open_tab("/")
    expect mia.is_visible("Your answer is needed") and mia.count(css(".mark.open")) == 3
    expect Actor("Bo", :member).client.send(Server.lists.desk()).is_empty()
  })
}

test "each point is marked by how it was settled" with scenarios, test_tabs {
  play(() => {
    (cast, _) = at_final_stage()
    mia = cast.mia.client.open_tab("/")
    expect mia.attribute(css(".mark.upheld"), "aria-label") == "Point 1 is upheld"
    expect mia.attribute(css(".mark.rejected"), "aria-label") == "Point 2 is rejected"
    expect mia.attribute(css(".mark.open"), "aria-label") == "Point 3 is open"
  })
}

fn another(member: Actor, title: Str) -> Case {
  wait(1h)
  Case(member, NewComplaint { ..naming([]), title })
}

test "the desk's rows and figures leave out a complaint that names the handler"
    with scenarios, test_tabs {
  play(() => {
    (cast, _) = at_final_stage()
    wait(360h)
    gate = another(cast.mia, "The gate")
    gate.hear(cast.hal, [1, 2, 3].map(reject))
    gate.answer([1, 2, 3].map(accept))
    another(cast.mia, "The tap").take_as(cast.ida)
    _ = another(cast.mia, "The path")

    (hal, bea) = (cast.hal.client.open_tab("/desk"), cast.bea.client.open_tab("/desk"))
    expect hal.texts(css(".row-link")) == ["The path", "The tap", "The gate", "The shed"]
    expect hal.texts(css("td .badge"))
      == ["Needs a handler", "With Ida", "Closed", "Needs a handler, overdue"]
    expect hal.texts(css(".stats dd")) == ["3", "2", "1", "1 of 5"]
    expect bea.texts(css(".row-link")) == ["The path", "The tap", "The gate"]
    expect bea.texts(css(".stats dd")) == ["2", "1", "0", "0 of 3"]
    expect cast.mia.client.open_tab("/desk").is_visible("There are no complaints here for you.")
  })
}

test "a handler is offered the longest wait first, and their own complaint isn't on their desk"
    with scenarios, test_tabs {
  play(() => {
    (cast, _) = about_bea()
    _ = another(cast.mia, "The gate")
    _ = another(cast.hal, "Hal's own")
    hal = cast.hal.client.open_tab("/")
    expect hal.texts(css("#free h3")) == ["The shed", "The gate"]
    expect hal.texts(css("#mine h3")) == ["Hal's own"]
    hal.click("Desk")
    expect hal.texts(css(".row-link")) == ["The gate", "The shed"]
  })
}

test "while a round is open, the lists say so, unless the complaint needs a handler"
    with scenarios, test_tabs {
  play(() => {
    (cast, shed) = with_hal()
    another(cast.mia, "The tap").take_as(cast.ida)
    gate = another(cast.mia, "The gate")
    gate.take_as(cast.hal)
    wait_for_march(3)
    shed.ask(cast.hal, [1])
    gate.ask(cast.hal, [1])
    gate.name_later(cast.hal)

    mia = cast.mia.client.open_tab("/")
    expect mia.texts(css("#mine .badge"))
      == ["Your reply is needed", "With Ida", "Your reply is needed"]
    expect mia.texts(css("#mine small"))[2] == "Mar 1, 2027 · Stage 1, reply by Mar 10"

    joe = cast.joe.client.open_tab("/desk")
    expect joe.texts(css("td .badge")) == ["Needs a handler", "With Ida", "Waiting for a reply"]
    joe.click("Filter by Status")
    joe.click("Waiting for a reply")
    expect joe.texts(css(".row-link")) == ["The shed"]

    shed.reply([1])
    wait_for_march(10)
    expect cast.mia.client.open_tab("/").texts(css("#mine .badge"))
      == ["Needs a handler", "With Ida", "With Hal"]
  })
}

test "a complaint that was overdue when it was asked about is still listed as overdue"
    with scenarios, test_tabs {
  play(() => {
    (cast, shed) = with_hal()
    wait_for_march(16)
    shed.ask(cast.hal, [1])
    desk = cast.ida.client.open_tab("/desk")
    expect desk.texts(css("td .badge")) == ["Waiting for a reply, overdue"]
    expect desk.texts(css(".stats dd")) == ["1", "0", "1", "0 of 0"]
    expect cast.mia.client.open_tab("/").is_visible("Your reply is needed")
  })
}

// Complaints are never removed, so whatever goes through them all has to take one at a time.
test "the memory that a list takes doesn't grow with what its complaints say" {
  point = Point { grievance: "x".repeat(each(1, 4_000)), remedy: "Mend it." }
  var db = state.empty_state()
  db.names.put("mia", "Mia")
  for number in 0..200 {
    db.put_complaint("{number}", mias_complaint(List.filled(20, point)))
  }

  (mia, now) = (backend.fake_user("mia"), Moment.epoch())
  expect tasks.isolated(limits: tasks.Limits { memory: 4 << 20 }, () => mine(mia, db, now).size)
    == 200
}
