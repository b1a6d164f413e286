import test_tabs { css }
import server/scenarios { anonymous, kill, start, wait }
import ./case_file
import ./lists
import ./main { play }
import ./support/accounts { Actor, joined }
import ./support/forms { begin_complaint, write_point }
import ./support/samples { about_the_shed, naming }

test "a member's complaints are listed newest first, and only for them" with scenarios, test_tabs {
  play(() => {
    mia = joined("mia")
    _ = mia.send(Server.filing.file(about_the_shed()))
    wait(1m)
    tab = begin_complaint(mia)
    tab.click("Send complaint")
    tab.click("Send it")
    tab.visit("/")
    expect tab.texts(css("#mine h3")) == ["The gate", "The shed"]
    expect joined("bo").send(Server.lists.mine()).is_empty()
  })
}

test "a blank point is explained, and an unsent complaint survives a reload"
    with scenarios, test_tabs {
  play(() => {
    tab = begin_complaint(joined("mia"))
    tab.click("Add another point")
    write_point(tab, 2, "It squeaks.")
    wait(5s)
    tab.reload()
    expect tab.value("What went wrong? Point 2") == "It squeaks."
    write_point(tab, 1, " ")
    tab.click("Send complaint")
    expect tab.is_visible("Say what went wrong, in up to 4,000 characters.")
  })
}

test "a complaint needs an account, and from 1 to 20 points" with scenarios {
  play(() => {
    expect anonymous().send(Server.filing.file(about_the_shed())) fails e and e.kind is :signed_out
    (mia, count) = (joined("mia"), each(0, 1, 20, 21))
    points = List.filled(count, NewPoint { grievance: "It leaks.", remedy: "Mend it." })
    call = Server.filing.file(NewComplaint { ..about_the_shed(), points })
    if count is 1 | 20 {
      _ = mia.send(call)
    } else {
      expect mia.send(call) fails e and e.message == "A complaint needs from 1 to 20 points."
    }
  })
}

table Part  | field: Str                         | limit: Int | refusal: Str {
  title     | "Title"                            | 120        | "Give it a title of up to 120 characters."
  grievance | "What went wrong? Point 1"         | 4_000      | "Say what went wrong, in up to 4,000 characters."
  remedy    | "What would put it right? Point 1" | 1_000      | "Say what should be done, in up to 1,000 characters."
}

test "each part of a complaint can be as many characters as its limit, and no more"
    with scenarios, test_tabs {
  play(() => {
    mia = joined("mia")
    (tab, too_long) = (mia.open_tab("/new"), each(Part.title, Part.grievance, Part.remedy))
    for part in Part.all { tab.type(part.field, "é".repeat(part.limit)) }
    tab.type(too_long.field, "é".repeat(too_long.limit + 1))
    tab.click("Send complaint")
    expect tab.is_visible(too_long.refusal) and mia.send(Server.lists.mine()).is_empty()

    tab.type(too_long.field, "é".repeat(too_long.limit))
    tab.click("Send complaint")
    tab.click("Send it")
    saved = mia.send(Server.case_file.open(mia.send(Server.lists.mine())[0].id))
    expect [saved.title, saved.points[0].grievance, saved.points[0].remedy]
      == Part.all.map(it => "é".repeat(it.limit))
  })
}

test "a complaint is made once whatever the network does, and outlasts a crash"
    with scenarios, test_tabs {
  play(() => {
    mia = joined("mia")
    tab = begin_complaint(mia)
    tab.set_network(each(:lost_request(1), :lost_reply(1), :repeat(5s)))
    tab.click("Send complaint")
    tab.click("Send it")
    wait(45s)
    kill()
    start([])
    expect mia.send(Server.lists.mine()).map(it => it.title) == ["The gate"]
  })
}

test "whoever is picked is named, even after a reload, and a removed point isn't sent"
    with scenarios, test_tabs {
  play(() => {
    _ = Actor("Bea", :handler)
    tab = begin_complaint(joined("mia"))
    tab.type("Who is it about?", "be")
    tab.click(css("[role=option]"))
    tab.click("Add another point")
    write_point(tab, 2, "It squeaks.")
    tab.click("Remove point 1")
    tab.click("Remove it")
    wait(5s)
    tab.reload()
    tab.click("Send complaint")
    expect tab.has_text(css("dialog"), "It will be kept from Bea.")
    tab.click("Send it")
    expect tab.is_visible("Bea, who can't open it.")
    expect tab.texts(css(".grievance")) == ["It squeaks."]
  })
}

test "a complaint can't name its own member, or someone who doesn't exist" with scenarios {
  play(() => {
    mia = Actor("Mia", :member)
    expect mia.client.send(Server.filing.file(naming([each(mia.id, "nobody")]))) fails e
      and e.kind is :invalid
  })
}

test "an eleventh complaint in a day has to wait" with scenarios {
  play(() => {
    (mia, call) = (joined("mia"), Server.filing.file(about_the_shed()))
    for _ in 0..10 { _ = mia.send(call) }
    expect mia.send(call) fails e and e.message.contains("tomorrow")
    wait(24h)
    _ = mia.send(call)
  })
}

test "a member who types a name without picking it is warned that nobody is named"
    with scenarios, test_tabs {
  play(() => {
    (mia, _) = (joined("mia"), Actor("Bea", :handler))
    tab = begin_complaint(mia)
    tab.type("Who is it about?", "be")
    tab.type("Title", "The gate")
    tab.click("Send complaint")
    expect tab.has_text(css("dialog"), "Nobody is named")
    tab.click("Go back")
    expect tab.value("Title") == "The gate" and mia.send(Server.lists.mine()).is_empty()
  })
}

test "a slip on Remove doesn't lose a point that has been written" with scenarios, test_tabs {
  play(() => {
    tab = begin_complaint(joined("mia"))
    tab.click("Add another point")
    tab.click("Remove point 2")
    expect not tab.is_visible("Point 2")

    tab.click("Add another point")
    field = each("What went wrong? Point 2", "What would put it right? Point 2")
    tab.type(field, "An evening's work")
    tab.click("Remove point 2")
    expect tab.count(css("textarea")) == 4
    tab.click("Keep it")
    expect tab.value(field) == "An evening's work"
  })
}
