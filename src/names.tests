// People who share a name.
import test_tabs { css }
import server/scenarios
import ./case_file
import ./directory
import ./lists
import ./main { play }
import ./people
import ./roles
import ./subjects
import ./support/accounts { Actor, id_of, signed_in }
import ./support/cases { Case }
import ./support/cast { Cast }
import ./support/forms { begin_complaint }
import ./support/inbox { is_notice, mail_from, notices_to }
import ./support/samples { naming }

// These join the cast. The first three have the same name, and the first two are handlers.
data Sams { first: Actor, second: Actor, third: Actor, leeson: Actor }

fn Sams.new() -> Sams {
  Sams {
    first: Actor("Sam Lee", :handler, mailbox: "sam1"),
    second: Actor("Sam Lee", :handler, mailbox: "sam2"),
    third: Actor("sám  lee", :member, mailbox: "sam3"),
    leeson: Actor("Sam Leeson", :member, mailbox: "leeson"),
  }
}

fn can_open(reader: Actor, filed: Case) -> Bool {
  status = reader.client.post_call(Server.case_file.open(filed.id)).status()
  expect status is 200 | 404
  status == 200
}

test "a complaint about one Sam Lee is kept from all of them, but not from Sam Leeson"
    with scenarios {
  play(() => {
    (cast, sams) = (Cast(), Sams())
    var shed_id = ""
    sent = mail_from(() => {
      shed_id = Case(cast.mia, naming([sams.first.id])).id
      for promoted in [sams.third, sams.leeson] { cast.ann.set_role(promoted, :handler) }
    })

    shed = Case { id: shed_id, member: cast.mia }
    for sam in [sams.first, sams.second, sams.third] {
      expect not can_open(sam, shed) and sam.client.send(Server.lists.desk()).is_empty()
    }

    expect can_open(sams.leeson, shed)
    expect sent.filter(is_notice)
      == notices_to(["ann", "bea", "hal", "ida", "joe"], shed.id, :needs_handler)
  })
}

test "a handler loses a complaint when their namesake is named later" with scenarios {
  play(() => {
    (cast, sams) = (Cast(), Sams())
    shed = Case(cast.mia, naming([]))
    shed.take_as(sams.second)
    sent = mail_from(() => shed.name_later(sams.first))
    expect not can_open(sams.second, shed) and shed.file().subjects == ["Sam Lee (3 people)"]
    expect shed.file().progress.handler is none
    expect sent == notices_to(["ann", "bea", "hal", "ida", "joe"], shed.id, :needs_handler)
  })
}

test "a member can name their own namesakes, and isn't shut out with them" with scenarios {
  play(() => {
    sams = Sams()
    shed = Case(sams.third, naming([sams.first.id]))
    expect can_open(sams.third, shed)
      and not can_open(sams.first, shed)
      and not can_open(sams.second, shed)
    expect shed.file().subjects == ["Sam Lee (2 people)"]
  })
}

test "stepping aside names one person, and picking the name again adds whoever is missing"
    with scenarios {
  play(() => {
    (cast, sams) = (Cast(), Sams())
    shed = Case(cast.mia, naming([]))
    shed.name_later(sams.first, :by_themselves)
    shed.take_as(sams.second)
    expect shed.file().subjects == ["Sam Lee (1 person)"]

    shed.name_later(sams.first)
    expect not can_open(sams.second, shed) and shed.file().subjects == ["Sam Lee (3 people)"]

    sam4 = Actor("Sam Lee", :handler, mailbox: "sam4")
    shed.name_later(cast.hal)
    expect can_open(sam4, shed) and shed.file().subjects == ["Sam Lee (3 people)", "Hal"]
    shed.name_later(sams.first)
    expect not can_open(sam4, shed) and shed.file().subjects == ["Sam Lee (4 people)", "Hal"]
  })
}

// ## What the member is shown

test "the picker offers a shared name once, and says how many others have it"
    with scenarios, test_tabs {
  play(() => {
    (cast, sams) = (Cast(), Sams())
    for (member, count) in [(cast.mia, 3), (sams.third, 2)] {
      tab = member.client.open_tab("/new")
      tab.type("Who is it about?", "sam lee")
      expect tab.count(css("[role=option]")) == 2
      expect tab.texts(css(".offer > *")) == [
        "Sam Lee",
        "Handler",
        "{count} people have this name, and all of them will be shut out.",
        "Sam Leeson",
      ]
    }
  })
}

test "a shared name is marked, and offered at once, whichever of the others is a handler"
    with scenarios {
  play(() => {
    (cast, sams) = (Cast(), Sams())
    lees = [sams.first, sams.second, sams.third]
    for handler in lees {
      for sam in lees {
        cast.ann.set_role(sam, if sam.id == handler.id { :handler } else { :member })
      }

      offered = cast.mia.client.send(Server.directory.search(""))
      expect offered.map(it => it.count) == [1, 1, 1, 1, 1, 3] and offered.all(it => it.is_handler)
      expect handler.client.send(Server.directory.search("sam lee"))
          .map(it => (it.count, it.is_handler))
        == [(2, false), (1, false)]
    }
  })
}

test "a shared name that's picked is shown once, with how many people are named"
    with scenarios, test_tabs {
  play(() => {
    (cast, _) = (Cast(), Sams())
    tab = begin_complaint(cast.mia.client)
    tab.type("Who is it about?", "sam lee")
    tab.click(css("[role=option]:first-child"))
    tab.click("Send complaint")
    expect tab.has_text(
      css("dialog"),
      "kept from Sam Lee. If a name is shared, that means everyone",
    )
    tab.click("Send it")
    expect tab.is_visible("Sam Lee (3 people), who can't open it.")
  })
}

// ## Any people

// Two of these are the same name if they have the same `group`.
table Spelling | text: Str             | group: Int {
  plain        | "Sam Lee"             | 1
  accented     | " SÁM  lee"           | 1
  decomposed   | "Sa\u{301}m\u{a0}Lee" | 1
  longer       | "Sam Leeson"          | 2
  run_together | "SamLee"              | 3
}

type Status = active | invited | disabled
data Other { spelling: Spelling, role: roles.Role, status: Status, is_picked: Bool }
type Others = List<Other> where it.size <= 6

test "just those who have a picked name are named, whatever their role, even if invited or disabled" (
  own: Spelling,
  others: Others,
  is_named_later: Bool,
) with scenarios {
  set_time_limit(5m)
  play(() => {
    (admin, member) = (signed_in("ann"), Actor(own.text, :handler, mailbox: "member"))
    var picked_ids = List<Text>()
    for i, other in others {
      if other.status == :invited {
        admin.send(Server.people.invite(other.spelling.text, "p{i}@example.com", other.role))
      } else {
        _ = Actor(other.spelling.text, other.role, mailbox: "p{i}")
      }

      id = id_of(admin, "p{i}")
      if other.status == :disabled { admin.send(Server.people.set_disabled(id, true)) }
      if other.is_picked { picked_ids.push(id) }
    }

    shed = Case(member, naming(if is_named_later { [] } else { picked_ids }))
    if is_named_later and not picked_ids.is_empty() {
      member.client.send(Server.subjects.add(shed.id, picked_ids))
    }

    picks = others.filter(it => it.is_picked).group_by(it => it.spelling.group)
    expect shed.file().subjects == picks.map((group, picked) => {
      (name, count) = (picked[0].spelling.text, others.count(it => it.spelling.group == group))
      if count == 1 { "{name}" } else { "{name} ({count} people)" }
    })

    offered = member.client.send(Server.directory.search("sam"))
    expect offered.map(it => it.count).sorted()
      == others.group_by(it => it.spelling.group).map((_, same) => Int(same.size)).sorted()
  })
}
