// People who share a name.
import test_tabs { css }
import server/scenarios
import ./case_file
import ./directory
import ./filing
import ./lists
import ./main { play }
import ./people
import ./roles
import ./subjects
import ./support/accounts { Actor, id_of, signed_in }
import ./support/club { Club, take_it }
import ./support/forms { begin_complaint }
import ./support/inbox { is_notice, mail_from, notices_to }
import ./support/samples { naming }

fn can_open(reader: Actor, id: Text) -> Bool {
  status = reader.client.post_call(Server.case_file.open(id)).status()
  expect status is 200 | 404
  status == 200
}

fn subjects_shown(member: Actor, id: Text) -> List<Text> {
  member.client.send(Server.case_file.open(id)).subjects
}

test "a complaint about one Sam Lee is kept from all of them, but not from Sam Leeson"
    with scenarios {
  play(() => {
    club = Club()
    var id = ""
    sent = mail_from(() => {
      id = club.mia.client.send(Server.filing.file(naming([club.sam1.id])))
      for promoted in [club.sam3, club.leeson] { club.ann.set_role(promoted, :handler) }
    })

    for sam in [club.sam1, club.sam2, club.sam3] {
      expect not can_open(sam, id) and sam.client.send(Server.lists.desk()).is_empty()
    }

    expect can_open(club.leeson, id)
    expect sent.filter(is_notice) == notices_to(["ann", "bea", "hal"], id, :needs_handler)
  })
}

test "a handler loses a complaint when their namesake is named later" with scenarios {
  play(() => {
    club = Club()
    id = club.mia.client.send(Server.filing.file(naming([])))
    take_it(club.sam2, id)
    sent = mail_from(() => club.mia.client.send(Server.subjects.add(id, [club.sam1.id])))
    expect not can_open(club.sam2, id) and subjects_shown(club.mia, id) == ["Sam Lee (3 people)"]
    expect club.mia.client.send(Server.case_file.open(id)).progress.handler is none
    expect sent == notices_to(["ann", "bea", "hal"], id, :needs_handler)
  })
}

test "a member can name their own namesakes, and isn't shut out with them" with scenarios {
  play(() => {
    club = Club()
    id = club.sam3.client.send(Server.filing.file(naming([club.sam1.id])))
    expect can_open(club.sam3, id) and not can_open(club.sam1, id) and not can_open(club.sam2, id)
    expect subjects_shown(club.sam3, id) == ["Sam Lee (2 people)"]
  })
}

test "stepping aside names one person, and picking the name again adds whoever is missing"
    with scenarios {
  play(() => {
    club = Club()
    id = club.mia.client.send(Server.filing.file(naming([])))
    club.sam1.client.send(Server.subjects.add_myself(id))
    take_it(club.sam2, id)
    expect subjects_shown(club.mia, id) == ["Sam Lee (1 person)"]

    naming_sam = Server.subjects.add(id, [club.sam1.id])
    club.mia.client.send(naming_sam)
    expect not can_open(club.sam2, id) and subjects_shown(club.mia, id) == ["Sam Lee (3 people)"]

    sam4 = Actor("Sam Lee", :handler, mailbox: "sam4")
    club.mia.client.send(Server.subjects.add(id, [club.hal.id]))
    expect can_open(sam4, id) and subjects_shown(club.mia, id) == ["Sam Lee (3 people)", "Hal"]
    club.mia.client.send(naming_sam)
    expect not can_open(sam4, id) and subjects_shown(club.mia, id) == ["Sam Lee (4 people)", "Hal"]
  })
}

// ## What the member is shown

test "the picker offers a shared name once, and says how many others have it"
    with scenarios, test_tabs {
  play(() => {
    club = Club()
    for (member, count) in [(club.mia, 3), (club.sam3, 2)] {
      tab = member.client.open_tab("/new")
      tab.type("Who is it about?", "sam lee")
      expect tab.count(css("[role=option]")) == 2
      expect tab.texts(css(".offer > *")) == [
        "Sam Lee",
        "Handler",
        "{count} people have this name, and all of them will be shut out.",
        "Sam Leeson",
      ]
    }
  })
}

test "a shared name is marked, and offered at once, whichever of the others is a handler"
    with scenarios {
  play(() => {
    club = Club()
    sams = [club.sam1, club.sam2, club.sam3]
    for handler in sams {
      for sam in sams {
        club.ann.client.send(
          Server.people.set_role(sam.id, if sam.id == handler.id { :handler } else { :member })
        )
      }

      offered = club.mia.client.send(Server.directory.search(""))
      expect offered.map(it => it.count) == [1, 1, 1, 3] and offered.all(it => it.is_handler)
      expect handler.client.send(Server.directory.search("sam lee"))
          .map(it => (it.count, it.is_handler))
        == [(2, false), (1, false)]
    }
  })
}

test "a shared name that's picked is shown once, with how many people are named"
    with scenarios, test_tabs {
  play(() => {
    tab = begin_complaint(Club().mia.client)
    tab.type("Who is it about?", "sam lee")
    tab.click(css("[role=option]:first-child"))
    tab.click("Send complaint")
    expect tab.has_text(
      css("dialog"),
      "kept from Sam Lee. If a name is shared, that means everyone",
    )
    tab.click("Send it")
    expect tab.is_visible("Sam Lee (3 people), who can't open it.")
  })
}

// ## Any people

// Two of these are the same name if they have the same `group`.
table Spelling | text: Str             | group: Int {
  plain        | "Sam Lee"             | 1
  accented     | " SÁM  lee"           | 1
  decomposed   | "Sa\u{301}m\u{a0}Lee" | 1
  longer       | "Sam Leeson"          | 2
  run_together | "SamLee"              | 3
}

type Status = active | invited | disabled
data Other { spelling: Spelling, role: roles.Role, status: Status, is_picked: Bool }
type Others = List<Other> where it.size <= 6

test "just those who have a picked name are named, whatever their role, even if invited or disabled" (
  own: Spelling,
  others: Others,
  is_named_later: Bool,
) with scenarios {
  set_time_limit(5m)
  play(() => {
    (admin, member) = (signed_in("ann"), Actor(own.text, :handler, mailbox: "member"))
    var picked_ids = List<Text>()
    for i, other in others {
      if other.status == :invited {
        admin.send(Server.people.invite(other.spelling.text, "p{i}@example.com", other.role))
      } else {
        _ = Actor(other.spelling.text, other.role, mailbox: "p{i}")
      }

      id = id_of(admin, "p{i}")
      if other.status == :disabled { admin.send(Server.people.set_disabled(id, true)) }
      if other.is_picked { picked_ids.push(id) }
    }

    id = member.client.send(
      Server.filing.file(naming(if is_named_later { [] } else { picked_ids }))
    )
    if is_named_later and not picked_ids.is_empty() {
      member.client.send(Server.subjects.add(id, picked_ids))
    }

    picks = others.filter(it => it.is_picked).group_by(it => it.spelling.group)
    expect subjects_shown(member, id) == picks.map((group, picked) => {
      (name, count) = (picked[0].spelling.text, others.count(it => it.spelling.group == group))
      if count == 1 { "{name}" } else { "{name} ({count} people)" }
    })

    offered = member.client.send(Server.directory.search("sam"))
    expect offered.map(it => it.count).sorted()
      == others.group_by(it => it.spelling.group).map((_, same) => Int(same.size)).sorted()
  })
}
