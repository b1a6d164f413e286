// People who share a name.
import calls { Seen }
import test_tabs { css }
import server/scenarios { checkpoint, wait }
import ./assigning
import ./case_file
import ./cast { Actor, naming }
import ./club { Club, called }
import ./directory
import ./filing
import ./lists
import ./main { play }
import ./people
import ./subjects

fn can_open(reader: Actor, id: Text) -> Bool {
  status = reader.client.post_call(Server.case_file.open(id)).status()
  expect status is 200 | 404
  status == 200
}

fn take_it(handler: Actor, id: Text) {
  bench = handler.client.send(Server.assigning.bench(id))
  handler.client.send(Server.assigning.assign(Seen.of(bench.assignment), handler.id))
}

test "a complaint about one Sam Lee is kept from all of them, but not from Sam Leeson"
    with scenarios {
  play(() => {
    (club, since) = (Club(), checkpoint())
    id = club.mia.client.send(Server.filing.file(naming([club.sam1.id])))
    for promoted in [club.sam3, club.leeson] {
      club.admin.client.send(Server.people.set_role(promoted.id, :handler))
    }

    for sam in [club.sam1, club.sam2, club.sam3] {
      expect not can_open(sam, id) and sam.client.send(Server.lists.desk()).is_empty()
    }

    expect can_open(club.leeson, id)
    expect mailed(id, since) == ["admin", "bea", "hal"]
  })
}

// Returns those who have been sent a mail that has these words.
fn mailed(words: Str, since: scenarios.Checkpoint) -> List<Text> {
  wait(1m)
  everyone: List<Text> = ["admin", "bea", "hal", "sam1", "sam2", "sam3", "leeson", "mia"]
  everyone.filter(
    name => since.outgoing_calls("MAIL {name}@example.com").any(it => it.contains(words))
  )
}

test "a handler loses a complaint when their namesake is named later" with scenarios {
  play(() => {
    club = Club()
    id = club.mia.client.send(Server.filing.file(naming([])))
    take_it(club.sam2, id)
    wait(1m)
    since = checkpoint()
    club.mia.client.send(Server.subjects.add(id, [club.sam1.id]))
    expect not can_open(club.sam2, id)
    expect club.mia.client.send(Server.case_file.open(id)).progress.handler is none
    expect mailed("needs a handler", since) == ["admin", "bea", "hal"]
  })
}

test "a member can name their own namesakes, and isn't shut out with them" with scenarios {
  play(() => {
    club = Club()
    id = club.sam3.client.send(Server.filing.file(naming([club.sam1.id])))
    expect can_open(club.sam3, id) and not can_open(club.sam1, id) and not can_open(club.sam2, id)
  })
}

test "stepping aside names one person, and picking the name again adds whoever is missing"
    with scenarios {
  play(() => {
    club = Club()
    id = club.mia.client.send(Server.filing.file(naming([])))
    club.sam1.client.send(Server.subjects.add_myself(id))
    take_it(club.sam2, id)

    naming_sam = Server.subjects.add(id, [club.sam1.id])
    club.mia.client.send(naming_sam)
    expect not can_open(club.sam2, id)

    sam4 = called("Sam Lee", "sam4", :handler)
    club.mia.client.send(Server.subjects.add(id, [club.hal.id]))
    expect can_open(sam4, id)
    club.mia.client.send(naming_sam)
    expect not can_open(sam4, id)
  })
}

// ## What the member is shown

test "the picker offers a shared name once, and says how many others have it"
    with scenarios, test_tabs {
  play(() => {
    club = Club()
    for (member, count) in [(club.mia, 3), (club.sam3, 2)] {
      tab = member.client.open_tab("/new")
      tab.type("Who is it about?", "sam lee")
      expect tab.count(css("[role=option]")) == 2
      expect tab.texts(css("[role=option] > *")) == [
        "Sam Lee",
        "Handler",
        "{count} people have this name, and all of them will be shut out.",
        "Sam Leeson",
      ]
    }
  })
}

test "a shared name is marked, and offered at once, whichever of the others is a handler"
    with scenarios {
  play(() => {
    club = Club()
    sams = [club.sam1, club.sam2, club.sam3]
    for handler in sams {
      for sam in sams {
        club.admin.client.send(
          Server.people.set_role(sam.id, if sam.id == handler.id { :handler } else { :member })
        )
      }

      offered = club.mia.client.send(Server.directory.search(""))
      expect offered.map(it => it.count) == [1, 1, 1, 3] and offered.all(it => it.is_handler)
      expect handler.client.send(Server.directory.search("sam lee"))
          .map(it => (it.count, it.is_handler))
        == [(2, false), (1, false)]
    }
  })
}
