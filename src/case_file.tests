import test_tabs { css }
import server/scenarios { anonymous }
import ./cast { Actor, Cast }
import ./main { play }

test "its member and a handler can read a complaint" with scenarios, test_tabs {
  play(() => {
    cast = Cast()
    tab = cast.open_as(each(cast.ann, cast.hal))
    expect tab.texts(css(".grievance"))
      == ["It was pulled down.", "My tools were lost.", "Nobody told me."]
    expect tab.has_text(css("#point-2"), "Remedy sought: Replace them.")
    expect tab.has_text(css("hgroup"), "Made by ann on March 1, 2027")
    expect tab.is_visible("sam, who can't open it.")
  })
}

test "its subject, another member and a visitor can't" with scenarios, test_tabs {
  play(() => {
    cast = Cast()
    for outsider in [cast.sam, Actor("bo", :member)] {
      expect cast.open_as(outsider).is_visible("There's no complaint here that you can open.")
      expect outsider.client.send(Server.case_file.open(cast.id)) fails e and e.kind is :not_found
    }

    expect anonymous().send(Server.case_file.open(cast.id)) fails e and e.kind is :signed_out
  })
}

test "the map shows how far each point went, and locks the settled ones" with scenarios, test_tabs {
  play(() => {
    cast = Cast()
    cast.reach_final_stage()
    tab = cast.open_as(cast.ann)
    expect tab.texts(css("#track-1 .pill")) == ["Upheld"]
    expect tab.texts(css("#track-2 .pill")) == ["Rejected", "Rejected"]
    expect tab.texts(css("#track-3 .pill")) == ["Rejected", "Rejected", "Waiting"]
    expect tab.count(css("#track-2 .lock")) == 1 and tab.count(css("#track-3 .lock")) == 0
    expect tab.count(css(".appealed")) == 3
  })
}
