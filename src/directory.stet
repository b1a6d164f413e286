// Finding the people whom a complaint is about.
import server/backend { User }
import ./names { name_key }
import ./state { State }

pub data Person { key id: Text, name: Text }

// One name, which `count` people have, apart from the user. Picking `person` names them all.
pub data Match { person: Person, is_handler: Bool, count: Int }

const max_partial_matches = 10

// Handlers are who it matters most to name, so they come first, and are offered before anything is
// typed. Other members have to be searched for, and a whole name is never cut from the list.
export query search(user: User, db: State, words: Text) -> List<Match> {
  // Anyone else can be named, by typing their whole name, whoever else has joined.
  claim succeeds and every id: Text {
    if id != user.id and db.names.row(id) == words {
      any offered in result {
        offered.person.id != user.id and db.share_a_name(offered.person.id, id)
      }
    }
  }

  // Whoever is picked is who they were shown to be, and isn't the user.
  claim succeeds
    and every offered in result { is_current(db, offered) and offered.person.id != user.id }

  // A name is marked if any other handler has it.
  claim succeeds and every offered in result {
    every id: Text {
      if id != user.id and db.handlers.has(id) and db.share_a_name(offered.person.id, id) {
        offered.is_handler
      }
    }
  }

  wanted = name_key(words)
  found =
    everyone(db).filter(it => it.person.id != user.id and name_key(it.person.name).contains(wanted))
  prove wanted.starts_with(wanted) and wanted.contains(wanted)
  choices = one_per_name(found).sorted_by(it => name_key(it.person.name))
  prove every choice in choices { choice.person.id != user.id and is_current(db, choice) }
  prove every id: Text {
    if id != user.id and db.names.row(id) == words {
      any one in found { name_key(one.person.name) == wanted }
    }
  }

  prove every one in found {
    any choice in choices { name_key(choice.person.name) == name_key(one.person.name) }
  }

  shortlist(choices, wanted)
}

fn everyone(db: State) -> List<Match> {
  claim every id: Text {
    if db.names.row(id) is some(name) {
      result.any(it => it.person.id == id and it.person.name == name)
    }
  }

  claim every listed in result { is_current(db, listed) }

  db.names.all().keys().map(id => Match {
    person: Person { id, name: db.name_of(id) },
    is_handler: db.handlers.has(id),
    count: 1,
  })
}

spec fn is_current(db: State, shown: Match) -> Bool {
  db.names.row(shown.person.id) == shown.person.name
    and shown.is_handler == db.handlers.has(shown.person.id)
}

// If a handler has the name, they're the one who is shown.
fn one_per_name(found: [Match]) -> List<Match> {
  claim every shown in result {
    found.any(it => it.person == shown.person and it.is_handler == shown.is_handler)
  }

  claim every one in found {
    any shown in result { name_key(shown.person.name) == name_key(one.person.name) }
  }

  claim every shown in result {
    every one in found {
      if one.is_handler and name_key(shown.person.name) == name_key(one.person.name) {
        shown.is_handler
      }
    }
  }

  found.group_by(it => name_key(it.person.name)).values().map(namesakes => {
    shown = namesakes.first_where(it => it.is_handler) else namesakes[0]
    Match { ..shown, count: namesakes.size }
  })
}

fn shortlist(found: [Match], wanted: Str) -> List<Match> {
  claim every kept in result { found.has(kept) }
  claim every one in found {
    if one.is_handler or name_key(one.person.name) == wanted { result.has(one) }
  }

  exact = found.filter(it => not it.is_handler and name_key(it.person.name) == wanted)
  var partial = found.filter(it => not it.is_handler and name_key(it.person.name) != wanted)
  partial.truncate(if wanted.char_count() >= 2 { max_partial_matches } else { 0 })
  found.filter(it => it.is_handler) + exact + partial
}
