// Finding the people whom a complaint is about.
import server/backend { User }
import ./names { name_key }
import ./state { State }

pub data Person { key id: Text, name: Text }
pub data Match { person: Person, is_handler: Bool }

const max_partial_matches = 10

// Handlers are who it matters most to name, so they come first, and are offered before anything is
// typed. Other members have to be searched for, and a whole name is never cut from the list.
export query search(user: User, db: State, words: Text) -> List<Match> {
  // Anyone else can be named, by typing their whole name, whoever else has joined.
  claim succeeds and every id: Text {
    if id != user.id and db.names.row(id) == words { result.any(it => it.person.id == id) }
  }

  // Whoever is picked is who they were shown to be.
  claim succeeds and every offered in result { is_current(db, offered) }

  wanted = name_key(words)
  found =
    everyone(db).filter(it => it.person.id != user.id and name_key(it.person.name).contains(wanted))
  prove wanted.starts_with(wanted) and wanted.contains(wanted)
  shortlist(found.sorted_by(it => name_key(it.person.name)), wanted)
}

fn everyone(db: State) -> List<Match> {
  claim every id: Text {
    if db.names.row(id) is some(name) {
      result.any(it => it.person.id == id and it.person.name == name)
    }
  }

  claim every listed in result { is_current(db, listed) }

  db.names.all().keys().map(id => Match {
    person: Person { id, name: db.name_of(id) },
    is_handler: db.handlers.has(id),
  })
}

spec fn is_current(db: State, shown: Match) -> Bool {
  db.names.row(shown.person.id) == shown.person.name
    and shown.is_handler == db.handlers.has(shown.person.id)
}

fn shortlist(found: [Match], wanted: Str) -> List<Match> {
  claim every kept in result { found.has(kept) }
  claim every one in found {
    if one.is_handler or name_key(one.person.name) == wanted { result.has(one) }
  }

  exact = found.filter(it => not it.is_handler and name_key(it.person.name) == wanted)
  var partial = found.filter(it => not it.is_handler and name_key(it.person.name) != wanted)
  partial.truncate(if wanted.char_count() >= 2 { max_partial_matches } else { 0 })
  found.filter(it => it.is_handler) + exact + partial
}
