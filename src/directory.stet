// Finding the people whom a complaint is about.
import text_search
import server/backend { User }
import ./state { State }

pub data Person { key id: Text, name: Text }
pub data Match { person: Person, is_handler: Bool }

const max_members_found = 10

// Handlers are who it matters most to name, so they come first, and are offered before anything is
// typed. Other members have to be searched for.
export query search(user: User, db: State, words: Text) -> List<Match> {
  // Anyone else can be named, by typing their whole name, whoever else has joined.
  claim succeeds and every id: Text {
    if id != user.id and db.names.row(id) == words { result.any(it => it.person.id == id) }
  }

  // Whoever is picked is who they were shown to be.
  claim succeeds and every offered in result {
    db.names.row(offered.person.id) == offered.person.name
      and offered.is_handler == db.handlers.has(offered.person.id)
  }

  wanted = text_search.fold(words.trim())
  found = db.names.all()
    .map(row => Match {
      person: Person { id: row.key(), name: row.value() },
      is_handler: db.handlers.has(row.key()),
    })
    .filter(it => it.person.id != user.id and text_search.fold(it.person.name).contains(wanted))
    .sorted_by(it => it.person.name.lower_ascii())

  var others = found.filter(it => not it.is_handler and wanted.char_count() >= 2)
  others.truncate(max_members_found)
  found.filter(it => it.is_handler) + others
}
