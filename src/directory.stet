// Finding the people whom a complaint is about.
import text_search
import server/backend { User }
import ./state { State }

pub data Person { key id: Text, name: Text }
pub data Match { person: Person, is_handler: Bool }

const max_members_found = 10

// Handlers are who it matters most to name, so they come first, and are offered before anything is
// typed. Other members have to be searched for.
export query search(user: User, db: State, words: Text) -> List<Match> {
  wanted = text_search.fold(words.trim())
  found = db.names.all()
    .map(row => Match {
      person: Person { id: row.key(), name: row.value() },
      is_handler: db.handlers.has(row.key()),
    })
    .filter(it => it.person.id != user.id and text_search.fold(it.person.name).contains(wanted))
    .sorted_by(it => it.person.name.lower_ascii())

  var others = found.filter(it => not it.is_handler and wanted.char_count() >= 2)
  others.truncate(max_members_found)
  found.filter(it => it.is_handler) + others
}
