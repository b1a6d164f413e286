// A handler's working notes on a complaint. Nobody else sees them, so that whoever hears an appeal
// comes to it fresh.
import calls
import server/backend { Tx, User }
import server/private_rows { Private }
import ../share/wording { NoteText }
import ./state { Note, State }

pub data ShownNote { key number: Int, text: Text, at: Moment }

const max_notes = 200

// Newest first.
export query mine(user: User, db: State, id: Text) -> List<ShownNote> {
  claim succeeds == (db.is_open_to(user.id, user.role, id) and not db.is_made_by(user.id, id))

  notes = db.own_notes(user, id)
  List
    .filled_by(notes.size, i => ShownNote { number: i + 1, text: notes[i].text, at: notes[i].at })
    .reversed()
}

export mutation add(user: User, edit db: State, edit tx: Tx, id: Text, text: NoteText) {
  var notes = db.own_notes(user, id)
  if notes.size >= max_notes {
    fail calls.invalid("You can keep up to {max_notes} notes on a complaint.")
  }

  notes.push(Note { text, at: tx.now })
  db.put_notes(id, Private(tx.user_id, notes))
}
