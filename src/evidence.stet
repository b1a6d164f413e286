// The pictures and PDFs with which a member backs up their complaint.
import calls
import server/backend { After, Request, Tx, User }
import server/backend_uploads { SavedFile }
import server/http
import ./file_names
import ./state { database, Exhibit, State }

pub data ShownExhibit { key number: Int, name: Text, at: Moment }

const max_exhibits = 20

export query list(user: User, db: State, id: Text) -> List<ShownExhibit> {
  claim succeeds == db.is_open_to(user.id, user.role, id)
  claim if succeeds {
    db.exhibits_of(user, id) returns listed
      and result.size == listed.size
      and every i, shown in result { shown.number == i + 1 and shown.name == listed[i].file.name }
  }

  exhibits = db.exhibits_of(user, id)
  List.filled_by(exhibits.size, i => ShownExhibit {
    number: i + 1,
    name: exhibits[i].file.name,
    at: exhibits[i].at,
  })
}

data NewExhibit { id: Text, file: calls.Upload<10_000_000> }

export mutation add(
  _user: User,
  id: Text,
  file: calls.Upload<10_000_000>,
) -> After<NewExhibit, ()> {
  run in background

  After(NewExhibit { id, file })
}

NewExhibit is backend_uploads.Change {
  fn save(self, user: User, edit db: State, edit tx: Tx, file: SavedFile) {
    if db.complaint_as_member(tx, @id).phase() == :closed {
      fail calls.invalid("This complaint is closed, so it can't take more evidence.")
    }

    if file_names.endings_of(file.media_type) is none {
      fail calls.invalid("Choose a picture or a PDF.")
    }

    number = db.exhibits_of(user, @id).size + 1
    if number > max_exhibits {
      fail calls.invalid("A complaint can have up to {max_exhibits} files.")
    }

    db.add_exhibit(@id, number, Exhibit { file, at: tx.now })
  }
}

pub fn send(
  caller: http.SignedIn<Text>,
  edit out: http.Stream,
  request: Request,
  id: Str,
  number: Int,
) {
  folder = database.upload_folder()
  backend_uploads.send(request, caller, database.state(), folder, edit out, (db, user) => {
    claim if succeeds { db.is_open_to(user.id, user.role, id) }

    file_to_send(user, db, id, number)
  })
}

pub fn file_to_send(user: User, db: State, id: Str, number: Int) -> SavedFile {
  claim if succeeds {
    db.exhibits_of(user, id) returns listed and listed.get(number - 1)?.file == result
  }

  exhibits = db.exhibits_of(user, id)
  if not (1 <= number <= exhibits.size) { fail calls.not_found() }
  exhibits[number - 1].file
}
