// Naming the people whom a complaint is about. A name can be added later, but never taken off.
import calls
import server/backend { Tx }
import ./complaint { Complaint }
import ./names { name_key, people_called }
import ./notices
import ./state { State }
import ./stuck

export mutation add(edit db: State, edit tx: Tx, id: Text, person_ids: List<Text>) {
  claim if succeeds {
    (old db.saved_complaint(id), db.saved_complaint(id)) is (some(was), some(updated))
      and every picked_id in person_ids { updated.subject_ids.has(picked_id) }
      and every person_id: Text {
        updated.subject_ids.has(person_id)
          == (was.subject_ids.has(person_id) or is_meant(old db, tx.user_id, person_ids, person_id))
      }
  }

  claim if succeeds { stuck.reports_new_spells(old db, db) }

  filed = db.complaint_as_member(tx, id)
  if person_ids.is_empty() { fail calls.invalid("Choose someone to name.") }
  shut_out(edit db, edit tx, id, filed, with_namesakes(db, tx.user_id, person_ids))
}

// For a handler who finds that a complaint is about them, though its member didn't name them.
export mutation add_myself(edit db: State, edit tx: Tx, id: Text) {
  claim if succeeds {
    (old db.saved_complaint(id), db.saved_complaint(id)) is (some(was), some(updated))
      and every person_id: Text {
        updated.subject_ids.has(person_id)
          == (was.subject_ids.has(person_id) or person_id == tx.user_id)
      }
  }

  claim if succeeds { stuck.reports_new_spells(old db, db) }

  filed = db.complaint_to_leave(tx, id)
  shut_out(edit db, edit tx, id, filed, [tx.user_id])
}

// A member picks people by name, so may mean anyone else who has one of those names.
pub spec fn is_meant(db: State, member_id: Text, picked_ids: [Text], person_id: Text) -> Bool {
  opaque  // This keeps the mutations' proofs quick.

  person_id != member_id and any picked_id in picked_ids { db.share_a_name(picked_id, person_id) }
}

// Returns those whom a member picked, and then everyone else who has one of their names.
pub fn with_namesakes(db: State, member_id: Text, picked_ids: [Text]) -> List<Text> {
  claim every id: Text {
    result.has(id) == (picked_ids.has(id) or is_meant(db, member_id, picked_ids, id))
  }

  // So they're all meant, but for any that `with_subjects` refuses.
  claim every id in result {
    if id != member_id and db.names.has(id) { is_meant(db, member_id, picked_ids, id) }
  }

  known_ids = picked_ids.filter(id => db.names.has(id))
  keys = Set.of(known_ids.map(id => name_key(db.name_of(id)))).into_list()
  var namesake_ids = List<Text>()
  for done, key in keys {
    invariant every id: Text {
      namesake_ids.has(id) == (db.names.row(id) is some(name) and keys[..done].has(name_key(name)))
    }

    namesake_ids.append(people_called(db.names, key))
  }

  picked_ids + namesake_ids.filter(id => id != member_id)
}

fn shut_out(edit db: State, edit tx: Tx, id: Str, filed: Complaint, person_ids: [Text]) {
  amended = filed.naming(with_subjects(db, filed.member_id, filed.subject_ids, person_ids))
  db.put_complaint(id, amended)
  loses_handler = db.handler_of(filed) is not none and db.handler_of(amended) is none
  if loses_handler { notices.announce(db, edit tx, id, amended) }
  stuck.announce(db, edit tx, id, filed, amended)
}

// Returns those who are `named` already, and then those who are `added`, each once.
pub fn with_subjects(db: State, member_id: Str, named: [Text], added: [Text]) -> List<Text> {
  claim if succeeds {
    every id in named { result.has(id) }
  }

  claim if succeeds {
    every id in added { result.has(id) and id != member_id and db.names.has(id) }
  }

  claim if succeeds {
    every id in result { named.has(id) or added.has(id) }
  }

  if added.has(member_id) {
    fail calls.invalid("Your complaint can't be about yourself.")
  }

  if not added.all(id => db.names.has(id)) {
    fail calls.invalid("You can only name people who have an account here.")
  }

  Set.of(named + added).into_list()
}
