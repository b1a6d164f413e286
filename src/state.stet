// What the server saves, and the rules that every change has to follow. access.stet says who may
// see and do what.
part access

import calls
import server/backend { User }
import server/members
import server/saved_state
import server/store
import ../share/wording { UserName }
import ./complaint { Complaint }
import ./roles { Role }

pub data ComplaintIndexes { member: store.Index<Text> }

pub ComplaintIndexes is store.Indexes<Text, Complaint> {
  fn add_keys(edit self, _id: Text, filed: Complaint) { @member.add(filed.member_id) }
}

// A table that isn't `pub` can only be reached through access.stet.
pub type State {
  pub names: store.Table<Text, UserName> = store.Table(),  // by user id
  complaints: store.Table<Text, Complaint, store.InMemory, ComplaintIndexes> = store.Table(),
}

pub State is store.Tables

pub const database = saved_state.Database<State>.new()

// Users sign in with an email address that they've shown is theirs. Their session is in a cookie.
pub const store_options: saved_state.Options = saved_state.Options {
  members: members.Options {
    token_transport: :cookie,
    names: :confirmed_emails,
    top_role: Role.admin.rank(),  // This lets one admin remove another who has left.
  },
}

pub State is saved_state.Stored {
  keeps_members = true
  keeps_jobs = true
  staff_role = Role.admin.rank()  // So an export that takes `Staff` is only for admins.

  // This runs after every change, whichever mutation, job or sign-up made it, and nothing is saved
  // if a rule is broken. Each `proved require` also shows that no mutation can break that rule.
  fn rules(before: State, after: State, edit tx: saved_state.Tx) {
    State { names, complaints } = after

    only_own_name = names.all_changes(before.names, (member_id, _, _) => member_id == tx.user_id)
    tx.guard_rule(
      "only an admin can set someone else's name",
      only_own_name or tx.role >= Role.admin.rank(),
    )

    in_own_name =
      complaints.all_new_values(before.complaints, it => it.member_id, id => id == tx.user_id)
    kept_own_name = tx.keeps_rule("nobody complains in someone else's name", in_own_name)
    proved require kept_own_name
  }
}

pub fn State.name_of(self, user_id: Str) -> Text { @names.get(user_id) else "" }
