// Signing out, which erases the account's unsent writing, since people may share a computer.
// site.Config's `erase_unsent_at_sign_out` won't do, as it also erases when a session just ends.
import calls
import drafts

// Setting a password by a link also signs out whoever was here, and they didn't ask for that.
var was_asked_for = false

pub fn sign_out() {
  @was_asked_for = true
  erase_unsent()
  Server.sign_out("/")
}

// A sign-out waits for what's being sent, and a draft that's refused meanwhile is stored again.
task erase_again {
  await calls.at_sign_out(() => if @was_asked_for { erase_unsent() })
}

fn erase_unsent() {
  for draft in copy drafts.all { drafts.discard(draft) }

  // That leaves any that's being sent.
  for key in Storage.keys(:unsent) { _ = Storage.set(:unsent, key, none) }
}
