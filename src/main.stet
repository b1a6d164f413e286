// Starts the server, which embeds the built page. Its settings are HOST, PORT, HOSTS, DATA,
// STET_BEHIND_PROXY, ADMIN_NAME, ADMIN_EMAIL, ADMIN_PASSWORD and those in mail_settings.stet.

import cores
import settings
import system
import server/backend
import server/built_page
import server/compression
import server/config
import server/earlier_pages
import server/http
import server/members
import server/password_reset
import server/private_rows
import server/saved_state
import ./asking
import ./deciding
import ./departures
import ./filing
import ./people
import ./privacy
import ./routes
import ./state { database }
import ./stuck
import ./subjects

// Only `read_notes` can give out saved working notes, and it does so only to their author. The
// rules look inside too, to see that none has been rewritten, but they return nothing.
claim never uses private_rows.read_as except [state.read_notes, state.State.rules]

// Only these change an account, so that no other code can do it unseen.
claim never uses password_reset.invite except [people.Invitation.save]

claim never uses members.set_role except [people.Invitation.save, people.set_role]

claim never uses members.disable except [people.set_disabled]
claim never uses members.enable except [people.set_disabled]

// What recipients.stet finds isn't checked against the caller, so it's only used to queue mail.
claim never uses state.State.handlers_awaiting_reply except [asking.report_silence]
claim never uses state.State.handlers_eligible_for except [departures.announce]
claim never uses state.State.complaints_left_with except [departures.announce]
claim never uses state.State.complaints_stuck_without except [departures.announce]

// Each of these claims to tell the admins only of a complaint that it has just left stuck.
claim never uses stuck.tell_admins except [
  filing.Filing.save,
  deciding.answer_findings,
  subjects.add,
  subjects.add_myself,
  people.set_role,
  people.set_disabled,
]

fn main() {
  system.private_file_modes()  // so that this machine's other users can't read what it saves
  host = settings.host("HOST") else "127.0.0.1"
  port = settings.port("PORT") else 8080
  routes.config().validate(host)  // so that a bad setting stops it before it upgrades the data
  var page = built_page.load()
  with saved_state.Store = database.open(state.store_options) {
    // After a deploy, a returning visitor then downloads only what has changed in the scripts.
    earlier_pages.remember(edit page, database.upload_folder().path)
    people.add_first_admin()

    // Up to four cores serve requests. They share what's provided above, and each has its own
    // copy of anything that's created inside this call (stet doc SERVICE.cores).
    cores.each(config.core_count(port), _ => {
      http.serve(
        host,
        port,
        routes.config(),
        routes.identify,
        backend.error_response,
        store: database.upkeep(),
        router => {
          routes.add(edit router)

          router.public_page("GET /*", page)
          router.health("/healthz", () => true)
        },
        order: compression.Gzipped(),
      )
    })
  }
}
