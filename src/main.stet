// Starts the server, which embeds the built page. Its settings are HOST, PORT, HOSTS, DATA,
// STET_BEHIND_PROXY, INVITATION and those in mail_settings.stet.

import cores
import settings { Given }
import system
import server/backend
import server/built_page
import server/compression
import server/config
import server/earlier_pages
import server/http
import server/members
import server/private_rows
import server/saved_state
import ./access
import ./account
import ./invitation { Invitation }
import ./password_help
import ./routes
import ./state { database }

// Only a Viewer and the rules can look inside a family's private rows.
claim never uses private_rows.read_as except [access.viewer_for, state.State.rules]

// The only change that sets a password for someone is the one that's proved to seal their marks.
// The other is proved to replace only the caller's, and only if a parent set it.
claim never uses members.set_password except [
  password_help.NewPassword.save,
  password_help.save_chosen,
]

// The only way to get an account is the one that's proved to ask for an invitation.
claim never uses backend.sign_up except [account.join]
claim never uses backend.sign_up_with_code except [account.join]
claim never uses members.sign_up_and_log_in except [account.join]
claim never uses members.sign_up
claim never uses members.add_account

fn main() {
  system.private_file_modes()  // so that this machine's other users can't read what it saves
  host = settings.host("HOST") else "127.0.0.1"
  port = settings.port("PORT") else 8080
  routes.config().validate(host)  // so that a bad setting stops it before it upgrades the data
  var page = built_page.load()
  with Given = settings.give(Invitation.from_settings()),
      saved_state.Store = database.open(state.store_options) {
    // After a deploy, a returning visitor then downloads only what has changed in the scripts.
    earlier_pages.remember(edit page, database.upload_folder().path)

    // Up to four cores serve requests. They share what's provided above, and each has its own
    // copy of anything that's created inside this call (stet doc SERVICE.cores).
    cores.each(config.core_count(port), _ => {
      http.serve(
        host,
        port,
        routes.config(),
        routes.identify,
        routes.error_response,
        store: database.upkeep(),
        router => {
          routes.add(edit router)

          router.public_page("GET /*", page)
          router.health("/healthz", () => true)
        },
        order: compression.Gzipped(),
      )
    })
  }
}
