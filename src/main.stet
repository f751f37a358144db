// An article store that serves balanced, citable samples of its corpus. NOTES.md lists the rules
// that must always hold, and state_rules.stet checks each change against them.

import cores
import settings
import system
import server/attachments
import server/auth
import server/config
import server/http
import server/members
import server/saved_state
import ./access
import ./accounts
import ./admin_settings
import ./citation_routes
import ./corpus_routes
import ./queries
import ./sample_routes
import ./state { database }

// Only `download` sends a file, and its claim says that it's never a withdrawn article's.
claim never uses attachments.send except [corpus_routes.download]
claim never uses attachments.show

fn add_routes(edit router: http.Router<Text>) {
  accounts.add_routes(edit router)
  corpus_routes.add_routes(edit router)
  sample_routes.add_routes(edit router)
  citation_routes.add_routes(edit router)
  router.health("/healthz", () => true)
}

fn sign_in(request: http.SignInRequest) -> auth.SignIn<Text> {
  members.identify_caller(request, database.members())
}

// Only curators upload, and one of them may load the whole corpus.
const store_options = saved_state.Options {
  files: attachments.Options {
    max_bytes_per_owner: system.no_limit,
    max_files_per_owner: 100_000_000,
  },
}

fn main() {
  system.private_file_modes()  // so that this machine's other users can't read what it saves
  host = settings.host("HOST") else "127.0.0.1"
  port = settings.port("PORT") else 8080
  http_config = http.Config {
    max_body: 65_536,
    calls_per_tenant: 64,  // Each open request holds memory, even while it waits for a turn.
    staff_role: access.curator_role,
  }

  // Check the settings first, since opening the data may upgrade it, and that can't be undone.
  http_config.validate(host)
  with saved_state.Store = database.open(store_options) {
    admin_settings.apply()
    cores.each(config.core_count(port), _ => {
      http.serve(
        host,
        port,
        http_config,
        sign_in,
        http.coded_errors,
        add_routes,
        store: database.upkeep(),
        order: queries.KnownNamesOnly {},
      )
    })
  }
}
