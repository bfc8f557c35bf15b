// A service that plans a newsletter's coming issues from its recurring commitments. NOTES.md lists
// the rules that must always hold, and README.md says what checks each of them.

import cores
import settings
import system
import server/auth
import server/config
import server/http
import server/members
import server/private_rows
import server/saved_state
import ./access
import ./allowance { Allowance }
import ./routes/accounts
import ./routes/newsletters
import ./routes/people
import ./routes/issues
import ./routes/commitments
import ./routes/reports
import ./routes/waivers
import ./routes/plans
import ./routes/publishing
import ./state { database }

// A newsletter's rows can only be opened for one of its people. This trusts sign-in, and doesn't
// hide keys or counts.
claim never uses private_rows.read_as except [
  access.viewer_for,
  access.author_for,
  state.State.rules,
]

fn add_routes(edit router: http.Router<Text>) {
  accounts.add_routes(edit router)
  newsletters.add_routes(edit router)
  people.add_routes(edit router)
  issues.add_routes(edit router)
  commitments.add_routes(edit router)
  reports.add_routes(edit router)
  waivers.add_routes(edit router)
  plans.add_routes(edit router)
  publishing.add_routes(edit router)
  router.health("/healthz", () => true)
}

fn sign_in(request: http.SignInRequest) -> auth.SignIn<Text> {
  members.identify_caller(request, database.members())
}

// HOSTS lists the names that the server answers to, and DATA is the folder for its data.
fn main() {
  system.private_file_modes()  // so that this machine's other users can't read what it saves
  host = settings.host("HOST") else "127.0.0.1"
  port = settings.port("PORT") else 8080

  // It has to leave room for the largest issue.
  items_per_day = settings.int("ITEMS_PER_DAY", min: 1000) else 10_000

  http_config = http.Config {
    max_body: 65_536,
    logged_params: ["id"],  // The log shows each write's :id, so it mustn't be a secret.
  }

  // Check the settings first, since opening the data may upgrade it, and that can't be undone.
  http_config.validate(host)
  with saved_state.Store = database.open() {
    // Up to four cores serve requests, and share the store.
    cores.each(config.core_count(port), _ => {
      with settings.Given = settings.give(Allowance { items_per_day }) {
        http.serve(
          host,
          port,
          http_config,
          sign_in,
          http.coded_errors,
          add_routes,
          store: database.upkeep(),
        )
      }
    })
  }
}
