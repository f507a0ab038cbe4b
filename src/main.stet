// The Audit Duel's server. NOTES.md lists the rules that must always hold, and README.md says what
// checks each of them.

import cores
import settings
import system
import server/auth
import server/config
import server/http
import server/members
import server/private_rows
import server/saved_state
import ./access
import ./accounts
import ./books_routes
import ./duel_routes
import ./fieldwork_routes
import ./planting_routes
import ./privacy
import ./report_routes
import ./state { database }

// A duel's rows can only be read for someone who has a seat in it, apart from by the store's rules
// and the jobs for deadlines and closed accounts, which show them to nobody.
claim never uses private_rows.read_as except [
  access.find_viewer,
  state.State.rules,
  state.State.pass_deadline,
  state.State.remove_member,
]

// A firm's books and errors reach a reply only through the functions that privacy.stet covers. Add
// a new one there too.
claim never uses access.books except [
  books_routes.books_reply,
  books_routes.ledger_reply,
  fieldwork_routes.schedule_reply,
  fieldwork_routes.tests_reply,
  fieldwork_routes.with_new_test,
]

claim never uses access.truth except [
  duel_routes.duel_reply,
  planting_routes.deals_reply,
  planting_routes.errors_reply,
  report_routes.report_reply,
]

// An account is closed in just one place, which has to check its password.
claim never uses members.remove_account except [accounts.leave]

fn add_routes(edit router: http.Router<Text>) {
  accounts.add_routes(edit router)
  duel_routes.add_routes(edit router)
  planting_routes.add_routes(edit router)
  books_routes.add_routes(edit router)
  fieldwork_routes.add_routes(edit router)
  report_routes.add_routes(edit router)
  router.health("/healthz", () => true)
}

fn sign_in(request: http.SignInRequest) -> auth.SignIn<Text> {
  members.identify_caller(request, database.members())
}

// A key has to outlast a duel's week, since a player may not look in again until its end.
const store_options = saved_state.Options { idempotency_key_ttl: 24h * 8 }

// HOSTS lists the names that the server answers to, and DATA is the folder for its data.
fn main() {
  system.private_file_modes()  // so that this machine's other users can't read what it saves
  host = settings.host("HOST") else "127.0.0.1"
  port = settings.port("PORT") else 8080

  http_config = http.Config {
    max_body: 65_536,
    logged_params: ["id"],  // The log shows each write's :id, so it mustn't be a secret.
  }

  // Check the settings first, since opening the data may upgrade it, and that can't be undone.
  http_config.validate(host)
  with saved_state.Store = database.open(store_options) {
    // Up to four cores serve requests. They share what's provided above, and each has its own
    // copy of anything that's created inside this call.
    cores.each(config.core_count(port), _ => {
      http.serve(
        host,
        port,
        http_config,
        sign_in,
        http.coded_errors,
        add_routes,
        store: database.upkeep(),
      )
    })
  }
}
