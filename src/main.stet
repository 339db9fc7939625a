// A service that levels subcontractors' sealed bids. NOTES.md lists what must never happen, and
// README.md says what stops each of those things.

import cores
import settings
import system
import server/auth
import server/config
import server/http
import server/members
import server/private_rows
import server/saved_state
import ./access
import ./accounts
import ./bidding
import ./comparison
import ./jobs
import ./proofs/privacy
import ./proofs/totals
import ./recommendations
import ./reports
import ./results
import ./state { database }

// Estimates, bids, choices and overrides are private rows, and these are the only ways to read one.
claim never uses private_rows.read_as except [access.read_own, access.ClosedBids.open]

claim never uses private_rows.Private.read_for_index except [
  state.BidIndexes.add_keys,
  state.ChoiceIndexes.add_keys,
  state.OverrideIndexes.add_keys,
]

// These take the most work, so they never run in a change, which every other writer waits for.
claim before reports.for_choice inside saved_state.Database.read { true }
claim before comparison.compare inside saved_state.Database.read { true }
claim before recommendations.recommend inside saved_state.Database.read { true }

// The replies that are kept for repeats are outside a member's quota. These hold them to 45 MB.
const max_kept_response = 4_096
const max_idempotency_keys_per_caller = 10_000

fn add_routes(edit router: http.Router<Text>) {
  accounts.add_routes(edit router)
  jobs.add_routes(edit router)
  bidding.add_routes(edit router)
  results.add_routes(edit router)
  router.health("/healthz", () => true)
}

fn sign_in(request: http.SignInRequest) -> auth.SignIn<Text> {
  members.identify_caller(request, database.members())
}

// HOSTS lists the names that the server answers to, and DATA is the folder for its data. If there's
// a JOIN_CODE, nobody can sign up without it.
fn main() {
  system.private_file_modes()  // so that this machine's other users can't read what it saves
  host = settings.host("HOST") else "127.0.0.1"
  port = settings.port("PORT") else 8080
  join_code = accounts.JoinCode { required: settings.secret("JOIN_CODE") }

  http_config = http.Config {
    max_body: 65_536,
    max_kept_response,
    logged_params: ["id"],  // The log shows each write's :id, so it mustn't be a secret.
  }

  // Check the settings first, since opening the data may upgrade it, and that can't be undone.
  http_config.validate(host)
  with saved_state.Store = database.open(saved_state.Options { max_idempotency_keys_per_caller }),
      settings.Given = settings.give(join_code) {
    // Up to four cores serve requests. They share what's provided above, and each has its own
    // copy of anything that's created inside this call.
    cores.each(config.core_count(port), _ => {
      http.serve(
        host,
        port,
        http_config,
        sign_in,
        http.coded_errors,
        add_routes,
        store: database.upkeep(),
      )
    })
  }
}
