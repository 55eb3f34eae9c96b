// A service that keeps measurements from sediment cores, and serves them on any depth scale.
// NOTES.md lists what must always hold, and README.md says what makes sure of each.
import cores
import settings
import system
import server/auth
import server/config
import server/http
import server/members
import server/saved_state
import ./accounts
import ./conversions
import ./core_log
import ./measurement_types
import ./measurements
import ./queries
import ./refusals
import ./samples
import ./scales
import ./splices
import ./state { admin_rank, database }

const days_to_keep_keys = 365
const keys_per_day = 100_000

// The store limits all the keys that a member has, whichever day they're from, and their lifetime
// can take in part of one more day.
const store_options = saved_state.Options {
  idempotency_key_ttl: 24h * days_to_keep_keys,
  max_idempotency_keys_per_caller: keys_per_day * (days_to_keep_keys + 1),
}

// Rule 8 in NOTES.md. No route writes to the data, or succeeds, until its query has been checked.
claim before saved_state.Database.write inside http.run_route { queries.refuse_others returned _ }

claim before http.route_answers(_, _, answer) inside http.run_route {
  answer is :refused(_) or queries.refuse_others returned _
}

fn add_routes(edit router: http.Router<Text>) {
  accounts.add_routes(edit router)
  measurement_types.add_routes(edit router)
  core_log.add_routes(edit router)
  samples.add_routes(edit router)
  scales.add_routes(edit router)
  measurements.add_routes(edit router)
  conversions.add_routes(edit router)
  splices.add_routes(edit router)
  router.health("/healthz", () => true)
}

fn sign_in(request: http.SignInRequest) -> auth.SignIn<Text> {
  members.identify_caller(request, database.members())
}

fn main() {
  system.private_file_modes()  // so that this machine's other users can't read what it saves
  host = settings.host("HOST") else "127.0.0.1"
  port = settings.port("PORT") else 8080
  http_config = http.Config { max_body: 65_536, staff_role: admin_rank }

  // Check the settings first, since opening the data may upgrade it, and that can't be undone.
  http_config.validate(host)
  with saved_state.Store = database.open(store_options) {
    members.add_admin_from_env("ADMIN_NAME", "ADMIN_PASSWORD", database, role: admin_rank)
    cores.each(config.core_count(port), _ => {
      http.serve(
        host,
        port,
        http_config,
        sign_in,
        refusals.respond,
        add_routes,
        store: database.upkeep(),
      )
    })
  }
}
