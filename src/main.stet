// A service that reviews manual changes to a call forecast by their staffing effect. routes/ has
// the HTTP API, state.stet has the data, and rules.stet has what every change to it has to follow.

import cores
import settings
import system
import server/auth
import server/config
import server/http
import server/members
import server/saved_state
import ./access { Role }
import ./rescoring
import ./routes/accounts
import ./routes/adjustments
import ./routes/causes
import ./routes/corrections
import ./routes/forecasts
import ./routes/merges
import ./routes/policies
import ./routes/records
import ./routes/reviews
import ./routes/revisions
import ./routes/rulings
import ./state { database }

const max_accounts = 10_000

fn add_routes(edit router: http.Router<Text>) {
  accounts.add_routes(edit router)
  causes.add_routes(edit router)
  policies.add_routes(edit router)
  records.add_routes(edit router)

  // Staffing a month of the largest volumes takes about 300 ms, which is over the usual limit.
  router.with(http.Options { cpu: 3s }, group => {
    adjustments.add_routes(edit group)
    corrections.add_routes(edit group)
    forecasts.add_routes(edit group)
    merges.add_routes(edit group)
    reviews.add_routes(edit group)
    revisions.add_routes(edit group)
    rulings.add_routes(edit group)
  })

  router.health("/healthz", () => true)
}

fn sign_in(request: http.SignInRequest) -> auth.SignIn<Text> {
  members.identify_caller(request, database.members())
}

pub fn main() {
  system.private_file_modes()  // so that this machine's other users can't read what it saves
  host = settings.host("HOST") else "127.0.0.1"
  port = settings.port("PORT") else 8080
  http_config = http.Config { max_body: 65_536, staff_role: Role.admin.rank, logged_params: ["id"] }

  // Check the settings first, since opening the data may upgrade it, and that can't be undone.
  http_config.validate(host)

  // An admin may create all of the accounts in one go.
  options = saved_state.Options {
    members: members.Options {
      max_members: max_accounts,
      max_hourly_sign_ups_per_ip: max_accounts,
    },
  }

  with saved_state.Store = database.open(options) {
    rescoring.rescore_old_data()
    members.add_admin_from_env("ADMIN_NAME", "ADMIN_PASSWORD", database, role: Role.admin.rank)
    cores.each(config.core_count(port), _ => {
      http.serve(
        host,
        port,
        http_config,
        sign_in,
        http.coded_errors,
        add_routes,
        store: database.upkeep(),
      )
    })
  }
}
