// A session service that replaces a renewal token each time it's used. NOTES.md lists the rules
// that must always hold, and README.md says what checks each of them.

import cores
import settings
import system
import server/config
import server/http
import server/jobs
import server/saved_state
import ./account
import ./callers { Bearer }
import ./harms
import ./policy { Policy }
import ./privacy
import ./routes
import ./state { database, delete_old_sessions, save_endings, trim_more }
import ./tokens { Signer }

// No other route can hand out a token.
claim never uses Signer.sign except [routes.start, routes.renew]

fn add_routes(edit router: http.Router<Bearer>) {
  routes.add_routes(edit router)
  account.add_routes(edit router)
  router.background(() => delete_old_sessions())
  router.background(() => save_endings())
  router.background(() => jobs.when_due(database, s => s.trimming.times(it => it.due), trim_more))
  router.health("/healthz", () => true)
}

fn main() {
  system.private_file_modes()  // so that this machine's other users can't read what it saves
  host = settings.host("HOST") else "127.0.0.1"
  port = settings.port("PORT") else 8080
  app_token = callers.app_token_from_settings()
  signer = Signer.from_settings()
  policy = Policy.from_settings()
  http_config = http.Config { max_body: 65_536 }

  // Every sign-in has the same caller, so a limit on one caller's keys would lock everyone out.
  store_options = saved_state.Options { max_idempotency_keys_per_caller: system.no_limit }

  // Check the settings first, since opening the data may upgrade it, and that can't be undone.
  http_config.validate(host)
  with settings.Given<Signer> = settings.give(signer),
      settings.Given<Policy> = settings.give(policy),
      saved_state.Store = database.open(store_options) {
    cores.each(config.core_count(port), _ => {
      http.serve(
        host,
        port,
        http_config,
        request => callers.sign_in(request, app_token, signer),
        http.coded_errors,
        add_routes,
        store: database.upkeep(),
      )
    })
  }
}
