// A service that works out who would gain and lose from a change to income tax. NOTES.md lists the
// rules that must always hold. Any number of copies can share the database.

import cores
import keys
import settings
import system
import server/config
import server/db { Db }
import server/http
import ./access { Bearer, Role }
import ./accounts
import ./database
import ./publications
import ./results
import ./comparisons
import ./populations
import ./schemes

fn add_routes(edit router: http.Router<Bearer>) {
  accounts.add_routes(edit router)
  schemes.add_routes(edit router)
  populations.add_routes(edit router)
  comparisons.add_routes(edit router)
  results.add_routes(edit router)
  publications.add_routes(edit router)
  router.health("/healthz", () => true)
}

// HOSTS lists the names that the server answers to, and DATABASE_URL names the database.
fn main() {
  system.private_file_modes()  // so that this machine's other users can't read what it saves
  host = settings.host("HOST") else "127.0.0.1"
  port = settings.port("PORT") else 8080
  admin_token = Keys.get("ADMIN_TOKEN") else fail config.invalid("ADMIN_TOKEN", "it isn't set")
  if not keys.has_min_size(admin_token, 16) {
    fail config.invalid("ADMIN_TOKEN", "it's under 16 bytes, so it could be guessed")
  }

  policy = publications.Policy { min_sample: settings.int("MIN_SAMPLE", 1) else 10 }
  http_config = http.Config { max_body: 65_536, staff_role: Int(Role.admin) }

  // Check the settings first, since a migration can't be undone.
  http_config.validate(host)

  // A write has to lock any row that it relies on, before it reads it. Serializable transactions
  // wouldn't need to, but whether they conflict depends on Postgres's plans, even if they share no
  // rows, and each conflict would throw away a whole load or comparison.
  var opened = db.open_from_settings(db.all_read_committed())

  // A transaction sits idle while the other requests on its core compute, which can take seconds.
  // But one whose connection goes silent keeps its idempotency key for this long. The library takes
  // at least 5 s to notice that, and a retry waits 10 s for the key.
  opened.idle_transaction_timeout = 15s
  opened.migrate<database.Migrations>()

  // Up to four cores serve requests. They share what's created above, and the database's
  // connections.
  cores.each(config.core_count(port), _ => {
    with Db = opened, settings.Given = settings.give(policy) {
      http.serve(
        host,
        port,
        http_config,
        request => access.sign_in(request, admin_token),
        http.json_errors,
        add_routes,
      )
    }
  })
}
