// An HTTP service that works out what each insured field produced, from bin measurements, load
// records and sales. NOTES.md lists the rules that must always hold.

import cores
import keys
import settings
import system
import server/config
import server/db { Db }
import server/http
import ./access
import ./accounts
import ./bins
import ./database
import ./entering
import ./farms
import ./fields
import ./records
import ./reports

fn add_routes(edit router: http.Router<Text>) {
  accounts.add_routes(edit router)
  farms.add_routes(edit router)
  bins.add_routes(edit router)
  fields.add_routes(edit router)
  entering.add_routes(edit router)
  records.add_routes(edit router)
  reports.add_routes(edit router)
  router.health("/healthz", () => true)
}

// HOSTS lists the names that the server answers to, and DATABASE_URL names the database.
fn main() {
  system.private_file_modes()  // so that this machine's other users can't read what it saves
  host = settings.host("HOST") else "127.0.0.1"
  port = settings.port("PORT") else 8080
  admin_token = Keys.get("ADMIN_TOKEN") else fail config.invalid("ADMIN_TOKEN", "it isn't set")
  if not keys.has_min_size(admin_token, 16) {
    fail config.invalid("ADMIN_TOKEN", "it's under 16 bytes, so it could be guessed")
  }

  http_config = http.Config { max_body: 65_536, staff_role: access.staff_rank }

  // Check the settings first, since a migration can't be undone.
  http_config.validate(host)

  // Each write to a farm locks it as its caller is admitted. So a farm's writes take turns, across
  // all copies of the server, and what a handler has checked is still true when it commits.
  var opened = db.open_from_settings(db.all_read_committed())
  opened.migrate<database.Migrations>()

  cores.each(config.core_count(port), _ => {
    with Db = opened {
      http.serve(
        host,
        port,
        http_config,
        request => access.sign_in(request, admin_token),
        http.json_errors,
        add_routes,
      )
    }
  })
}
