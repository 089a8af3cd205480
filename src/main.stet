// Tracks the gold issued to goldsmiths, and withholds more until their earlier metal is accounted
// for. Any number of copies can share the database. database.stet has the tables and their rules,
// and access.stet says who may do what.

import cores
import keys
import settings
import system
import server/config
import server/db { Db }
import server/http
import ./access { Bearer }
import ./alloys
import ./database
import ./issue_views
import ./jobs
import ./losses
import ./moves
import ./people
import ./returns
import ./settlements
import ./signing
import ./weighings

fn add_routes(edit router: http.Router<Bearer>) {
  people.add_routes(edit router)
  alloys.add_routes(edit router)
  jobs.add_routes(edit router)

  // These read an issue with all its moves. A full page can have 24 MB of them, which is near the
  // usual limits, and an issue from a build that didn't limit its moves can have far more.
  router.with(http.Options { cpu: 5s, memory: 1 << 30 }, group => {
    issue_views.add_routes(edit group)
    signing.add_routes(edit group)
    moves.add_routes(edit group)
    weighings.add_routes(edit group)
    returns.add_routes(edit group)
    settlements.add_routes(edit group)
  })

  losses.add_routes(edit router)
  router.health("/healthz", () => true)
}

// HOSTS lists the names that the server answers to, and DATABASE_URL names the database.
fn main() {
  system.private_file_modes()  // so that this machine's other users can't read what it saves
  host = settings.host("HOST") else "127.0.0.1"
  port = settings.port("PORT") else 8080
  manager_token =
    Keys.get("MANAGER_TOKEN") else fail config.invalid("MANAGER_TOKEN", "it isn't set")
  if not keys.has_min_size(manager_token, 16) {
    fail config.invalid("MANAGER_TOKEN", "it's under 16 bytes, so it could be guessed")
  }

  http_config = http.Config { max_body: 65_536 }

  // Check the settings first, since a migration can't be undone.
  http_config.validate(host)

  // Transactions behave as if they ran one at a time, across all copies of the server. So what a
  // handler has checked is still true when it commits.
  var opened = db.open_from_settings(db.all_serializable())
  opened.migrate<database.Migrations>()

  // Up to four cores serve requests. They share what's created above, and the database's
  // connections. Each has its own copy of anything that's created inside this call.
  cores.each(config.core_count(port), _ => {
    with Db = opened {
      http.serve(
        host,
        port,
        http_config,
        request => access.sign_in(request, manager_token),
        http.json_errors,
        add_routes,
      )
    }
  })
}
