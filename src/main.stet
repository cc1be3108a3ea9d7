// A toolroom service that follows dimensions across a mold to find the gap between two faces, and
// chooses a shim to correct it. Any number of copies can share the database.
//
// The calculations use no database, and build on each other in this order: ranges, stacks, chains,
// forests, parts, stackups, windows, summaries, catalogs and shims, whose parts are in shims/.
// drawings and reports feed them a mold's rows, and reports shapes the replies that show a range.
// database has the tables and their rules, access says who may write each, and seats refuses a
// change that would spoil a seat. The modules in add_routes have the routes, and names and microns
// have the types that they read. scenes/ has the tests that run the whole server, by subject.

import cores
import keys
import settings
import system
import server/config
import server/db { Db }
import server/http
import ./access { Role }
import ./accounts
import ./database
import ./faces
import ./dimensions
import ./gaps
import ./measurements
import ./fitting
import ./molds
import ./stock

fn add_routes(edit router: http.Router<Text>) {
  accounts.add_routes(edit router)
  molds.add_routes(edit router)
  faces.add_routes(edit router)
  dimensions.add_routes(edit router)
  stock.add_routes(edit router)

  // These work out all of a mold's gaps, which for the largest takes more than the usual 250 ms.
  // With a million different stacks to choose from, it also takes more than the usual 256 MiB.
  router.with(http.Options { cpu: 10s, memory: 512 << 20 }, group => {
    gaps.add_routes(edit group)
    measurements.add_routes(edit group)
    fitting.add_routes(edit group)
  })

  router.health("/healthz", () => true)
}

// A change that writes a mold's rows has locked that mold. `db.wrapped` is one try of a handler.
claim before access.faces_to_edit(_, mold_id) inside db.wrapped {
  access.lock_mold(_, mold_id) returned _
}

claim before access.dimensions_to_edit(_, mold_id) inside db.wrapped {
  access.lock_mold(_, mold_id) returned _
}

claim before access.gaps_to_edit(_, mold_id) inside db.wrapped {
  access.lock_mold(_, mold_id) returned _
}

// These rows don't name their mold, so the rule can only ask for some mold's lock.
claim before access.measurements_to_edit(_) inside db.wrapped { access.lock_mold returned _ }
claim before access.fittings_to_edit(_) inside db.wrapped { access.lock_mold returned _ }

// Nothing that was read before the wait for that lock is relied on after it.
claim before access.lock_mold(_, _) inside db.wrapped {
  access.faces never called
    and access.dimensions never called
    and access.gaps never called
    and access.measurements never called
    and access.fittings never called
}

// HOSTS lists the names that the server answers to, and DATABASE_URL names the database.
fn main() {
  system.private_file_modes()  // so that this machine's other users can't read what it saves
  host = settings.host("HOST") else "127.0.0.1"
  port = settings.port("PORT") else 8080
  admin_token = Keys.get("ADMIN_TOKEN") else fail config.invalid("ADMIN_TOKEN", "it isn't set")
  if not keys.has_min_size(admin_token, 16) {
    fail config.invalid("ADMIN_TOKEN", "it's under 16 bytes, so it could be guessed")
  }

  http_config = http.Config { max_body: 65_536, staff_role: Int(Role.admin) }

  // Check the settings first, since a migration can't be undone.
  http_config.validate(host)

  // A change locks its mold, across all copies of the server, so what its handler has checked is
  // still true when it commits. Serializable transactions would do that with no locks, but Postgres
  // sees conflicts between different molds, and a slow change then loses to quick ones every time.
  var opened = db.open_from_settings(db.all_read_committed())

  // A mold's gaps are worked out between statements, and the usual 3 s is less than that may take.
  opened.idle_transaction_timeout = 10s
  opened.migrate<database.Migrations>()

  // Up to four cores serve requests. They share what's created above, and the database's
  // connections. Each has its own copy of anything that's created inside this call
  // (`stet doc SERVICE.cores`).
  cores.each(config.core_count(port), _ => {
    with Db = opened {
      http.serve(
        host,
        port,
        http_config,
        request => access.sign_in(request, admin_token),
        http.json_errors,
        add_routes,
      )
    }
  })
}
