// A wiring register for a small satellite, as an HTTP API on Postgres. Any number of copies can
// share the database. NOTES.md lists what must never happen, and README.md says what stops it.

import cores
import keys
import settings
import system
import server/config
import server/db { Db, Tx }
import server/http
import ./access { Login }
import ./accounts
import ./boards
import ./cables
import ./corrections
import ./database
import ./deleted_wires
import ./new_wires
import ./past_swaps
import ./revisions
import ./swaps
import ./wires

// The claims on `swap_board` only cover that route. These keep another from going round it, to move
// or drop a wire, or to change what's installed.
claim never uses swaps.install except [swaps.swap_board]
claim never uses access.wires_to_swap except [swaps.install]
claim never uses access.boards_to_swap except [swaps.install]
claim never uses access.swaps_for except [swaps.install]
claim never uses access.wires_for except [wires.add_wire, wires.delete_wire]

// A deleted wire is only forgotten by the swap that reports it, by a new wire, or with its cable.
claim never uses access.deleted_wires_to_swap except [swaps.install]
claim never uses access.deleted_wires_for except [deleted_wires.remember, deleted_wires.undo]
claim never uses deleted_wires.undo except [wires.add_wire]

// A wire only stops being new, and a cable only counts as listed, by a swap.
claim never uses new_wires.mark_listed except [swaps.install]
claim never uses access.cables_to_swap except [new_wires.mark_listed]

// Once it's recorded, a pin is only written by a correction.
claim never uses access.pins_for except [revisions.add_revision, corrections.correct_pin]

fn add_routes(edit router: http.Router<Login>) {
  accounts.add_routes(edit router)
  boards.add_routes(edit router)
  revisions.add_routes(edit router)
  corrections.add_routes(edit router)
  cables.add_routes(edit router)
  wires.add_routes(edit router)
  swaps.add_routes(edit router)
  past_swaps.add_routes(edit router)
  router.health("/healthz", () => true)
}

// HOSTS lists the names that the server answers to, and DATABASE_URL names the database.
fn main() {
  system.private_file_modes()  // so that this machine's other users can't read what it saves
  host = settings.host("HOST") else "127.0.0.1"
  port = settings.port("PORT") else 8080
  admin_token = Keys.get("ADMIN_TOKEN") else fail config.invalid("ADMIN_TOKEN", "it isn't set")
  if not keys.has_min_size(admin_token, 16) {
    fail config.invalid("ADMIN_TOKEN", "it's under 16 bytes, so it could be guessed")
  }

  http_config = http.Config { max_body: 65_536 }

  // Check the settings first, since a migration can't be undone.
  http_config.validate(host)

  // Transactions behave as if they ran one at a time, across all copies of the server. So what a
  // handler has checked is still true when it commits.
  var opened = db.open_from_settings(db.all_serializable())
  opened.migrate<database.Migrations>()

  // Up to four cores serve requests. They share what's created above, and the database's
  // connections. Each has its own copy of anything that's created inside this call
  // (`stet doc SERVICE.cores`).
  cores.each(config.core_count(port), _ => {
    with Db = opened {
      http.serve(
        host,
        port,
        http_config,
        request => access.sign_in(request, admin_token),
        http.json_errors,
        add_routes,
      )
    }
  })
}
