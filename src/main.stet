// Gates Before Milking: follows a dairy farm's lanes and gates to see where each group of animals
// could wander, and orders the gate changes for milking. NOTES.md lists what must always hold.

import cores
import keys
import settings
import system
import server/config
import server/db { Db }
import server/http
import ./access { Role }
import ./chores
import ./database
import ./mapping
import ./moves
import ./people
import ./planning
import ./records

// Only these write to the database, so every change to the farm takes its turn by the lock.
claim never uses Db.write except [
  records.update,
  records.redraw,
  people.add_person,
  people.revoke_token,
]

// Ending a token takes the lock too. So nothing is saved for somebody once theirs has been ended.
claim before access.confirm_access(_, _) inside db.change { access.lock_farm returned _ }
claim before Db.write inside db.change { access.confirm_access returned _ }

fn add_routes(edit router: http.Router<Text>) {
  // Reporting is the only write that doesn't need a parent.
  claim before http.Router.adds(_, route, _) {
    route.entry is :staff or not route.writes or route.text == "POST /reports"
  }

  people.add_routes(edit router)
  mapping.add_routes(edit router)
  chores.add_routes(edit router)
  planning.add_routes(edit router)
  moves.add_routes(edit router)
  router.health("/healthz", () => true)
}

// HOSTS lists the names that the server answers to, and DATABASE_URL names the database.
fn main() {
  system.private_file_modes()  // so that this machine's other users can't read what it saves
  host = settings.host("HOST") else "127.0.0.1"
  port = settings.port("PORT") else 8080
  admin_token = Keys.get("ADMIN_TOKEN") else fail config.invalid("ADMIN_TOKEN", "it isn't set")
  if not keys.has_min_size(admin_token, 16) {
    fail config.invalid("ADMIN_TOKEN", "it's under 16 bytes, so it could be guessed")
  }

  // These leave room for the largest map, with the longest names.
  http_config = http.Config { max_body: 4 << 20, cpu: 2s, staff_role: Int(Role.parent) }

  // Check the settings first, since a migration can't be undone.
  http_config.validate(host)

  // Most changes touch the same rows, so they all take turns by `access.take_turn`.
  var opened = db.open_from_settings(db.all_read_committed())
  opened.migrate<database.Migrations>()

  // Up to four cores serve requests. They share what's created above, and the database's
  // connections. Each has its own copy of anything that's created inside this call
  // (`stet doc SERVICE.cores`).
  cores.each(config.core_count(port), _ => {
    with Db = opened {
      http.serve(
        host,
        port,
        http_config,
        request => access.sign_in(request, admin_token),
        http.json_errors,
        add_routes,
      )
    }
  })
}
