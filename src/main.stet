// A race timing service on Postgres. Any number of copies can share the database. NOTES.md lists
// the rules that must always hold.

import cores
import keys
import settings
import system
import server/config
import server/db { Db, Tx }
import server/http
import ./access { Role }
import ./accounts
import ./correction_routes
import ./database
import ./event_routes
import ./permit
import ./reading_routes
import ./result_routes
import ./runner_routes
import ./saved
import ./turns

// A permit is only as good as the race that it was judged on. So in every route, that's what was
// last loaded under the event's lock.
claim before permit.without_referee(race, _) inside db.change {
  last saved.load_locked returned loaded and identical(loaded, race)
}

claim before permit.by_referee(_, race, _, _) inside db.change {
  last saved.load_locked returned loaded and identical(loaded, race)
}

claim before permit.for_entries(race, newcomers) inside db.change {
  last saved.load_clashes(_, _, asked_about) returned loaded
    and identical(loaded, race)
    and identical(asked_about, newcomers)
}

// It's then saved to the event that was loaded.
claim before saved.save_roster(_, locked, allowed) inside db.change {
  last saved.load_locked(_, source) returned loaded
    and identical(source, locked)
    and identical(allowed.before, loaded.roster)
}

claim before saved.save_entries(_, locked, allowed) inside db.change {
  last saved.load_clashes(_, source, asked_about) returned _
    and identical(source, locked)
    and identical(allowed.newcomers, asked_about)
}

// Readings keep arriving while a correction is worked out, and it isn't judged with those. So no
// route times anyone until it has waited for that correction, and kept the next from starting.
claim before saved.load_race(_, event) inside db.change, db.transaction {
  any access.OpenEvent.hold_off_corrections(held, _) returned _ { held.id == event.id }
    or any access.OpenEvent.hold_off_lookups(held, _) returned _ { held.id == event.id }
}

claim before saved.load_runner(_, event, _) inside db.transaction {
  any access.OpenEvent.hold_off_corrections(held, _) returned _ { held.id == event.id }
}

// A request holds a connection while it waits for an event's locks or loads a whole event. So it
// needs one of the slots for that, or a crowd would take the connections that readings need.
claim before access.lock_event(_, _) inside turns.with_connection { true }
claim before saved.load_race(_, _) inside turns.with_connection { true }
claim before access.OpenEvent.hold_off_corrections(_, _) inside turns.with_connection { true }

// So does a list or a search, however quick it's meant to be.
claim before Tx.page(_, _, _, _) inside turns.with_connection { true }

fn add_routes(edit router: http.Router<Text>) {
  accounts.add_routes(edit router)
  event_routes.add_routes(edit router)
  runner_routes.add_routes(edit router)
  reading_routes.add_routes(edit router)
  result_routes.add_routes(edit router)
  correction_routes.add_routes(edit router)
  router.health("/healthz", () => true)
}

// HOSTS lists the names that the server answers to, and DATABASE_URL names the database.
fn main() {
  system.private_file_modes()  // so that this machine's other users can't read what it saves
  host = settings.host("HOST") else "127.0.0.1"
  port = settings.port("PORT") else 8080
  admin_token = Keys.get("ADMIN_TOKEN") else fail config.invalid("ADMIN_TOKEN", "it isn't set")
  if not keys.has_min_size(admin_token, 16) {
    fail config.invalid("ADMIN_TOKEN", "it's under 16 bytes, so it could be guessed")
  }

  http_config = http.Config { max_body: 1 << 20, staff_role: Int(Role.admin) }

  // Check the settings first, since a migration can't be undone.
  http_config.validate(host)

  // Changes to an event's roster take turns by `access.lock_event`. A correction takes long enough
  // to work out that a crew's serializable transactions would keep running each other again.
  var opened = db.open_from_settings(db.all_read_committed())

  // A large event's correction is worked out between two statements, for longer than the usual 3 s.
  opened.idle_transaction_timeout = 30s
  opened.migrate<database.Migrations>()

  // Up to four cores serve requests. They share what's created above, and the database's
  // connections. Each has its own copy of anything that's created inside this call.
  cores.each(config.core_count(port), _ => {
    with Db = opened {
      http.serve(
        host,
        port,
        http_config,
        request => access.sign_in(request, admin_token),
        http.json_errors,
        add_routes,
      )
    }
  })
}
