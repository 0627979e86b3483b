// Scenes hold a lock from another connection, to make a request as slow as a large event's, or to
// stop it at a known point.
import sql
import tasks
import server/db { Db }
import server/scenarios { Reply, wait }
import server/test_db
import ./caller { Caller }

// Holds up every change to the caller's event, as a queue of large corrections would.
pub fn event_row(caller: Caller) -> sql.Statement {
  "select id from event where id = {caller.event_id} for no key update"
}

// Stops a swap of this bib when it's been judged, and isn't yet saved.
pub fn bib_row(bib: Int) -> sql.Statement {
  "select bib from bib where bib = {bib} for no key update"
}

// Holds up whatever loads a race, or lists its runners.
pub fn all_bibs() -> sql.Statement { "lock table bib" }

// Holds the lock for this long, and runs `calls` a second into that.
pub fn behind_lock<R>(lock: sql.Statement, duration: Duration, calls: fn() -> R) -> R {
  tasks.all(() => after(1s, calls), () => hold(lock, duration)).0
}

pub fn after<R>(delay: Duration, call: fn() -> R) -> R {
  wait(delay)
  call()
}

// Starts this many calls side by side, or this far apart.
pub fn statuses_of(
  count: Int,
  apart: Duration = 0s,
  call: concurrent fn(Int) -> Reply,
) -> List<Int> {
  tasks.map_index(count, i => after(apart * i, () => call(i).status()))
}

fn hold(lock: sql.Statement, duration: Duration) {
  var connection = test_db.of_scene()
  connection.idle_transaction_timeout = none
  with Db = connection {
    db.bulk_transaction(tx => {
      tx.execute(lock)
      _ = tx.one<Int>("select 1")  // A write is only sent with the next read.
      _ = Timer.sleep(duration)
    })
  }
}
