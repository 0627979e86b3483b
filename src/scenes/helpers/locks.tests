// Scenes hold a lock from another connection, to make a request as slow as a large event's, or to
// stop it at a known point.
import sql
import tasks
import server/db { Db }
import server/scenarios { wait }
import server/test_db

// Holds the lock for this long, and runs `calls` a second into that.
pub fn behind_lock<R>(lock: sql.Statement, duration: Duration, calls: fn() -> R) -> R {
  tasks.all(() => after(1s, calls), () => hold(lock, duration)).0
}

pub fn after<R>(delay: Duration, call: fn() -> R) -> R {
  wait(delay)
  call()
}

fn hold(lock: sql.Statement, duration: Duration) {
  var connection = test_db.of_scene()
  connection.idle_transaction_timeout = none
  with Db = connection {
    db.bulk_transaction(tx => {
      tx.execute(lock)
      _ = tx.one<Int>("select 1")  // A write is only sent with the next read.
      _ = Timer.sleep(duration)
    })
  }
}
