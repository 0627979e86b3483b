// Checkpoints send what they saw. A reading is kept even if nobody is known to have its chip, since
// a correction may give it a runner later.
import error
import json { Json }
import server/db { Page, Tx }
import server/http { SignedIn }
import server/owned
import server/row
import server/verbs { Verbs }
import ./access { Crew }
import ./roster { Chip, Reading }

pub fn add_routes(edit router: http.Router<Text>) {
  // A reading that's sent again is recognized by what it says, so it needs no key.
  router.change("POST /events/:event_id/readings", add_readings, key: :ignored)
  router.query("GET /events/:event_id/readings", list_readings)
}

// Results are rebuilt in memory from all of an event's readings.
const max_readings = 3_000_000

type Readings = List<Reading> where it.size <= 5000, "must be at most 5000"
data Batch is Json { readings: Readings }
data Receipt is Json { added: Int, repeated: Int }

// Stores all of the batch, or none of it.
fn add_readings(_: SignedIn<Text>, edit tx: Tx, event_id: Int, batch: Batch) -> Receipt {
  event = access.open_event(edit tx, event_id)
  for checkpoint in Set.of(batch.readings.map(reading => reading.checkpoint)) {
    if not event.setup.courses.any(course => course.has(checkpoint)) {
      fail error.bad_request("The event has no such checkpoint.", code: "unknown_checkpoint")
    }
  }

  added = event.add_readings(edit tx, batch.readings)
  total = row.required(tx.execute_one<Int>("""
    insert into {event.tally()} (event_id, readings) values ({event.id}, {added})
    on conflict (event_id) do update set readings = tally.readings + excluded.readings
    returning readings
    """))

  if total > max_readings {
    fail error.conflict("An event can have {max_readings} readings.", code: "event_full")
  }

  Receipt { added, repeated: batch.readings.size - added }
}

data Search is http.Query { chip: Chip? = none, unlinked: Bool = false }

fn list_readings(
  _: Crew,
  edit tx: Tx,
  event_id: Int,
  search: Search,
  paging: owned.Wanted<1000>,
) -> Page<Reading> {
  event = access.open_event(edit tx, event_id)
  var rows = event.readings()
  if search.chip is some(chip) { rows = rows.where("chip = {chip}") }
  if search.unlinked {
    rows = rows.where("not exists (select 1 from {event.chips()} where chip.chip = reading.chip)")
  }

  tx.page<Reading>(rows, "chip, checkpoint, at", paging.page())
}
