// Checkpoints send what they saw. A reading is kept even if nobody is known to have its chip, since
// a correction may give it a runner later.
import error
import json { Json }
import server/db { Page, Tx }
import server/http { SignedIn }
import server/owned
import server/row
import server/verbs { Verbs }
import ./access { Crew, OpenEvent }
import ./roster { Chip, Reading }
import ./turns

pub fn add_routes(edit router: http.Router<Text>) {
  // A reading that's sent again is recognized by what it says, so it needs no key.
  router.change("POST /events/:event_id/readings", add_readings, key: :ignored)
  router.with(turns.listing, group => group.read("GET /events/:event_id/readings", list_readings))
}

// Results are rebuilt in memory from all of an event's readings.
const max_readings = 3_000_000

// From here on, the rest are kept for chips that have had fewer than `plenty` at the checkpoint.
// Readings from before the gun are counted apart, so that chip tests can't use up a finisher's.
const nearly_full = 2_000_000
const plenty = 100

type Readings = List<Reading> where it.size <= 5000, "must be at most 5000"
data Batch is Json { readings: Readings }
data Receipt is Json { added: Int, repeated: Int, turned_away: Int }

// Stores all of the batch that isn't turned away, or none of it.
fn add_readings(_: SignedIn<Text>, edit tx: Tx, event_id: Int, batch: Batch) -> Receipt {
  event = access.open_event(edit tx, event_id)
  for checkpoint in Set.of(batch.readings.map(reading => reading.checkpoint)) {
    if not event.setup.courses.any(course => course.has(checkpoint)) {
      fail error.bad_request("The event has no such checkpoint.", code: "unknown_checkpoint")
    }
  }

  sent = batch.readings
  stored = store_all(edit tx, event, sent) else store_sparingly(edit tx, event, sent)
  Receipt {
    added: stored.added,
    repeated: stored.kept - stored.added,
    turned_away: sent.size - stored.kept,
  }
}

// How many of a batch weren't turned away, and how many of those were new.
data Stored { kept: Int, added: Int }

// Stores nothing, and returns none, if the event is nearly full. It locks the tally last, so that
// batches are stored side by side, and backs out if others took the room first.
fn store_all(edit tx: Tx, event: OpenEvent, readings: [Reading]) -> Stored? {
  held = tx.one<Int>("select readings from {event.tally()}") else 0
  if held >= nearly_full { return none }
  tx.savepoint(nested => {
    added = event.add_readings(edit nested, readings)
    held_before = add_to_tally(edit nested, event, added) - added
    if held_before < nearly_full { return some(Stored { kept: readings.size, added }) }
    nested.rollback()
    none
  })
}

// For an event that's nearly full. It locks the tally first, so that the batch is judged on all
// that came before it.
fn store_sparingly(edit tx: Tx, event: OpenEvent, readings: [Reading]) -> Stored {
  lock_tally(edit tx, event)
  surplus = find_surplus(edit tx, event, readings)
  kept = readings.filter(reading => not surplus.has(reading))
  added = event.add_readings(edit tx, kept)
  if add_to_tally(edit tx, event, added) > max_readings {
    fail error.conflict("An event can have {max_readings} readings.", code: "event_full")
  }

  Stored { kept: kept.size, added }
}

// The event has to have had a batch, or there's no row to lock.
fn lock_tally(edit tx: Tx, event: OpenEvent) {
  _ = row.required(tx.one<Int>("select readings from {event.tally()} for no key update"))
}

// Returns the new total.
fn add_to_tally(edit tx: Tx, event: OpenEvent, added: Int) -> Int {
  row.required(tx.execute_one<Int>("""
    insert into {event.tally()} (event_id, readings) values ({event.id}, {added})
    on conflict (event_id) do update set readings = tally.readings + excluded.readings
    returning readings
    """))
}

// Returns those that are new, and whose chips already have plenty at their checkpoints, on their
// side of the gun. Each lookup goes by the primary key, and stops short of counting a chip that may
// have a million.
fn find_surplus(edit tx: Tx, event: OpenEvent, readings: [Reading]) -> Set<Reading> {
  chips = readings.map(reading => reading.chip)
  checkpoints = readings.map(reading => reading.checkpoint)
  times = readings.map(reading => reading.at)
  gun = event.setup.starts_at

  // A bitmap scan can't stop short, and Postgres would pick one if it expected few readings.
  avoid_plan(edit tx, :bitmapscan)
  Set.of(tx.all<Reading>("""
    with crowded as materialized (
      select chip, checkpoint, array_agg(at) as times
      from unnest({chips}::text[], {checkpoints}::text[], {times}::timestamptz[])
        as sent (chip, checkpoint, at)
      join (values ('-infinity', {gun}::timestamptz), ({gun}::timestamptz, 'infinity'))
        as side (since, until) on side.since <= sent.at and sent.at < side.until
      group by chip, checkpoint, side.since, side.until
      having exists (
        select 1 from {event.readings()}
        where reading.chip = sent.chip and reading.checkpoint = sent.checkpoint
          and side.since <= reading.at and reading.at < side.until
        order by reading.at offset {plenty - 1} limit 1))
    select chip, checkpoint, moment.at from crowded, unnest(times) moment(at)
    where (
      select 1 from {event.readings()}
      where reading.chip = crowded.chip and reading.checkpoint = crowded.checkpoint
        and reading.at = moment.at) is null
    """))
}

data Search is http.Query { chip: Chip? = none, unlinked: Bool = false }

fn list_readings(
  _: Crew,
  event_id: Int,
  search: Search,
  paging: owned.Wanted<1000>,
) -> Page<Reading> {
  turns.search(event_id, (tx, event) => {
    var rows = event.readings()
    if search.chip is some(chip) { rows = rows.where("chip = {chip}") }
    if search.unlinked {
      // Postgres doesn't know how large the event is. Looking up each reading's chip would take six
      // times as long, in the largest, as going through the chips and the readings side by side.
      avoid_plan(edit tx, :nestloop)
      rows = rows.where("not exists (select 1 from {event.chips()} where chip.chip = reading.chip)")
    }

    tx.page<Reading>(rows, "chip, checkpoint, at", paging.page())
  })
}

type Plan = bitmapscan | nestloop

// Has Postgres avoid this kind of plan until the transaction ends. So it covers the statements that
// come later in it too, but not the next request to use the connection.
fn avoid_plan(edit tx: Tx, plan: Plan) {
  setting = "enable_{plan}"
  _ = tx.one<Text>("select set_config({setting}, 'off', true)")
}
