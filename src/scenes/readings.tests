// Storing readings, and turning some away.
import error
import json
import tasks
import time
import server/db { Db }
import server/test_db
import /src/main { with_server }
import /src/model
import /src/roster { Reading }
import /src/samples { city_marathon, seen }
import ./helpers/bodies { as_readings }
import ./helpers/caller { Caller, add_event, hire }
import ./helpers/locks { behind_lock }
import ./helpers/races { open_marathon, open_rivals }

with main

test "a reading is stored once, however many readers send it, and even for a stray chip" {
  with_server(() => {
    (crew, mat) = (open_marathon(), hire("mat", :reader))
    batch = [seen("c1", "10k", 50m), seen("stray", "10k", 51m), seen("c1", "10k", 50m)]
    added = tasks.map_index(3, _ => mat.send(batch).int_at("added"))
    expect added.sorted() == [0, 0, 2]
    expect crew.get("readings").json_at("items") == json.encode(batch[..2])
    expect crew.get("readings?chip=c1").json_at("items") == json.encode(batch[..1])
    expect crew.get("readings?unlinked=true").json_at("items") == json.encode(batch[1..2])
  })
}

// Makes the caller's event count as holding this many readings. slow/spare_chips.py stores as many.
fn pretend_to_hold(caller: Caller, readings: Int) {
  with Db = test_db.of_scene() {
    _ = db.execute("""
      insert into tally values ({caller.event_id}, {readings})
      on conflict (event_id) do update set readings = excluded.readings
      """)
  }
}

test "a batch with an unknown checkpoint, or past the event's quota, stores nothing" {
  with_server(() => {
    crew = open_marathon()
    first = seen("c1", "10k", 50m)
    expect crew.send([first, seen("c1", "11k", 55m)]).text_at("code") == "unknown_checkpoint"
    pretend_to_hold(crew, 2_999_999)
    expect crew.send([first, seen("c2", "10k", 55m)]).text_at("code") == "event_full"
    expect crew.send([first]).int_at("added") == 1
  })
}

test "a reader with a wild clock has its readings kept as they were sent" {
  with_server(() => {
    crew = open_marathon()
    batch = [
      "0000-01-01T00:00:00Z", "1970-01-01T00:00:00.000001Z", "9999-12-31T23:59:59.999999Z",
    ].map(at => Reading { chip: "c1", checkpoint: "10k", at: time.parse(at) else panic("a time") })

    expect crew.send(batch).int_at("added") == 3
    expect crew.get("readings").json_at("items") == json.encode(batch)
  })
}

test "the database refuses to edit or delete a reading" {
  with_server(() => {
    crew = open_marathon()
    batch = [seen("c1", "10k", 50m)]
    _ = crew.send(batch)
    with Db = test_db.of_scene() {
      expect db.execute("update reading set chip = 'c2'") fails error.Error { .. }
      expect db.execute("delete from reading") fails error.Error { .. }
    }

    expect crew.get("readings").json_at("items") == json.encode(batch)
  })
}

// ## An event that's nearly full

// A chip that lies by the finish is read each second. These are its readings from second `first`.
fn lying(chip: Str, first: Int, count: Int) -> List<Reading> {
  List.filled_by(count, n => seen(chip, "finish", 1s * (first + n)))
}

test "a spare chip by the mat doesn't take a finisher's place in a nearly full event" {
  with_server(() => {
    crew = open_rivals()
    _ = crew.send(lying("s0", 0, 100))
    pretend_to_hold(crew, 2_999_990)
    expect crew.send(lying("s0", 100, 10)).status() == 200
    expect crew.send([seen("a1", "finish", 3h)]).status() == 200
    expect crew.time_of(1) == 10_800_000
  })
}

test "from two million readings, only a chip's later ones at a checkpoint are turned away" {
  (held, first) = each((2_000_000, [3, 1, 1]), (1_999_999, [4, 1, 0]))
  with_server(() => {
    crew = open_rivals()
    _ = crew.send(lying("s0", 0, 200))
    pretend_to_hold(crew, held)
    batch = [seen("a1", "finish", 3h), seen("s0", "start", 1h), seen("x", "finish", 1h)]
      + lying("s0", 199, 2)

    expect crew.receipt_for(batch) == first and crew.time_of(1) == 10_800_000
    expect crew.receipt_for(batch) == [0, first[0] + 1, first[2]]

    // What counts is how many the chip had before the batch.
    expect crew.receipt_for(lying("y", 0, 99)) == [99, 0, 0]
    expect crew.receipt_for(lying("y", 99, 3)) == [3, 0, 0]
    expect crew.receipt_for(lying("y", 102, 1)) == [0, 0, 1]
  })
}

test "a chip test doesn't cost a runner her finish in a nearly full event" {
  with_server(() => {
    crew = open_rivals()
    _ = crew.send(lying("a1", -600, 100) + lying("b1", 0, 100))
    pretend_to_hold(crew, 2_000_000)
    expect crew.receipt_for([seen("a1", "finish", -1ms)]) == [0, 0, 1]
    expect crew.receipt_for([seen("a1", "finish", 4h)]) == [1, 0, 0]
    expect crew.time_of(1) == 14_400_000
    expect crew.receipt_for([seen("b1", "finish", 4h)]) == [0, 0, 1]
  })
}

test "readings with wild times are told from repeats, and turned away like any other" {
  with_server(() => {
    crew = open_rivals()
    batch = [
      "0000-01-01T00:00:00Z", "1970-01-01T00:00:00.000001Z", "9999-12-31T23:59:59.999998Z",
    ].map(at => Reading {
      chip: "s0",
      checkpoint: "finish",
      at: time.parse(at) else panic("a time"),
    })

    _ = crew.send(lying("s0", -100, 200) + batch)
    pretend_to_hold(crew, 3_000_000)
    later = batch.map(reading => Reading { ..reading, at: reading.at + 1us })
    expect crew.receipt_for(batch + later + later) == [0, 3, 6]
    expect crew.receipt_for([]) == [0, 0, 0]
  })
}

test "batches that come at once are turned away as if they'd come in turn" {
  (held, had) = each((1_999_999, 100), (2_000_000, 99))
  with_server(() => {
    crew = open_rivals()
    _ = crew.send(lying("s0", 0, had))
    pretend_to_hold(crew, held)

    // The lock keeps each batch from ending until they've all begun.
    receipts = behind_lock("select readings from tally for update", 2s, () => {
      tasks.map_index(4, i => crew.receipt_for(lying("s0", 100 + i, 1)))
    })

    expect receipts.count(receipt => receipt == [1, 0, 0]) == 1
    expect receipts.count(receipt => receipt == [0, 0, 1]) == 3
  })
}

// ## Against the plain model

// One of two chips, at one of two checkpoints, before the gun or since.
type Spot = Int where 0 <= it <= 7

type Near = Int where 0 <= it <= 4
type Batch = [(Spot, Near); 3]

// The minutes count away from the gun, and 0 is the nearest to it on either side.
fn read_at(spot: Int, minutes: Int) -> model.Read {
  minute = if spot % 2 == 0 { minutes } else { -1 - minutes }
  model.Read { chip: spot / 4, checkpoint: ["start", "finish"][spot / 2 % 2], minute }
}

test "a nearly full event stores just what the model does, and every first reading that fits" (
  is_almost_full: Bool,
  room: Near,
  had: [Near; 8],
  batches: [Batch; 8],
) {
  set_time_limit(5m)
  with_server(() => {
    crew = open_rivals()
    reads = [0, 1, 2, 3, 4, 5, 6, 7].flat_map(spot => {
      List.filled_by([100, 99, 0, 101, 98][had[spot]], minute => read_at(spot, minute))
    })

    // Another event's readings count for nothing here.
    _ = crew.in_event(add_event(city_marathon)).send(lying("c0", 0, 100))

    held = (if is_almost_full { 3_000_000 } else { 2_000_000 }) - room
    var plain = model.Store { reads, others: held - reads.size }
    _ = crew.send(as_readings(reads))
    pretend_to_hold(crew, held)
    for drawn in batches {
      batch = drawn.map(((spot, minute)) => read_at(spot, 98 + minute))
      match plain.receive(batch) {
        some(receipt) => expect crew.receipt_for(as_readings(batch)) == receipt
        none => expect crew.send(as_readings(batch)).text_at("code") == "event_full"
      }
    }

    stored = json.decode<List<Reading>>(crew.get("readings").json_at("items"))
    expect Set.of(stored) == Set.of(as_readings(plain.reads))
  })
}

// This asks nothing of the model, which could share a mistake of the rule's.
test "whatever else was read, a chip's first reading at a checkpoint since the gun is kept" (
  is_almost_full: Bool,
  had: [Near; 7],
  minutes: Near,
) {
  set_time_limit(5m)
  with_server(() => {
    crew = open_rivals()
    others = [1, 2, 3, 4, 5, 6, 7].flat_map(spot => {
      List.filled_by([100, 99, 0, 101, 300][had[spot - 1]], n => read_at(spot, n))
    })

    _ = crew.send(as_readings(others))
    pretend_to_hold(crew, if is_almost_full { 2_999_999 } else { 2_000_000 })
    expect crew.receipt_for(as_readings([read_at(0, minutes)])) == [1, 0, 0]
  })
}
