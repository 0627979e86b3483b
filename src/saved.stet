// An event's roster, as rows. No other module may write them, and each write here takes a permit.
import format { Flat }
import json { Json }
import sql { Row }
import server/db { Page, Tx }
import server/row
import ./access { LockedEvent, OpenEvent }
import ./permit { EntryPermit, Permit }
import ./results { Race }
import ./roster { Bib, Chip, Fitting, Reading, Roster, Ruling, Runner, RunnerId }

data RunnerRow is Row {
  event_id: Int,
  id: RunnerId,
  runner: Runner,
  ruling: json.AsText<Ruling>? = none,
}

data BibRow is Row { event_id: Int, bib: Bib, runner_id: RunnerId }
data ChipRow is Row { event_id: Int, chip: Chip, fitting: Fitting }

fn roster_from(runners: [RunnerRow], bibs: [BibRow], chips: [ChipRow]) -> Roster {
  Roster {
    runners: Map.of(runners, each => (each.id, each.runner)),
    wearers: Map.of(bibs, each => (each.bib, each.runner_id)),
    fittings: Map.of(chips, each => (each.chip, each.fitting)),
    rulings: Map.of_pairs(runners.filter_map(each => (each.id, (try each.ruling).value))),
  }
}

// The readings come in one statement, so a batch that's arriving is either all there or all absent.
// A registration may be saved between a lookup's statements. With them in this order, every chip
// still leads to a runner, and the worst is a newcomer who has no time yet. The rows may come in
// any order.
pub fn load_race(edit tx: Tx, event: OpenEvent) -> Race {
  readings = tx.all<Reading>("select chip, checkpoint, at from {event.readings()}")
  chips = tx.all<ChipRow>("select * from {event.chips()}")
  bibs = tx.all<BibRow>("select * from {event.bibs()}")
  runners = tx.all<RunnerRow>("select * from {event.runners()}")
  Race { event: event.setup, roster: roster_from(runners, bibs, chips), readings }
}

// Loads a race whose roster can't change before a correction is saved.
pub fn load_locked(edit tx: Tx, locked: LockedEvent) -> Race {
  // Nobody sees a reading that's missing from it until then.
  claim before load_race(_, event) {
    any OpenEvent.hold_off_lookups(held, _) returned _ { held.id == event.id }
  }

  locked.event.hold_off_lookups(edit tx)
  load_race(edit tx, locked.event)
}

// Like `load_race`, with only one runner, their ruling and links, and the readings of their chips.
pub fn load_runner(edit tx: Tx, event: OpenEvent, id: RunnerId) -> Race {
  runners = tx.all<RunnerRow>("select * from {event.runners()} where id = {id}")
  bibs = tx.all<BibRow>("select * from {event.bibs()} where runner_id = {id}")
  numbers = bibs.map(each => each.bib)
  chips = tx.all<ChipRow>("select * from {event.chips()} where bib = any({numbers})")
  codes = chips.map(each => each.chip)
  readings =
    tx.all<Reading>("select chip, checkpoint, at from {event.readings()} where chip = any({codes})")

  Race { event: event.setup, roster: roster_from(runners, bibs, chips), readings }
}

// Like `load_locked`, with only what the newcomers could clash with: their bibs and chips, if those
// are in use, and one reading of their chips since the gun, if there's any.
pub fn load_clashes(edit tx: Tx, locked: LockedEvent, newcomers: Roster) -> Race {
  event = locked.event
  (numbers, codes) = (newcomers.wearers.keys(), newcomers.fittings.keys())
  bibs = tx.all<BibRow>("select * from {event.bibs()} where bib = any({numbers})")
  chips = tx.all<ChipRow>("select * from {event.chips()} where chip = any({codes})")
  readings = tx.all<Reading>("""
    select chip, checkpoint, at from {event.readings()}
    where chip = any({codes}) and at >= {event.setup.starts_at} limit 1
    """)

  Race { event: event.setup, roster: roster_from([], bibs, chips), readings }
}

pub data Listed is Json { id: RunnerId, runner: Flat<Runner>, bibs: List<Bib> }

// Returns a page of the event's runners, or just the one who wears this bib.
pub fn list_runners(
  edit tx: Tx,
  event: OpenEvent,
  bib: Bib?,
  wanted: db.PageRequest,
) -> Page<Listed> {
  var rows = event.runners()
  if bib is some(number) {
    rows = rows.where("id = (select bib.runner_id from {event.bibs()} where bib.bib = {number})")
  }

  page = tx.page<RunnerRow>(rows, "id", wanted)
  bibs = bibs_of(edit tx, event, page.items)
  items = page.items.map(each => Listed {
    id: each.id,
    runner: Flat(each.runner),
    bibs: (bibs.get(each.id) else []).map(worn => worn.bib),
  })

  Page { items, next: page.next }
}

// Takes runners in order of id. This is a statement of its own, since in a subquery Postgres might
// go through all of the event's bibs for each runner.
fn bibs_of(edit tx: Tx, event: OpenEvent, runners: [RunnerRow]) -> Map<RunnerId, List<BibRow>> {
  first = runners.first() else return Map()
  last = runners[runners.size - 1]
  worn = tx.all<BibRow>("""
    select * from {event.bibs()} where runner_id between {first.id} and {last.id} order by bib
    """)

  worn.group_by(each => each.runner_id)
}

// Counts merged entries too. It's 0 if there are no entries.
pub fn last_runner_id(edit tx: Tx, locked: LockedEvent) -> Int {
  row.required(tx.one<Int>("select coalesce(max(id), 0) from {locked.runners()}"))
}

pub fn save_entries(edit tx: Tx, locked: LockedEvent, permit: EntryPermit) {
  (event_id, new) = (locked.event.id, permit.newcomers)
  _ = tx.insert_all(
    locked.runners(),
    new.runners.map((id, runner) => RunnerRow { event_id, id, runner }),
  )
  _ = tx.insert_all(
    locked.bibs(),
    new.wearers.map((bib, runner_id) => BibRow { event_id, bib, runner_id }),
  )
  _ = tx.insert_all(
    locked.chips(),
    new.fittings.map((chip, fitting) => ChipRow { event_id, chip, fitting }),
  )
}

// Writes the rows that a correction changes.
pub fn save_roster(edit tx: Tx, locked: LockedEvent, permit: Permit) {
  (before, after) = (permit.before, permit.after)
  for id, was in before.runners {
    match after.runners.get(id) {
      none => tx.must_change("update {locked.runners()} set is_merged = true where id = {id}")
      some(runner) => if runner != was {
        Runner { name, gender, age, team, course } = runner
        tx.must_change("""
          update {locked.runners()}
          set name = {name}, gender = {gender}, age = {age}, team = {team}, course = {course}
          where id = {id}
          """)
      }
    }

    if after.rulings.get(id) != before.rulings.get(id) {
      ruling = after.rulings.get(id).map(each => json.AsText(each))
      tx.must_change("update {locked.runners()} set ruling = {ruling} where id = {id}")
    }
  }

  for bib, wearer in after.wearers {
    if before.wearers.get(bib) != wearer {
      tx.must_change("update {locked.bibs()} set runner_id = {wearer} where bib = {bib}")
    }
  }

  for chip, fitting in before.fittings {
    if after.fittings.get(chip) != fitting {
      tx.must_change("delete from {locked.chips()} where chip = {chip}")
    }
  }

  for chip, fitting in after.fittings {
    if before.fittings.get(chip) != fitting {
      tx.insert(locked.chips(), ChipRow { event_id: locked.event.id, chip, fitting })
    }
  }
}
