// The crew registers runners, each with a bib and the chips that are on it.
import error
import json { Json }
import sql { Row }
import server/db { Page, Tx }
import server/http { Created }
import server/owned
import server/row
import server/verbs { Verbs }
import ./access { Crew, OpenEvent }
import ./event { Age, Code, Name }
import ./roster { Bib, Chip, Fitting, Gender, Runner, RunnerId }
import ./saved { BibRow, ChipRow, RunnerRow }

pub fn add_routes(edit router: http.Router<Text>) {
  router.change("POST /events/:event_id/runners", register)
  router.query("GET /events/:event_id/runners", list_runners)
}

// The whole roster is read for each correction. This is well above the largest marathon's field.
const max_runners = 100_000

type EntryChips = List<Chip> where it.size <= 4, "must be at most 4"

data Entry {
  name: Name,
  gender: Gender,
  age: Age,
  team: Name? = none,
  course: Code,
  bib: Bib,
  chips: EntryChips,
}

type Entries = List<Entry> where 1 <= it.size <= 1000, "must be 1 to 1000"
data Registration is Json { runners: Entries }
data Registered is Json { ids: List<RunnerId> }

// Registers all of the runners, or none.
fn register(_: Crew, edit tx: Tx, event_id: Int, new: Registration) -> Created<Registered> {
  locked = access.lock_event(edit tx, event_id)
  if new.runners.any(entry => locked.event.setup.course(entry.course) is none) {
    fail error.bad_request("The event has no such course.", code: "unknown_course")
  }

  last_id = row.required(tx.one<Int>("select coalesce(max(id), 0) from {locked.runners()}"))
  if last_id > max_runners - new.runners.size {
    fail error.conflict("An event can have {max_runners} entries.", code: "event_full")
  }

  var runners = List<RunnerRow>(), bibs = List<BibRow>(), chips = List<ChipRow>()
  for index, entry in new.runners {
    id = RunnerId(last_id + 1 + index)
    Entry { name, gender, age, team, course, bib, .. } = entry
    runners.push(RunnerRow { event_id, id, runner: Runner { name, gender, age, team, course } })
    bibs.push(BibRow { event_id, bib, runner_id: id })
    for chip in entry.chips {
      chips.push(ChipRow { event_id, chip, fitting: Fitting { bib } })
    }
  }

  _ = tx.insert_all(locked.runners(), runners)
  if tx.insert_all_new_and_count(locked.bibs(), "event_id, bib", bibs) < bibs.size {
    fail error.conflict("A bib is given to two runners.", code: "bib_taken")
  }

  if tx.insert_all_new_and_count(locked.chips(), "event_id, chip", chips) < chips.size {
    fail error.conflict("A chip is put on two bibs.", code: "chip_taken")
  }

  check_unread(edit tx, locked.event, chips.map(added => added.chip))
  Created(Registered { ids: runners.map(added => added.id) })
}

// Otherwise a late entry could pick up readings, and an award, with no referee looking.
fn check_unread(edit tx: Tx, event: OpenEvent, chips: [Chip]) {
  read_chip = tx.one<Text>("""
    select chip from {event.readings()}
    where chip = any({chips}) and at >= {event.setup.starts_at} limit 1
    """)

  if read_chip is not none {
    fail error.conflict(
      "A chip has been read since the gun. Register without it, and assign it by a correction.",
      code: "chip_already_read",
    )
  }
}

data Listed is Json, Row {
  id: RunnerId,
  name: Name,
  gender: Gender,
  age: Age,
  team: Name?,
  course: Code,
  bibs: List<Bib>,
}

data Search is http.Query { bib: Bib? = none }

fn list_runners(
  _: Crew,
  edit tx: Tx,
  event_id: Int,
  search: Search,
  paging: owned.Wanted<1000>,
) -> Page<Listed> {
  event = access.open_event(edit tx, event_id)
  var rows: sql.Rows<Listed> = """
    select id, name, gender, age, team, course,
      array(select bib.bib from {event.bibs()} where runner_id = runner.id order by 1) as bibs
    from {event.runners()}
    """

  if search.bib is some(number) {
    rows = rows.where("id in (select bib.runner_id from {event.bibs()} where bib.bib = {number})")
  }

  tx.page<Listed>(rows, "id", paging.page())
}
