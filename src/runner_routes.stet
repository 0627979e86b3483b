// The crew registers runners, each with a bib and the chips that are on it.
import error
import json { Json }
import server/db { Page, Tx }
import server/http { Created }
import server/owned
import server/verbs { Verbs }
import ./access { Crew }
import ./entries { Clash }
import ./event { Age, Code, Name }
import ./permit
import ./roster { Bib, Chip, Fitting, Gender, Roster, Runner, RunnerId }
import ./saved { Listed }
import ./turns

pub fn add_routes(edit router: http.Router<Text>) {
  turns.change(edit router, "POST /events/:event_id/runners", register)
  router.with(turns.listing, group => group.read("GET /events/:event_id/runners", list_runners))
}

// The whole roster is read for each correction. This is well above the largest marathon's field.
const max_runners = 100_000

type EntryChips = List<Chip> where it.size <= 4, "must be at most 4"

data Entry {
  name: Name,
  gender: Gender,
  age: Age,
  team: Name? = none,
  course: Code,
  bib: Bib,
  chips: EntryChips,
}

type Entries = List<Entry> where 1 <= it.size <= 1000, "must be 1 to 1000"
data Registration is Json { runners: Entries }
data Registered is Json { ids: List<RunnerId> }

// Registers all of the runners, or none.
fn register(_: Crew, edit tx: Tx, event_id: Int, new: Registration) -> Created<Registered> {
  locked = access.lock_event(edit tx, event_id)
  if new.runners.any(entry => locked.event.setup.course(entry.course) is none) {
    fail error.bad_request("The event has no such course.", code: "unknown_course")
  }

  last_id = saved.last_runner_id(edit tx, locked)
  if last_id > max_runners - new.runners.size {
    fail error.conflict("An event can have {max_runners} entries.", code: "event_full")
  }

  newcomers = numbered_after(last_id, new.runners)
  race = saved.load_clashes(edit tx, locked, newcomers)
  allowed = permit.for_entries(race, newcomers) catch clash { fail refuse(clash) }
  saved.save_entries(edit tx, locked, allowed)
  Created(Registered { ids: allowed.newcomers.runners.keys() })
}

fn numbered_after(last_id: Int, runners: [Entry]) -> Roster {
  var newcomers = Roster {}
  for index, entry in runners {
    id = RunnerId(last_id + 1 + index)
    Entry { name, gender, age, team, course, bib, .. } = entry
    newcomers.runners[id] = Runner { name, gender, age, team, course }
    if newcomers.wearers.has(bib) { fail refuse(:bib_taken) }
    newcomers.wearers[bib] = id
    for chip in entry.chips {
      if newcomers.fittings.has(chip) { fail refuse(:chip_taken) }
      newcomers.fittings[chip] = Fitting { bib }
    }
  }

  newcomers
}

table explain(clash: Clash) -> error.Sentence {
  :bib_taken         => "A bib is given to two runners."
  :chip_taken        => "A chip is put on two bibs."
  :chip_already_read => "A chip has been read since the gun. Register without it, and assign it by a correction."
}

fn refuse(clash: Clash) -> error.Error { error.conflict(explain(clash), code: "{clash}") }

data Search is http.Query { bib: Bib? = none }

fn list_runners(
  _: Crew,
  event_id: Int,
  search: Search,
  paging: owned.Wanted<1000>,
) -> Page<Listed> {
  turns.search(event_id, (tx, event) => {
    saved.list_runners(edit tx, event, search.bib, paging.page())
  })
}
