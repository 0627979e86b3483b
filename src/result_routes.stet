// The results and the awards, as they stand.
import error
import format { Flat }
import json { Json }
import server/http
import server/verbs { Verbs }
import ./access { Crew }
import ./awards { Award }
import ./event { Code }
import ./results { Standing }
import ./roster { Profile, Ruling, RunnerId }
import ./timing { Split, Timing }
import ./turns

pub fn add_routes(edit router: http.Router<Text>) {
  router.with(turns.lookup, group => {
    // A chip that's left on a mat can have most of an event's readings.
    group.write("GET HEAD /events/:event_id/runners/:id", show_runner)
    group.write("GET HEAD /events/:event_id/results", show_results)
    group.write("GET HEAD /events/:event_id/awards", show_awards)
  })
}

data RunnerView is Json {
  profile: Flat<Profile>,
  splits: List<Split>,
  timing: Timing,
  ruling: Ruling?,
}

fn show_runner(_: Crew, event_id: Int, id: RunnerId) -> RunnerView {
  race = turns.look_up_runner(event_id, id)
  runner = error.found(race.roster.runners.get(id))
  course = results.course_of(race.event, runner)
  readings = race.readings.filter(reading => race.roster.owner(reading) == id)
  RunnerView {
    profile: Flat(race.roster.profile(id)),
    splits: timing.splits_of(course, race.event.starts_at, readings),
    timing: timing.time_run(course, race.event.starts_at, readings),
    ruling: race.roster.rulings.get(id),
  }
}

data Filter is http.Query { course: Code? = none, flagged: Bool = false, ruled: Bool = false }
data Results is Json { results: List<Standing> }

// This has no pages, since each would rebuild everything, and places would move between them.
fn show_results(_: Crew, request: http.Request, event_id: Int, filter: Filter) -> Results {
  turns.rebuild(request, event_id, race => {
    if filter.course is some(name) and race.event.course(name) is none { fail error.not_found() }

    var lines = race.standings()
    if filter.course is some(name) { lines.retain(line => line.course == name) }
    if filter.flagged { lines.retain(line => line.is_flagged) }
    if filter.ruled { lines.retain(line => line.ruling is not none) }
    Results { results: lines }
  })
}

data Awards is Json { awards: List<Award> }

fn show_awards(_: Crew, request: http.Request, event_id: Int) -> Awards {
  turns.rebuild(request, event_id, race => Awards {
    awards: awards.awards_for(race.event, race.standings()),
  })
}
