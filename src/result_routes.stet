// The results and the awards, as they stand.
import error
import format { Flat }
import json { Json }
import server/http
import server/slots
import server/verbs { Verbs }
import ./access { Crew }
import ./awards { Award }
import ./event { Code }
import ./results { Race, Standing }
import ./roster { Profile, Ruling, RunnerId }
import ./saved
import ./timing { Split, Timing }
import ./turns

// The limits for a route that loads a whole event.
pub const whole_event = http.Options { cpu: 30s, memory: 2 << 30, time_limit: turns.time_limit }

// A lookup saves nothing, so it needn't go on once its caller has gone.
pub const lookup = http.Options { ..whole_event, cancel_on_disconnect: true }

pub fn add_routes(edit router: http.Router<Text>) {
  router.with(lookup, group => {
    // A chip that's left on a mat can have most of an event's readings.
    group.write("GET HEAD /events/:event_id/runners/:id", show_runner)
    group.write("GET HEAD /events/:event_id/results", show_results)
    group.write("GET HEAD /events/:event_id/awards", show_awards)
  })
}

data RunnerView is Json {
  profile: Flat<Profile>,
  splits: List<Split>,
  timing: Timing,
  ruling: Ruling?,
}

fn show_runner(_: Crew, event_id: Int, id: RunnerId) -> RunnerView {
  race = turns.in_page_slot(event_id, () => {
    turns.look_up(event_id, (tx, event) => saved.load_runner(edit tx, event, id))
  })

  runner = error.found(race.roster.runners.get(id))
  course = results.course_of(race.event, runner)
  readings = race.readings.filter(reading => race.roster.owner(reading) == id)
  RunnerView {
    profile: Flat(race.roster.profile(id)),
    splits: timing.splits_of(course, race.event.starts_at, readings),
    timing: timing.time_run(course, race.event.starts_at, readings),
    ruling: race.roster.rulings.get(id),
  }
}

data Filter is http.Query { course: Code? = none, flagged: Bool = false, ruled: Bool = false }
data Results is Json { results: List<Standing> }

// This has no pages, since each would rebuild everything, and places would move between them.
fn show_results(_: Crew, request: http.Request, event_id: Int, filter: Filter) -> Results {
  rebuild(request, event_id, race => {
    if filter.course is some(name) and race.event.course(name) is none { fail error.not_found() }

    var lines = race.standings()
    if filter.course is some(name) { lines.retain(line => line.course == name) }
    if filter.flagged { lines.retain(line => line.is_flagged) }
    if filter.ruled { lines.retain(line => line.ruling is not none) }
    Results { results: lines }
  })
}

data Awards is Json { awards: List<Award> }

fn show_awards(_: Crew, request: http.Request, event_id: Int) -> Awards {
  rebuild(request, event_id, race => Awards {
    awards: awards.awards_for(race.event, race.standings()),
  })
}

// Only two run at once, so that a crowd who refresh the results can't take the connections, the
// cores and the memory that readings and corrections need.
fn rebuild<R: Copy + Owned>(
  request: http.Request,
  event_id: Int,
  work: pure fn(Race) -> R fails error.Error,
) -> R {
  slots.run_when_free("rebuilds", () => 2, 1m, () => {
    race = turns.look_up(event_id, (tx, event) => saved.load_race(edit tx, event))
    request.compute(() => work(race))
  }) else fail error.unavailable("too many results are being rebuilt", code: "busy")
}
