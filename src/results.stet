// An event's results. They're never stored, but worked out from the roster and the readings each
// time, so they can't be out of date.
import json { Json }
import ./event { Code, Course, Event, Name }
import ./roster { Gender, Reading, Roster, Runner, RunnerId }
import ./timing { Timing }

// All that the results depend on.
pub data Race { event: Event, roster: Roster, readings: List<Reading> }

pub fn Race.standings(self) -> List<Standing> {
  standings(@event, @roster, time_everyone(@event, @roster, @readings))
}

pub fn course_of(event: Event, runner: Runner) -> read Course {
  event.course(runner.course) else panic("a runner is only ever put on one of the event's courses")
}

pub spec fn has_plausible_run(
  event: Event,
  roster: Roster,
  readings: [Reading],
  id: RunnerId,
) -> Bool {
  opaque
  runner = roster.runners.get(id) else return false
  course = event.courses.first_where(each => each.name == runner.course) else return false
  timing.is_plausible(
    course,
    event.starts_at,
    readings.filter(reading => roster.owner(reading) == id),
  )
}

pub fn time_everyone(event: Event, roster: Roster, readings: [Reading]) -> Map<RunnerId, Timing> {
  claim every id: RunnerId { result.has(id) == roster.runners.has(id) }

  // Each runner is timed from all of their own readings, and no others.
  claim every id, runner in roster.runners {
    result.get(id) == timing.time_run(
      course_of(event, runner),
      event.starts_at,
      readings.filter(reading => roster.owner(reading) == id),
    )
  }

  claim every id, run in result {
    run.problems.is_empty() == has_plausible_run(event, roster, readings, id)
  }

  shares = roster.share_out(readings)
  var timings = Map<RunnerId, Timing>()
  for id, runner in roster.runners {
    timings[id] = timing.time_run(course_of(event, runner), event.starts_at, shares.get(id) else [])
  }

  timings
}

// Equal times share a place, and the next is skipped, as in 1, 1, 3.
pub fn place_among(times: [Int], time: Int) -> Int {
  proved require times.is_sorted()
  claim result == 1 + times.count(other => other < time)

  1 + times.partition_point(other => other < time)
}

// One line of the results. Only finishers have a time and places.
pub data Standing is Json {
  runner_id: RunnerId,
  name: Name,
  course: Code,
  gender: Gender,
  age_group: Text,
  team: Name?,
  time_ms: Int?,
  place: Int? = none,
  age_group_place: Int? = none,  // Among those of the same course, gender and age group.
  is_flagged: Bool,
}

// Returns every runner, by course name and then by time. Those who haven't finished come last.
pub fn standings(event: Event, roster: Roster, timings: Map<RunnerId, Timing>) -> List<Standing> {
  var lines = roster.runners.map((runner_id, runner) => Standing {
    runner_id,
    name: runner.name,
    course: runner.course,
    gender: runner.gender,
    age_group: event.age_group(runner.age),
    team: runner.team,
    time_ms: timings[runner_id].time_ms,
    is_flagged: timings[runner_id].is_flagged(),
  })

  lines.sort_by(
    line => (line.course[..], line.time_ms is none, line.time_ms else 0, line.runner_id)
  )
  overall = places_by(lines, line => line.course)
  in_group = places_by(lines, line => (line.course, line.gender, line.age_group))
  for index, edit line in lines {
    line.place = overall[index]
    line.age_group_place = in_group[index]
  }

  lines
}

// Returns each line's place among those that have the same key.
fn places_by<K: Key + Copy + Owned>(lines: [Standing], key: fn(Standing) -> K) -> List<Int?> {
  var times = Map<K, List<Int>>()
  for line in lines {
    if line.time_ms is some(time) { times.get_or_insert(key(line), []).push(time) }
  }

  for _, edit group in times { group.sort() }
  lines.map(line => line.time_ms.map(time => place_among(times[key(line)], time)))
}
