// An event's results. They're never stored, but worked out from the roster and the readings each
// time, so they can't be out of date.
import json { Json }
import ./event { Code, Course, Event, Name, course_named }
import ./roster { Gender, Reading, Roster, Ruling, Runner, RunnerId }
import ./timing { Timing }

// All that the results depend on.
pub data Race { event: Event, roster: Roster, readings: List<Reading> }

pub fn Race.standings(self) -> List<Standing> {
  claim is_permutation(result.map(line => line.runner_id), @roster.runners.keys())
  claim every line in result { is_placed(line, result) }
  claim is_fastest_first(result)

  // A line's time and flag come from that runner's own ruling and readings, on their own course.
  claim every line in result {
    own = @readings.filter(reading => @roster.owner(reading) == line.runner_id)
    @roster.runners.get(line.runner_id) is some(runner)
      and describes(
        line,
        @event,
        runner,
        @roster.rulings.get(line.runner_id),
        timing.time_run(course_of(@event, runner), @event.starts_at, own),
      )
  }

  // A disqualified runner has no time or place, whatever was read.
  claim every line in result {
    if @roster.rulings.get(line.runner_id) is some(:disqualify(_)) {
      line.time_ms is none and line.place is none and line.age_group_place is none
    }
  }

  standings(@event, @roster, time_everyone(@event, @roster, @readings))
}

pub fn course_of(event: Event, runner: Runner) -> read Course {
  claim result.name == runner.course and event.courses.has(result)

  event.course(runner.course) else panic("a runner is only ever put on one of the event's courses")
}

// The course that this runner is on, if the roster has them.
pub spec fn course_run_by(event: Event, roster: Roster, id: RunnerId) -> Course? {
  course_named(event, (try roster.runners.get(id)).course)
}

pub spec fn has_plausible_run(
  event: Event,
  roster: Roster,
  readings: [Reading],
  id: RunnerId,
) -> Bool {
  opaque
  course = course_run_by(event, roster, id) else return false
  timing.is_plausible(
    course,
    event.starts_at,
    readings.filter(reading => roster.owner(reading) == id),
  )
}

pub fn time_everyone(event: Event, roster: Roster, readings: [Reading]) -> Map<RunnerId, Timing> {
  claim every id: RunnerId { result.has(id) == roster.runners.has(id) }

  // Each runner is timed from all of their own readings, and no others.
  claim every id, runner in roster.runners {
    result.get(id) == timing.time_run(
      course_of(event, runner),
      event.starts_at,
      readings.filter(reading => roster.owner(reading) == id),
    )
  }

  claim every id, run in result {
    run.problems.is_empty() == has_plausible_run(event, roster, readings, id)
  }

  shares = roster.share_out(readings)
  var timings = Map<RunnerId, Timing>()
  for id, runner in roster.runners {
    timings[id] = timing.time_run(course_of(event, runner), event.starts_at, shares.get(id) else [])
  }

  timings
}

// Equal times share a place, and the next is skipped, as in 1, 1, 3.
pub fn place_among(times: [Int], time: Int) -> Int {
  proved require times.is_sorted()
  claim result == 1 + times.count(other => other < time)

  1 + times.partition_point(other => other < time)
}

// One line of the results. Only finishers have a time and places.
pub data Standing is Json {
  runner_id: RunnerId,
  name: Name,
  course: Code,
  gender: Gender,
  age_group: Text,
  team: Name?,
  time_ms: Int?,
  place: Int? = none,
  age_group_place: Int? = none,  // Among those of the same course, gender and age group.
  is_flagged: Bool,
  ruling: Ruling? = none,
}

// The line has this runner's details, ruling, time and flag.
spec fn describes(
  line: Standing,
  event: Event,
  runner: Runner,
  ruling: Ruling?,
  run: Timing,
) -> Bool {
  line.name == runner.name
    and line.course == runner.course
    and line.gender == runner.gender
    and line.age_group == event.age_group(runner.age)
    and line.team == runner.team
    and line.ruling == ruling
    and (ruling is not none or line.time_ms == run.time_ms)
    and (ruling is not some(:disqualify(_)) or line.time_ms is none)
    and (ruling is not some(:set_time(hand)) or line.time_ms == hand.time_ms)
    and line.is_flagged == run.is_flagged()
}

pub spec fn beats(one: Standing, other: Standing) -> Bool {
  one.course == other.course
    and one.time_ms is some(time)
    and other.time_ms is some(other_time)
    and time < other_time
}

pub spec fn beats_in_group(one: Standing, other: Standing) -> Bool {
  beats(one, other) and one.gender == other.gender and one.age_group == other.age_group
}

// A finisher's place is one more than the number who beat them, and nobody else has a place.
pub spec fn is_placed(line: Standing, lines: [Standing]) -> Bool {
  if line.time_ms is none { return line.place is none and line.age_group_place is none }
  line.place is some(place)
    and place == 1 + lines.count(other => beats(other, line))
    and line.age_group_place is some(in_group)
    and in_group == 1 + lines.count(other => beats_in_group(other, line))
}

// Each course's finishers are in order of time, and then of id.
pub spec fn is_fastest_first(lines: [Standing]) -> Bool {
  every later in 0..lines.size {
    every earlier in 0..later {
      if lines[earlier].course == lines[later].course and lines[later].time_ms is some(time) {
        lines[earlier].time_ms is some(sooner)
          and (sooner < time
            or (sooner == time and lines[earlier].runner_id <= lines[later].runner_id))
      }
    }
  }
}

// Returns every runner, by course name and then by time. Those who haven't finished come last.
pub fn standings(event: Event, roster: Roster, timings: Map<RunnerId, Timing>) -> List<Standing> {
  claim is_permutation(result.map(line => line.runner_id), roster.runners.keys())
  claim every line in result {
    roster.runners.get(line.runner_id) is some(runner)
      and timings.get(line.runner_id) is some(run)
      and describes(line, event, runner, roster.rulings.get(line.runner_id), run)
  }

  claim every line in result { is_placed(line, result) }
  claim is_fastest_first(result)

  var lines = roster.runners.map((runner_id, runner) => Standing {
    runner_id,
    name: runner.name,
    course: runner.course,
    gender: runner.gender,
    age_group: event.age_group(runner.age),
    team: runner.team,
    time_ms: time_that_counts(roster.rulings.get(runner_id), timings[runner_id]),
    is_flagged: timings[runner_id].is_flagged(),
    ruling: roster.rulings.get(runner_id),
  })

  lines.sort_by(
    line => (line.course[..], line.time_ms is none, line.time_ms else 0, line.runner_id)
  )
  prove is_fastest_first(lines)
  with_places(lines)
}

fn time_that_counts(ruling: read Ruling?, run: Timing) -> Int? {
  match ruling {
    none => run.time_ms
    some(:disqualify(_)) => none
    some(:set_time(hand)) => hand.time_ms
  }
}

// It's the same line, apart from its places.
spec fn is_same_run(one: Standing, other: Standing) -> Bool {
  one == Standing { ..other, place: one.place, age_group_place: one.age_group_place }
}

fn with_places(take lines: List<Standing>) -> List<Standing> {
  claim result.size == (old lines).size
  claim every at, line in result { is_same_run(line, (old lines)[at]) }
  claim every line in result { is_placed(line, result) }

  overall = places_by(lines, line => line.course)
  in_group = places_by(lines, line => (line.course, line.gender, line.age_group))
  spec unplaced = lines
  for index, edit line in lines {
    line.place = overall[index]
    line.age_group_place = in_group[index]
  }

  prove every at, line in lines {
    is_same_run(line, unplaced[at])
      and line.place == overall[at]
      and line.age_group_place == in_group[at]
  }

  prove every line in lines {
    lines.count(other => beats(other, line)) == unplaced.count(other => beats(other, line))
  }

  prove every line in lines {
    lines.count(other => beats_in_group(other, line))
      == unplaced.count(other => beats_in_group(other, line))
  }

  lines
}

spec fn count_faster<K: Exact + Equal>(
  lines: [Standing],
  key: fn(Standing) -> K,
  group: K,
  time: Int,
) -> Int {
  lines.count(line => key(line) == group and line.time_ms is some(theirs) and theirs < time)
}

// Returns each line's place among those that have the same key.
fn places_by<K: Key + Copy + Owned>(lines: [Standing], key: fn(Standing) -> K) -> List<Int?> {
  claim result.size == lines.size
  claim every at, line in lines {
    match line.time_ms {
      none => result[at] is none
      some(time) =>
        result[at] is some(place) and place == 1 + count_faster(lines, key, key(line), time)
    }
  }

  var times = Map<K, List<Int>>()
  for done, line in lines {
    invariant every group: K {
      every limit: Int {
        (times.get(group) else []).count(time => time < limit)
          == count_faster(lines[..done], key, group, limit)
      }
    }

    if line.time_ms is some(time) { times.get_or_insert(key(line), []).push(time) }
  }

  spec unsorted = times
  for _, edit group in times { group.sort() }
  prove every name, group in times {
    group.is_sorted() and is_permutation(group, unsorted.get(name) else [])
  }

  prove every line in lines {
    if line.time_ms is some(time) {
      (times.get(key(line)) else []).count(other => other < time)
        == count_faster(lines, key, key(line), time)
    }
  } by {
    prove if line.time_ms is some(time) {
      (unsorted.get(key(line)) else []).count(other => other < time)
        == count_faster(lines, key, key(line), time)
    }

    prove is_permutation(times.get(key(line)) else [], unsorted.get(key(line)) else [])
  }

  lines.map(line => line.time_ms.map(time => place_among(times[key(line)], time)))
}
