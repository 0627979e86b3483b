// Turns one runner's readings into a time, and says what's implausible about them. The readings
// may come in any order.
import json { Json }
import ./event { Code, Course, Meters, SecondsPerKm, Stop }
import ./roster { Reading }

// A mat often reads a chip several times as it passes, so a visit has a first and a last reading.
pub data Split is Json { checkpoint: Code, meters: Meters, first: Moment, last: Moment }

pub type ProblemKind = out_of_order | impossible_pace

// A stretch between two checkpoints that can't have been run as the readings say.
pub data Problem {
  kind: ProblemKind,
  from: Code,
  to: Code,
  meters: Int,
  left_at: Moment,
  reached_at: Moment,
}

pub data Timing is Json {
  time_ms: Int?,  // None until the runner finishes.
  problems: List<Problem>,
  missed: List<Code>,      // Checkpoints with no reading, before one that has a reading.
  off_course: List<Code>,  // Checkpoints that saw the runner, and aren't on their course.
}

// A mat can miss a chip, and someone who drops to a shorter race may pass the longer one's mats. So
// those two are worth a look, but aren't problems.
pub fn Timing.is_flagged(self) -> Bool {
  not (@problems.is_empty() and @missed.is_empty() and @off_course.is_empty())
}

pub fn time_run(course: Course, gun: Moment, readings: [Reading]) -> Timing {
  claim result.problems.is_empty() == is_plausible(course, gun, readings)

  claim result.time_ms == time_due(course, gun, readings).map(time => time.ms())

  // A time with no problems is never faster than the course allows.
  claim if result.time_ms is some(time) and result.problems.is_empty() {
    time >= finish_of(course).meters * course.fastest_pace
  }

  claim result.is_flagged() == is_worth_a_look(course, gun, readings)

  // Chip tests and warm-ups alone give nobody a time or a flag.
  claim if every reading in readings { reading.at < gun } {
    result.time_ms is none and not result.is_flagged()
  }

  Timing {
    time_ms: timed_between(course, gun, readings).map(((start, finish)) => (finish - start).ms()),
    problems: find_problems(course, gun, readings),
    missed: missed_checkpoints(course, gun, readings),
    off_course: off_course_checkpoints(course, gun, readings),
  }
}

pub fn splits_of(course: Course, gun: Moment, readings: [Reading]) -> List<Split> {
  course.stops.filter_map(stop => split_at(stop, gun, readings))
}

// ## Plausibility

// Whichever two readings a referee picks from a run with no problems, they're in the course's
// order, and far enough apart in time.
pub proof fn no_problem_is_overlooked(
  course: Course,
  gun: Moment,
  readings: [Reading],
  near: Size,
  far: Size,
  first: Reading,
  second: Reading,
) {
  require near < far < course.stops.size, readings.has(first), readings.has(second)
  require first.checkpoint == course.stops[near].checkpoint and first.at >= gun
  require second.checkpoint == course.stops[far].checkpoint and second.at >= gun

  claim if time_run(course, gun, readings).problems.is_empty() {
    first.at < second.at
      and (second.at - first.at).ms()
        >= (course.stops[far].meters - course.stops[near].meters) * course.fastest_pace
  }
}

spec fn is_at(reading: Reading, stop: Stop, gun: Moment) -> Bool {
  reading.checkpoint == stop.checkpoint and reading.at >= gun
}

// The latest time, in microseconds, at which someone could leave the start and be at this distance
// at this time.
spec fn latest_start(at: Moment, meters: Int, pace: Int) -> Int {
  at.micros() - meters * pace * 1000
}

// Every reading can be reached from the gun, and from each reading that's earlier on the course,
// without beating the course's fastest pace.
pub spec fn is_plausible(course: Course, gun: Moment, readings: [Reading]) -> Bool {
  every at in 0..course.stops.size { is_reachable(course, gun, readings, at) }
}

spec fn is_reachable(course: Course, gun: Moment, readings: [Reading], at: Int) -> Bool {
  stop = course.stops.get(at) else return true
  every reading in readings {
    if is_at(reading, stop, gun) {
      is_free_by(
        course,
        gun,
        readings,
        at,
        latest_start(reading.at, stop.meters, course.fastest_pace),
      )
    }
  }
}

// Neither the gun nor a reading at the first `count` stops calls for a later start than this one.
spec fn is_free_by(
  course: Course,
  gun: Moment,
  readings: [Reading],
  count: Int,
  start: Int,
) -> Bool {
  gun.micros() <= start and every at in 0..min(count, course.stops.size) {
    every reading in readings {
      if is_at(reading, course.stops[at], gun) {
        latest_start(reading.at, course.stops[at].meters, course.fastest_pace) <= start
      }
    }
  }
}

// This reading is out of order with another, or is too soon after the gun or too close to another
// for the course's fastest pace.
pub spec fn is_suspect(course: Course, gun: Moment, readings: [Reading], reading: Reading) -> Bool {
  any here in course.stops {
    is_at(reading, here, gun)
      and (latest_start(reading.at, here.meters, course.fastest_pace) < gun.micros()
        or any there in course.stops {
          clashes(course, gun, readings, here.meters, reading.at, there)
        })
  }
}

// Nobody could be at this distance at this time, and also make one of the readings at that stop.
spec fn clashes(
  course: Course,
  gun: Moment,
  readings: [Reading],
  meters: Int,
  at: Moment,
  there: Stop,
) -> Bool {
  start = latest_start(at, meters, course.fastest_pace)
  any other in readings {
    its_start = latest_start(other.at, there.meters, course.fastest_pace)
    is_at(other, there, gun)
      and ((there.meters < meters and start < its_start)
        or (meters < there.meters and its_start < start))
  }
}

fn split_at(stop: Stop, gun: Moment, readings: [Reading]) -> Split? {
  claim (result is none) == not readings.any(reading => is_at(reading, stop, gun))
  claim if result is some(split) {
    split.checkpoint == stop.checkpoint
      and split.meters == stop.meters
      and readings.any(reading => is_at(reading, stop, gun) and reading.at == split.first)
      and readings.any(reading => is_at(reading, stop, gun) and reading.at == split.last)
      and every reading in readings {
        if is_at(reading, stop, gun) { split.first <= reading.at <= split.last }
      }
  }

  times = readings.filter_map(reading => {
    if reading.checkpoint == stop.checkpoint and reading.at >= gun {
      some(reading.at)
    } else {
      none
    }
  })

  Split {
    checkpoint: stop.checkpoint,
    meters: stop.meters,
    first: try times.min(),
    last: try times.max(),
  }
}

fn problem_between(from: Split, to: Split, pace: SecondsPerKm) -> Problem? {
  meters = to.meters - from.meters

  // Seconds for each kilometer are milliseconds for each meter.
  if to.first - from.last >= Duration.from_ms(meters * pace) { return none }
  Problem {
    kind: if to.first < from.last { :out_of_order } else { :impossible_pace },
    from: from.checkpoint,
    to: to.checkpoint,
    meters,
    left_at: from.last,
    reached_at: to.first,
  }
}

fn lone_split(stop: Stop, at: Moment) -> Split {
  Split { checkpoint: stop.checkpoint, meters: stop.meters, first: at, last: at }
}

fn find_problems(course: Course, gun: Moment, readings: [Reading]) -> List<Problem> {
  claim result.is_empty() == is_plausible(course, gun, readings)

  var problems = List<Problem>()
  var previous = lone_split(course.stops[0], gun)
  for done, stop in course.stops {
    invariant problems.is_empty() == every at in 0..done { is_reachable(course, gun, readings, at) }
    invariant if problems.is_empty() {
      is_free_by(
        course,
        gun,
        readings,
        done,
        latest_start(previous.last, previous.meters, course.fastest_pace),
      )
    }

    invariant (previous.meters == 0 and previous.last == gun) or any at in 0..done {
      course.stops[at].meters == previous.meters
        and readings.any(
          reading => is_at(reading, course.stops[at], gun) and reading.at == previous.last
        )
    }

    split = split_at(stop, gun, readings) else continue
    if problem_between(previous, split, course.fastest_pace) is some(problem) {
      problems.push(problem)
    }

    previous = split
  }

  problems
}

// A run's `problems` name only the worst pair of readings on each stretch. This returns all of the
// readings that are at fault.
pub fn suspects(course: Course, gun: Moment, readings: [Reading]) -> List<Reading> {
  claim every reading: Reading {
    result.has(reading) == (readings.has(reading) and is_suspect(course, gun, readings, reading))
  }

  splits = splits_of(course, gun, readings)
  prove every reading in readings {
    (problem_of(course, gun, splits, reading) is not none)
      == is_suspect(course, gun, readings, reading)
  } by {
    every_suspect_has_a_problem(course, gun, readings, reading)
  }

  readings.filter(reading => problem_of(course, gun, splits, reading) is not none)
}

// Returns a problem that this reading has with the run whose splits these are.
pub fn problem_of(course: Course, gun: Moment, splits: [Split], reading: Reading) -> Problem? {
  if reading.at < gun { return none }
  stop = try course.stops.first_where(each => each.checkpoint == reading.checkpoint)
  here = lone_split(stop, reading.at)
  splits.filter_map(there => problem_either_way(here, there, course.fastest_pace)).first()
    else problem_between(lone_split(course.stops[0], gun), here, course.fastest_pace)
}

fn problem_either_way(one: Split, other: Split, pace: SecondsPerKm) -> Problem? {
  if one.meters < other.meters { return problem_between(one, other, pace) }
  if other.meters < one.meters { problem_between(other, one, pace) } else { none }
}

pub proof fn every_suspect_has_a_problem(
  course: Course,
  gun: Moment,
  readings: [Reading],
  reading: Reading,
) {
  claim (problem_of(course, gun, splits_of(course, gun, readings), reading) is not none)
    == is_suspect(course, gun, readings, reading)

  if course.stops.first_where(each => each.checkpoint == reading.checkpoint) is some(stop) {
    prove every each in course.stops {
      if each.checkpoint == reading.checkpoint { each == stop }
    }

    spec here = lone_split(stop, reading.at)
    prove every there in course.stops {
      clashes(course, gun, readings, stop.meters, reading.at, there)
        == (split_at(there, gun, readings) is some(split)
          and problem_either_way(here, split, course.fastest_pace) is not none)
    }

    prove (any there in course.stops {
      clashes(course, gun, readings, stop.meters, reading.at, there)
    })
      == any split in splits_of(course, gun, readings) {
        problem_either_way(here, split, course.fastest_pace) is not none
      }
  }
}

pub proof fn plausible_runs_have_no_suspect(course: Course, gun: Moment, readings: [Reading]) {
  claim is_plausible(course, gun, readings)
    == not readings.any(reading => is_suspect(course, gun, readings, reading))
}

// ## Flags

spec fn was_seen(stop: Stop, gun: Moment, readings: [Reading]) -> Bool {
  readings.any(reading => is_at(reading, stop, gun))
}

spec fn skips_a_stop(course: Course, gun: Moment, readings: [Reading]) -> Bool {
  any near in course.stops {
    not was_seen(near, gun, readings)
      and any far in course.stops { near.meters < far.meters and was_seen(far, gun, readings) }
  }
}

spec fn leaves_course(course: Course, gun: Moment, readings: [Reading]) -> Bool {
  any reading in readings {
    reading.at >= gun and every stop in course.stops { stop.checkpoint != reading.checkpoint }
  }
}

pub spec fn is_worth_a_look(course: Course, gun: Moment, readings: [Reading]) -> Bool {
  not is_plausible(course, gun, readings)
    or skips_a_stop(course, gun, readings)
    or leaves_course(course, gun, readings)
}

fn missed_checkpoints(course: Course, gun: Moment, readings: [Reading]) -> List<Code> {
  claim result.is_empty() == not skips_a_stop(course, gun, readings)

  splits = splits_of(course, gun, readings)
  prove every stop in course.stops {
    was_seen(stop, gun, readings) == splits.any(split => split.meters == stop.meters)
  }

  prove every split in splits {
    any stop in course.stops {
      stop.meters == split.meters and was_seen(stop, gun, readings)
    }
  }

  prove every split in splits { split.meters <= splits[splits.size - 1].meters }
  furthest = splits.last() else return []
  course.stops
    .filter(
      stop => stop.meters < furthest.meters and not splits.any(split => split.meters == stop.meters)
    )
    .map(stop => stop.checkpoint)
}

fn off_course_checkpoints(course: Course, gun: Moment, readings: [Reading]) -> List<Code> {
  claim result.is_empty() == not leaves_course(course, gun, readings)

  var found = List<Code>()
  for reading in readings {
    if reading.at >= gun and not course.has(reading.checkpoint) {
      found.push_unique(reading.checkpoint)
    }
  }

  found.sorted()
}

// ## Time

pub spec fn finish_of(course: Course) -> Stop { course.stops[course.stops.size - 1] }

spec fn times_at(stop: Stop, gun: Moment, readings: [Reading]) -> [Moment] {
  readings.filter(reading => is_at(reading, stop, gun)).map(reading => reading.at)
}

pub spec fn time_due(course: Course, gun: Moment, readings: [Reading]) -> Duration? {
  finish = try times_at(finish_of(course), gun, readings).min()
  start = times_at(course.stops[0], gun, readings).filter(at => at < finish).max() else gun
  finish - start
}

// From the last reading at the start to the first at the finish. Someone whom the start's mat
// missed is timed from the gun, which never flatters them.
fn timed_between(course: Course, gun: Moment, readings: [Reading]) -> (Moment, Moment)? {
  claim (result is none) == (time_due(course, gun, readings) is none)
  claim if result is some((start, finish)) {
    start <= finish and time_due(course, gun, readings) == finish - start
  }

  finished_at = (try split_at(course.stops[course.stops.size - 1], gun, readings)).first
  var started_at = gun
  for done, reading in readings {
    invariant gun <= started_at <= finished_at

    // It's the gun or a start before the finish, and no such start so far is later.
    invariant started_at == gun or any start in readings {
      is_at(start, course.stops[0], gun) and start.at == started_at and started_at < finished_at
    }

    invariant every start in readings[..done] {
      if is_at(start, course.stops[0], gun) and start.at < finished_at { start.at <= started_at }
    }

    if reading.checkpoint == course.stops[0].checkpoint and started_at < reading.at < finished_at {
      started_at = reading.at
    }
  }

  (started_at, finished_at)
}

// Returns the whole course as one stretch, if the runner's time for it is impossible.
pub fn problem_with_time(course: Course, gun: Moment, readings: [Reading]) -> Problem? {
  claim (result is not none)
    == (time_due(course, gun, readings) is some(time)
      and time.ms() < finish_of(course).meters * course.fastest_pace)

  (started_at, finished_at) = try timed_between(course, gun, readings)
  problem_between(
    lone_split(course.stops[0], started_at),
    lone_split(course.stops[course.stops.size - 1], finished_at),
    course.fastest_pace,
  )
}
