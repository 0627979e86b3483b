// The problems of order or pace that a correction would bring.
part of review

pub data NewProblem { runner_id: RunnerId, problem: Problem }

spec fn has_problem(timings: Map<RunnerId, Timing>, shown: NewProblem) -> Bool {
  timings.get(shown.runner_id) is some(run) and run.problems.has(shown.problem)
}

spec fn is_new(
  shown: NewProblem,
  proposed: Change,
  before: Map<RunnerId, Timing>,
  after: Map<RunnerId, Timing>,
) -> Bool {
  has_problem(after, shown)
    and (not has_problem(before, shown)
      or (proposed is :lift_ruling(lift) and lift.runner_id == shown.runner_id))
}

// Under this roster, the reading counts for this runner, and can't be squared with their run.
spec fn is_suspect_for(race: Race, roster: Roster, id: RunnerId, reading: Reading) -> Bool {
  course = course_run_by(race.event, roster, id) else return false
  own = race.readings.filter(each => roster.owner(each) == id)
  roster.owner(reading) == id and timing.is_suspect(course, race.event.starts_at, own, reading)
}

spec fn gains_a_suspect_reading(race: Race, corrected: Roster, id: RunnerId) -> Bool {
  any reading in race.readings {
    is_suspect_for(race, corrected, id, reading)
      and not is_suspect_for(race, race.roster, id, reading)
  }
}

// Under the corrected roster, the runner's time is under their course's whole distance at its
// fastest pace. They don't now have that very time on that course.
spec fn gains_an_impossible_time(race: Race, corrected: Roster, id: RunnerId) -> Bool {
  course = course_run_by(race.event, corrected, id) else return false
  time = time_on(course, race, corrected, id) else return false
  time < timing.finish_of(course).meters * course.fastest_pace
    and not (race.roster.runners.get(id) is some(was)
      and was.course == course.name
      and time_on(course, race, race.roster, id) == time)
}

fn new_problems(
  proposed: Change,
  before: Map<RunnerId, Timing>,
  after: Map<RunnerId, Timing>,
) -> List<NewProblem> {
  claim every shown: NewProblem { result.has(shown) == is_new(shown, proposed, before, after) }

  var found = List<NewProblem>()
  for runner_id, run in after {
    invariant every shown: NewProblem {
      found.has(shown)
        == (is_new(shown, proposed, before, after) and not _rest.has(shown.runner_id))
    }

    // After a lift the readings count again, so the referee has to see all that's wrong with them.
    is_lifted = proposed is :lift_ruling(lift) and lift.runner_id == runner_id
    found += run.problems
      .filter(
        problem => is_lifted
          or not (before.get(runner_id) is some(was) and was.problems.has(problem))
      )
      .map(problem => NewProblem { runner_id, problem })
  }

  found
}

// A worse problem that a runner already has can hide a new one from their `Timing`. This adds one
// such for each runner who has no other new problem.
fn with_hidden_problems(
  race: Race,
  corrected: Roster,
  after: Map<RunnerId, Timing>,
  take found: List<NewProblem>,
) -> List<NewProblem> {
  proved require every id, run in after {
    if run.problems.is_empty() { not gains_a_suspect_reading(race, corrected, id) }
  }

  claim every shown in old found { result.has(shown) }
  claim every shown in result {
    (old found).has(shown) or gains_a_suspect_reading(race, corrected, shown.runner_id)
  }

  claim every id: RunnerId {
    if gains_a_suspect_reading(race, corrected, id) { result.any(shown => shown.runner_id == id) }
  }

  affected = affected_runners(race.roster, corrected)
  prove every id: RunnerId {
    if not affected.has(id) { not gains_a_suspect_reading(race, corrected, id) }
  }

  for done, runner_id in affected {
    invariant every id in affected[..done] {
      if gains_a_suspect_reading(race, corrected, id) { found.any(shown => shown.runner_id == id) }
    }

    if after.get(runner_id) is some(run) and run.problems.is_empty() { continue }
    if found.any(shown => shown.runner_id == runner_id) { continue }
    if first_new_suspect(race, corrected, runner_id) is some(problem) {
      found.push(NewProblem { runner_id, problem })
    }
  }

  found
}

// A runner can be left timed between two readings that were both already at fault. This adds that
// time, if it's impossible, for each runner who has no other new problem.
fn with_impossible_times(
  race: Race,
  corrected: Roster,
  before: Map<RunnerId, Timing>,
  after: Map<RunnerId, Timing>,
  take found: List<NewProblem>,
) -> List<NewProblem> {
  proved require has_times_of(race, race.roster, before), has_times_of(race, corrected, after)

  claim every shown in old found { result.has(shown) }
  claim every shown in result {
    (old found).has(shown) or gains_an_impossible_time(race, corrected, shown.runner_id)
  }

  claim every id: RunnerId {
    if gains_an_impossible_time(race, corrected, id) { result.any(shown => shown.runner_id == id) }
  }

  for runner_id, runner in corrected.runners {
    invariant every id: RunnerId {
      if gains_an_impossible_time(race, corrected, id) and not _rest.has(id) {
        found.any(shown => shown.runner_id == id)
      }
    }

    had_that_time = race.roster.runners.get(runner_id) is some(was)
      and was.course == runner.course
      and before[runner_id].time_ms == after[runner_id].time_ms

    if had_that_time or found.any(shown => shown.runner_id == runner_id) { continue }
    own = race.readings.filter(reading => corrected.owner(reading) == runner_id)
    course = results.course_of(race.event, runner)
    if timing.problem_with_time(course, race.event.starts_at, own) is some(problem) {
      found.push(NewProblem { runner_id, problem })
    }
  }

  found
}

// Those who would have another course, or may gain a reading. It spares a search of everyone's.
fn affected_runners(roster: Roster, corrected: Roster) -> List<RunnerId> {
  claim every id, runner in corrected.runners { result.has(id) or roster.runners.get(id) == runner }
  claim every reading: Reading {
    if corrected.owner(reading) is some(id) { result.has(id) or roster.owner(reading) == id }
  }

  moved = corrected.runners.filter_map((id, runner) => if roster.runners.get(id) != runner {
    some(id)
  } else {
    none
  })

  refitted = corrected.fittings.filter_map((chip, fitting) => {
    id = try corrected.wearers.get(fitting.bib)
    if roster.fittings.get(chip) != fitting or roster.wearers.get(fitting.bib) != id {
      some(id)
    } else {
      none
    }
  })

  Set.of(moved + refitted).keys()
}

proof fn the_plausible_gain_no_suspect(race: Race, corrected: Roster, id: RunnerId) {
  claim if has_plausible_run(race.event, corrected, race.readings, id) {
    not gains_a_suspect_reading(race, corrected, id)
  }

  spec own = race.readings.filter(each => corrected.owner(each) == id)
  prove every course in race.event.courses {
    timing.is_plausible(course, race.event.starts_at, own)
      == not own.any(reading => timing.is_suspect(course, race.event.starts_at, own, reading))
  } by {
    timing.plausible_runs_have_no_suspect(course, race.event.starts_at, own)
  }
}

// Returns a problem of the runner's earliest reading that would become suspect.
fn first_new_suspect(race: Race, corrected: Roster, id: RunnerId) -> Problem? {
  claim (result is not none) == gains_a_suspect_reading(race, corrected, id)

  known = Set.of(suspects_under(race, race.roster, id))
  new = suspects_under(race, corrected, id).filter(reading => not known.has(reading))
  first = try new.min_by(reading => (reading.at, reading.checkpoint[..]))
  (course, gun) = (results.course_of(race.event, corrected.runners[id]), race.event.starts_at)
  own = race.readings.filter(reading => corrected.owner(reading) == id)
  prove new.has(first) and is_suspect_for(race, corrected, id, first)
  proof timing.every_suspect_has_a_problem(course, gun, own, first)
  timing.problem_of(course, gun, timing.splits_of(course, gun, own), first)
}

fn suspects_under(race: Race, roster: Roster, id: RunnerId) -> List<Reading> {
  claim every reading: Reading {
    result.has(reading)
      == (race.readings.has(reading) and is_suspect_for(race, roster, id, reading))
  }

  runner = roster.runners.get(id) else return []
  own = race.readings.filter(reading => roster.owner(reading) == id)
  timing.suspects(results.course_of(race.event, runner), race.event.starts_at, own)
}
