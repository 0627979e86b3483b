// The problems of order or pace that a correction would bring.
part of review

pub data NewProblem { runner_id: RunnerId, problem: Problem }

// ## What counts as new

spec fn has_problem(timings: Map<RunnerId, Timing>, shown: NewProblem) -> Bool {
  timings.get(shown.runner_id) is some(run) and run.problems.has(shown.problem)
}

spec fn is_new(
  shown: NewProblem,
  proposed: Change,
  before: Map<RunnerId, Timing>,
  after: Map<RunnerId, Timing>,
) -> Bool {
  has_problem(after, shown)
    and (not has_problem(before, shown)
      or (proposed is :lift_ruling(lift) and lift.runner_id == shown.runner_id))
}

// Under this roster, the reading counts for this runner, and can't be squared with their run.
spec fn is_suspect_for(race: Race, roster: Roster, id: RunnerId, reading: Reading) -> Bool {
  course = course_run_by(race.event, roster, id) else return false
  own = race.readings.filter(each => roster.owner(each) == id)
  roster.owner(reading) == id and timing.is_suspect(course, race.event.starts_at, own, reading)
}

spec fn gains_a_suspect_reading(race: Race, corrected: Roster, id: RunnerId) -> Bool {
  any reading in race.readings {
    is_suspect_for(race, corrected, id, reading)
      and not is_suspect_for(race, race.roster, id, reading)
  }
}

// Under the corrected roster, the runner's time is under their course's whole distance at its
// fastest pace. They don't now have that very time on that course.
spec fn gains_an_impossible_time(race: Race, corrected: Roster, id: RunnerId) -> Bool {
  course = course_run_by(race.event, corrected, id) else return false
  time = time_on(course, race, corrected, id) else return false
  time < timing.finish_of(course).meters * course.fastest_pace
    and not (race.roster.runners.get(id) is some(was)
      and was.course == course.name
      and time_on(course, race, race.roster, id) == time)
}

// ## Finding them

// Returns what's new in each runner's own list of problems. A runner who has nothing new there gets
// one hidden problem, or else an impossible time, if they'd gain either. The digest covers their
// order, so each kind is sorted, and none follows the order that the race was loaded in.
fn new_problems(
  race: Race,
  proposed: Change,
  corrected: Roster,
  before: Map<RunnerId, Timing>,
  after: Map<RunnerId, Timing>,
) -> List<NewProblem> {
  proved require are_timings_under(race, race.roster, before),
    are_timings_under(race, corrected, after)

  claim every shown: NewProblem {
    if is_new(shown, proposed, before, after) { result.has(shown) }
  }

  claim every shown in result {
    is_new(shown, proposed, before, after)
      or gains_a_suspect_reading(race, corrected, shown.runner_id)
      or gains_an_impossible_time(race, corrected, shown.runner_id)
  }

  claim every id: RunnerId {
    if gains_a_suspect_reading(race, corrected, id) { result.any(shown => shown.runner_id == id) }
  }

  claim every id: RunnerId {
    if gains_an_impossible_time(race, corrected, id) { result.any(shown => shown.runner_id == id) }
  }

  var found = listed_problems(proposed, before, after)
  add_for_the_rest(edit found, affected_runners(race, corrected), id => {
    hidden_problem(race, corrected, after, id)
  })

  add_for_the_rest(edit found, corrected.runners.keys().sorted(), id => {
    impossible_time(race, corrected, before, after, id)
  })

  found
}

// Adds what `find` returns for each of these runners who has no problem in `found` yet.
fn add_for_the_rest(edit found: List<NewProblem>, ids: [RunnerId], find: fn(RunnerId) -> Problem?) {
  claim every shown in old found { found.has(shown) }
  claim every shown in found { (old found).has(shown) or find(shown.runner_id) is not none }
  claim every id in ids {
    find(id) is none or found.any(shown => shown.runner_id == id)
  }

  known = Set.of(found.map(shown => shown.runner_id))
  rest = ids.filter(id => not known.has(id))
  found += rest.filter_map(id => NewProblem { runner_id: id, problem: try find(id) })
}

fn listed_problems(
  proposed: Change,
  before: Map<RunnerId, Timing>,
  after: Map<RunnerId, Timing>,
) -> List<NewProblem> {
  claim every shown: NewProblem { result.has(shown) == is_new(shown, proposed, before, after) }

  var found = List<NewProblem>()
  for runner_id, run in after {
    invariant every shown: NewProblem {
      found.has(shown)
        == (is_new(shown, proposed, before, after) and not _rest.has(shown.runner_id))
    }

    // After a lift the readings count again, so the referee has to see all that's wrong with them.
    is_lifted = proposed is :lift_ruling(lift) and lift.runner_id == runner_id
    found += run.problems
      .filter(
        problem => is_lifted
          or not (before.get(runner_id) is some(was) and was.problems.has(problem))
      )
      .map(problem => NewProblem { runner_id, problem })
  }

  found.sorted_by(shown => shown.runner_id)
}

// ## Hidden problems

// Those who would have another course, and then those who may gain a reading, in order of the chip
// that would bring it. It spares a search of everyone's readings.
fn affected_runners(race: Race, corrected: Roster) -> List<RunnerId> {
  claim every id: RunnerId {
    result.has(id) or not gains_a_suspect_reading(race, corrected, id)
  }

  roster = race.roster
  moved = corrected.runners.filter((id, runner) => roster.runners.get(id) != runner)
  refitted = corrected.fittings.filter((chip, fitting) => {
    roster.fittings.get(chip) != fitting
      or roster.wearers.get(fitting.bib) != corrected.wearers.get(fitting.bib)
  })

  carriers = refitted.keys().sorted().filter_map(chip => corrected.wearers.get(refitted[chip].bib))
  affected = Set.of(moved.keys().sorted() + carriers).keys()

  // Anyone else keeps their course, and gains no reading.
  prove every id, runner in corrected.runners {
    affected.has(id) or roster.runners.get(id) == runner
  }

  prove every reading: Reading {
    if corrected.owner(reading) is some(id) { affected.has(id) or roster.owner(reading) == id }
  }

  affected
}

// A worse problem that a runner already has can hide a new one from their own list. This returns a
// problem of their earliest reading that would become suspect.
fn hidden_problem(
  race: Race,
  corrected: Roster,
  after: Map<RunnerId, Timing>,
  id: RunnerId,
) -> Problem? {
  claim if are_timings_under(race, corrected, after) {
    (result is not none) == gains_a_suspect_reading(race, corrected, id)
  }

  // An empty list hides nothing.
  proof the_plausible_gain_no_suspect(race, corrected, id)
  if (try after.get(id)).problems.is_empty() { return none }

  known = Set.of(suspects_under(race, race.roster, id))
  new = suspects_under(race, corrected, id).filter(reading => not known.has(reading))
  first = try new.min_by(reading => (reading.at, reading.checkpoint[..]))
  (course, gun) = (results.course_of(race.event, corrected.runners[id]), race.event.starts_at)
  own = race.readings.filter(reading => corrected.owner(reading) == id)

  // That reading is suspect, so the search for its problem finds one.
  prove new.has(first) and is_suspect_for(race, corrected, id, first)
  proof timing.every_suspect_has_a_problem(course, gun, own, first)
  timing.problem_of(course, gun, timing.splits_of(course, gun, own), first)
}

fn suspects_under(race: Race, roster: Roster, id: RunnerId) -> List<Reading> {
  claim every reading: Reading {
    result.has(reading)
      == (race.readings.has(reading) and is_suspect_for(race, roster, id, reading))
  }

  runner = roster.runners.get(id) else return []
  own = race.readings.filter(reading => roster.owner(reading) == id)
  timing.suspects(results.course_of(race.event, runner), race.event.starts_at, own)
}

proof fn the_plausible_gain_no_suspect(race: Race, corrected: Roster, id: RunnerId) {
  claim if has_plausible_run(race.event, corrected, race.readings, id) {
    not gains_a_suspect_reading(race, corrected, id)
  }

  spec own = race.readings.filter(each => corrected.owner(each) == id)
  prove every course in race.event.courses {
    timing.is_plausible(course, race.event.starts_at, own)
      == not own.any(reading => timing.is_suspect(course, race.event.starts_at, own, reading))
  } by {
    timing.plausible_runs_have_no_suspect(course, race.event.starts_at, own)
  }
}

// ## Impossible times

// A runner can be left timed between two readings that were both already at fault. This returns
// their whole course as one stretch, if that time is new and impossible.
fn impossible_time(
  race: Race,
  corrected: Roster,
  before: Map<RunnerId, Timing>,
  after: Map<RunnerId, Timing>,
  id: RunnerId,
) -> Problem? {
  claim if are_timings_under(race, race.roster, before)
      and are_timings_under(race, corrected, after) {
    (result is not none) == gains_an_impossible_time(race, corrected, id)
  }

  runner = try corrected.runners.get(id)
  had_that_time = race.roster.runners.get(id) is some(was)
    and was.course == runner.course
    and before[id].time_ms == after[id].time_ms

  if had_that_time { return none }
  own = race.readings.filter(reading => corrected.owner(reading) == id)
  course = results.course_of(race.event, runner)
  timing.problem_with_time(course, race.event.starts_at, own)
}
