// What a correction would do to the results, and whether a referee has to accept it first.
import codec
import json { Json }
import sha256
import ./awards { Award }
import ./change { Change }
import ./event { Course, Name }
import ./results { Race, has_plausible_run }
import ./roster { Bib, Chip, Profile, Reading, Roster, Ruling, RunnerId, is_profile }
import ./timing { Problem, Timing }

// `after` is none for an entry that's merged into another.
pub data Retiming { runner_id: RunnerId, name: Name, before: Timing, after: Timing? }
pub data NewProblem { runner_id: RunnerId, problem: Problem }
pub data TouchedRuling { runner_id: RunnerId, before: Ruling?, after: Ruling? }

// An award whose winner, place, time or flag changes is both withdrawn and granted.
pub data Review is Json {
  runners: List<Profile>,  // Those whom the correction names, as they are now.
  retimed: List<Retiming>,
  new_problems: List<NewProblem>,
  awards_withdrawn: List<Award>,
  awards_granted: List<Award>,
  rulings: List<TouchedRuling>,
  finishers_lost: Int,  // How many fewer runners would have a time from their readings.
}

pub fn Review.changes_awards(self) -> Bool {
  not (@awards_withdrawn.is_empty() and @awards_granted.is_empty())
}

pub fn Review.is_implausible(self) -> Bool { not @new_problems.is_empty() }
pub fn Review.touches_ruling(self) -> Bool { not @rulings.is_empty() }
pub fn Review.loses_finishers(self) -> Bool { @finishers_lost > 0 }

pub fn Review.needs_referee(self) -> Bool {
  @is_implausible() or @changes_awards() or @touches_ruling() or @loses_finishers()
}

// What a referee is asked to accept. It leaves out `retimed`, so that a runner's progress along the
// course doesn't send the referee back to look again.
fn Review.stakes(self) -> Review { Review { ..self, retimed: [] } }

pub fn Review.digest(self) -> Text { codec.hex(sha256.sha256(json.encode(@stakes()))) }

pub spec fn have_same_stakes(one: Review, other: Review) -> Bool {
  one.runners == other.runners
    and one.new_problems == other.new_problems
    and one.awards_withdrawn == other.awards_withdrawn
    and one.awards_granted == other.awards_granted
    and one.rulings == other.rulings
    and one.finishers_lost == other.finishers_lost
}

// Two reviews share a digest just if they show the same, apart from `retimed`, or else someone has
// found two texts with the same SHA-256. The texts differ because they can be read back.
pub proof fn digest_stands_for_the_stakes(one: Review, other: Review) {
  // `==` ignores the order of a runner's chips. A race is always loaded with those in one order.
  claim if have_same_stakes(one, other) and identical(one.runners, other.runners) {
    one.digest() == other.digest()
  }

  claim if one.digest() == other.digest() {
    sha256.sha256(json.encode(one.stakes())) == sha256.sha256(json.encode(other.stakes()))
  }

  claim if json.encode(one.stakes()) == json.encode(other.stakes()) {
    json.try_decode<Review>(json.encode(one.stakes())) == one.stakes()
      and have_same_stakes(one, other)
  }
}

// The runner has the same details, bibs and chips in both.
spec fn is_unchanged(then: Roster, now: Roster, id: RunnerId) -> Bool {
  then.runners.get(id) == now.runners.get(id)
    and (every bib: Bib {
      (then.wearers.get(bib) == id) == (now.wearers.get(bib) == id)
    })
    and every chip: Chip {
      if change.carries(then, id, chip) or change.carries(now, id, chip) {
        then.fittings.get(chip) == now.fittings.get(chip)
      }
    }
}

spec fn names_the_same(proposed: Change, then: Roster, now: Roster) -> Bool {
  every id: RunnerId {
    is_named = change.concerns(now, proposed, id)
    is_named == change.concerns(then, proposed, id)
      and (not is_named or is_unchanged(then, now, id))
  }
}

// Whatever happens after a review, its stakes only stay the same while the correction names the
// same runners, and they're as they were.
pub proof fn stakes_cover_the_named_runners(
  proposed: Change,
  then: Race,
  corrected_then: Roster,
  now: Race,
  corrected_now: Roster,
) {
  claim if review(then, proposed, corrected_then) returns seen {
    if review(now, proposed, corrected_now) returns due and have_same_stakes(seen, due) {
      names_the_same(proposed, then.roster, now.roster)
    }
  }

  if review(then, proposed, corrected_then) returns seen {
    if review(now, proposed, corrected_now) returns due and have_same_stakes(seen, due) {
      same_profiles_mean_same_runners(proposed, then.roster, seen.runners, now.roster, due.runners)
    }
  }
}

spec fn are_those_named(profiles: [Profile], roster: Roster, proposed: Change) -> Bool {
  opaque
  (every shown in profiles { is_profile(shown, roster) }) and every id: RunnerId {
    profiles.any(shown => shown.id == id) == change.concerns(roster, proposed, id)
  }
}

proof fn same_profiles_mean_same_runners(
  proposed: Change,
  then: Roster,
  seen: [Profile],
  now: Roster,
  due: [Profile],
) {
  require are_those_named(seen, then, proposed), are_those_named(due, now, proposed), seen == due

  claim names_the_same(proposed, then, now)

  prove every at in 0..due.size { seen[at].id == due[at].id }
  prove every at in 0..due.size { is_unchanged(then, now, due[at].id) }
}

fn timings_under(race: Race, roster: Roster) -> Map<RunnerId, Timing> {
  claim has_times_of(race, roster, result)

  results.time_everyone(race.event, roster, race.readings)
}

fn awards_under(race: Race, roster: Roster, timings: Map<RunnerId, Timing>) -> List<Award> {
  awards.awards_for(race.event, results.standings(race.event, roster, timings))
}

// The awards that a review compares are those that the race would then be given.
pub proof fn reviews_go_by_the_real_awards(race: Race, roster: Roster) {
  spec corrected = Race { ..race, roster }
  claim if corrected.standings() returns lines {
    if awards.awards_for(race.event, lines) returns given {
      if awards_under(race, roster, timings_under(race, roster)) returns compared {
        compared == given
      }
    }
  }
}

// Under this roster, the reading counts for this runner, and can't be squared with their run.
spec fn is_suspect_for(race: Race, roster: Roster, id: RunnerId, reading: Reading) -> Bool {
  runner = roster.runners.get(id) else return false
  course = race.event.courses.first_where(each => each.name == runner.course) else return false
  own = race.readings.filter(each => roster.owner(each) == id)
  roster.owner(reading) == id and timing.is_suspect(course, race.event.starts_at, own, reading)
}

spec fn gains_a_suspect_reading(race: Race, corrected: Roster, id: RunnerId) -> Bool {
  any reading in race.readings {
    is_suspect_for(race, corrected, id, reading)
      and not is_suspect_for(race, race.roster, id, reading)
  }
}

// Under the corrected roster, the runner's time is under their course's whole distance at its
// fastest pace. They don't now have that very time on that course.
spec fn gains_an_impossible_time(race: Race, corrected: Roster, id: RunnerId) -> Bool {
  runner = corrected.runners.get(id) else return false
  course = race.event.courses.first_where(each => each.name == runner.course) else return false
  time = time_on(course, race, corrected, id) else return false
  time < timing.finish_of(course).meters * course.fastest_pace
    and not (race.roster.runners.get(id) is some(was)
      and was.course == runner.course
      and time_on(course, race, race.roster, id) == time)
}

spec fn time_on(course: Course, race: Race, roster: Roster, id: RunnerId) -> Int? {
  own = race.readings.filter(each => roster.owner(each) == id)
  timing.time_due(course, race.event.starts_at, own).map(time => time.ms())
}

spec fn has_finished(race: Race, roster: Roster, id: RunnerId) -> Bool {
  runner = roster.runners.get(id) else return false
  course = race.event.courses.first_where(each => each.name == runner.course) else return false
  time_on(course, race, roster, id) is not none
}

// How many runners have a time from their readings under this roster, whatever their rulings.
pub spec fn finishers_under(race: Race, roster: Roster) -> Int {
  roster.runners.keys().count(id => has_finished(race, roster, id))
}

// Compares the race as it is with the race under the roster that the proposed change makes.
pub fn review(race: Race, proposed: Change, corrected: Roster) -> Review {
  // The referee is shown each problem that a runner would have, and doesn't have now, and all of
  // theirs if their ruling is lifted. Any other that's shown is that of a reading which would
  // become suspect, or of a new, impossible time.
  claim every shown: NewProblem {
    if is_new(shown, proposed, timings_under(race, race.roster), timings_under(race, corrected)) {
      result.new_problems.has(shown)
    }
  }

  claim every shown in result.new_problems {
    is_new(shown, proposed, timings_under(race, race.roster), timings_under(race, corrected))
      or gains_a_suspect_reading(race, corrected, shown.runner_id)
      or gains_an_impossible_time(race, corrected, shown.runner_id)
  }

  // The referee is shown exactly the awards that would differ.
  claim every award: Award {
    is_held = awards_under(race, race.roster, timings_under(race, race.roster)).has(award)
    would_be_held = awards_under(race, corrected, timings_under(race, corrected)).has(award)
    result.awards_withdrawn.has(award) == (is_held and not would_be_held)
      and result.awards_granted.has(award) == (would_be_held and not is_held)
  }

  // The referee is shown exactly the rulings of those whom the change names.
  claim every shown: TouchedRuling {
    result.rulings.has(shown) == is_touched(shown, race.roster, proposed, corrected)
  }

  // And just those runners, with the details, bibs and chips that they have now.
  claim are_those_named(result.runners, race.roster, proposed)

  // The referee is shown exactly how many fewer finishers there would be.
  claim result.finishers_lost
    == max(finishers_under(race, race.roster) - finishers_under(race, corrected), 0)

  // Without a referee, it names nobody who has a ruling, or would have.
  claim every id: RunnerId {
    if not result.needs_referee() and change.concerns(race.roster, proposed, id) {
      not race.roster.rulings.has(id) and not corrected.rulings.has(id)
    }
  }

  // Without a referee, nobody whose run was plausible ends up with one that isn't.
  claim every id, _ in corrected.runners {
    if not result.needs_referee()
        and race.roster.runners.has(id)
        and has_plausible_run(race.event, race.roster, race.readings, id) {
      has_plausible_run(race.event, corrected, race.readings, id)
    }
  }

  // However implausible a run already is, no more of its readings become out of order or too fast
  // without a referee, who is shown a problem of that runner's.
  claim every id: RunnerId {
    if gains_a_suspect_reading(race, corrected, id) {
      result.needs_referee() and result.new_problems.any(shown => shown.runner_id == id)
    }
  }

  // Nor does anyone get a new, impossible time.
  claim every id: RunnerId {
    if gains_an_impossible_time(race, corrected, id) {
      result.needs_referee() and result.new_problems.any(shown => shown.runner_id == id)
    }
  }

  // Without a referee, nobody wins or loses an award.
  claim every award: Award {
    if not result.needs_referee() {
      awards_under(race, corrected, timings_under(race, corrected)).has(award)
        == awards_under(race, race.roster, timings_under(race, race.roster)).has(award)
    }
  }

  before = timings_under(race, race.roster)
  after = timings_under(race, corrected)
  prove every id, run in after {
    if run.problems.is_empty() { not gains_a_suspect_reading(race, corrected, id) }
  } by {
    the_plausible_gain_no_suspect(race, corrected, id)
  }

  prove every id, _ in corrected.runners {
    after.get(id) is some(run)
      and run.problems.is_empty() == has_plausible_run(race.event, corrected, race.readings, id)
  }

  listed = new_problems(proposed, before, after)
  prove every id, _ in corrected.runners {
    if listed.is_empty()
        and race.roster.runners.has(id)
        and has_plausible_run(race.event, race.roster, race.readings, id) {
      has_plausible_run(race.event, corrected, race.readings, id)
    }
  }

  spec first_found = listed
  with_hidden = with_hidden_problems(race, corrected, after, listed)
  problems = with_impossible_times(race, corrected, before, after, with_hidden)
  prove first_found.is_empty() or problems.has(first_found[0])
  awards_before = awards_under(race, race.roster, before)
  awards_after = awards_under(race, corrected, after)
  Review {
    runners: named_profiles(race.roster, proposed),
    retimed: retimed(race.roster, before, after),
    new_problems: problems,
    awards_withdrawn: missing_from(awards_after, awards_before),
    awards_granted: missing_from(awards_before, awards_after),
    rulings: touched_rulings(race.roster, proposed, corrected),
    finishers_lost: max(
      count_finishers(race, race.roster, before) - count_finishers(race, corrected, after),
      0,
    ),
  }
}

fn named_profiles(roster: Roster, proposed: Change) -> List<Profile> {
  claim are_those_named(result, roster, proposed)

  change.named_runners(roster, proposed).map(id => roster.profile(id))
}

fn count_finishers(race: Race, roster: Roster, timings: Map<RunnerId, Timing>) -> Size {
  proved require has_times_of(race, roster, timings)
  claim result == finishers_under(race, roster)

  roster.runners.keys().count(id => timings[id].time_ms is not none)
}

spec fn is_touched(
  shown: TouchedRuling,
  roster: Roster,
  proposed: Change,
  corrected: Roster,
) -> Bool {
  change.concerns(roster, proposed, shown.runner_id)
    and shown.before == roster.rulings.get(shown.runner_id)
    and shown.after == corrected.rulings.get(shown.runner_id)
    and (shown.before is not none or shown.after is not none)
}

fn touched_rulings(roster: Roster, proposed: Change, corrected: Roster) -> List<TouchedRuling> {
  claim every shown: TouchedRuling {
    result.has(shown) == is_touched(shown, roster, proposed, corrected)
  }

  claim every id: RunnerId {
    if result.is_empty() and change.concerns(roster, proposed, id) {
      not roster.rulings.has(id) and not corrected.rulings.has(id)
    }
  }

  change.named_runners(roster, proposed).filter_map(runner_id => {
    (before, after) = (roster.rulings.get(runner_id), corrected.rulings.get(runner_id))
    if before is none and after is none { return none }
    TouchedRuling { runner_id, before, after }
  })
}

fn retimed(
  roster: Roster,
  before: Map<RunnerId, Timing>,
  after: Map<RunnerId, Timing>,
) -> List<Retiming> {
  before.filter_map((runner_id, was) => {
    if after.get(runner_id) == was { return none }
    Retiming {
      runner_id,
      name: roster.runners[runner_id].name,
      before: was,
      after: after.get(runner_id),
    }
  })
}

spec fn has_problem(timings: Map<RunnerId, Timing>, shown: NewProblem) -> Bool {
  timings.get(shown.runner_id) is some(run) and run.problems.has(shown.problem)
}

spec fn is_new(
  shown: NewProblem,
  proposed: Change,
  before: Map<RunnerId, Timing>,
  after: Map<RunnerId, Timing>,
) -> Bool {
  has_problem(after, shown)
    and (not has_problem(before, shown)
      or (proposed is :lift_ruling(lift) and lift.runner_id == shown.runner_id))
}

fn new_problems(
  proposed: Change,
  before: Map<RunnerId, Timing>,
  after: Map<RunnerId, Timing>,
) -> List<NewProblem> {
  claim every shown: NewProblem { result.has(shown) == is_new(shown, proposed, before, after) }
  claim every id, run in after {
    if result.is_empty() and before.get(id) is some(was) and was.problems.is_empty() {
      run.problems.is_empty()
    }
  }

  var found = List<NewProblem>()
  for runner_id, run in after {
    invariant every shown: NewProblem {
      found.has(shown)
        == (is_new(shown, proposed, before, after) and not _rest.has(shown.runner_id))
    }

    // After a lift the readings count again, so the referee has to see all that's wrong with them.
    is_lifted = proposed is :lift_ruling(lift) and lift.runner_id == runner_id
    found += run.problems
      .filter(
        problem => is_lifted
          or not (before.get(runner_id) is some(was) and was.problems.has(problem))
      )
      .map(problem => NewProblem { runner_id, problem })
  }

  found
}

// A worse problem that a runner already has can hide a new one from their `Timing`. This adds one
// such for each runner who has no other new problem.
fn with_hidden_problems(
  race: Race,
  corrected: Roster,
  after: Map<RunnerId, Timing>,
  take found: List<NewProblem>,
) -> List<NewProblem> {
  proved require every id, run in after {
    if run.problems.is_empty() { not gains_a_suspect_reading(race, corrected, id) }
  }

  claim every shown in old found { result.has(shown) }
  claim every shown in result {
    (old found).has(shown) or gains_a_suspect_reading(race, corrected, shown.runner_id)
  }

  claim every id: RunnerId {
    if gains_a_suspect_reading(race, corrected, id) { result.any(shown => shown.runner_id == id) }
  }

  affected = affected_runners(race.roster, corrected)
  prove every id: RunnerId {
    if not affected.has(id) { not gains_a_suspect_reading(race, corrected, id) }
  }

  for done, runner_id in affected {
    invariant every id in affected[..done] {
      if gains_a_suspect_reading(race, corrected, id) { found.any(shown => shown.runner_id == id) }
    }

    if after.get(runner_id) is some(run) and run.problems.is_empty() { continue }
    if found.any(shown => shown.runner_id == runner_id) { continue }
    if first_new_suspect(race, corrected, runner_id) is some(problem) {
      found.push(NewProblem { runner_id, problem })
    }
  }

  found
}

spec fn has_times_of(race: Race, roster: Roster, timings: Map<RunnerId, Timing>) -> Bool {
  every id, runner in roster.runners {
    race.event.courses.first_where(each => each.name == runner.course) is some(course)
      and timings.get(id) is some(run)
      and run.time_ms == time_on(course, race, roster, id)
  }
}

// A runner can be left timed between two readings that were both already at fault. This adds that
// time, if it's impossible, for each runner who has no other new problem.
fn with_impossible_times(
  race: Race,
  corrected: Roster,
  before: Map<RunnerId, Timing>,
  after: Map<RunnerId, Timing>,
  take found: List<NewProblem>,
) -> List<NewProblem> {
  proved require has_times_of(race, race.roster, before), has_times_of(race, corrected, after)

  claim every shown in old found { result.has(shown) }
  claim every shown in result {
    (old found).has(shown) or gains_an_impossible_time(race, corrected, shown.runner_id)
  }

  claim every id: RunnerId {
    if gains_an_impossible_time(race, corrected, id) { result.any(shown => shown.runner_id == id) }
  }

  for runner_id, runner in corrected.runners {
    invariant every id: RunnerId {
      if gains_an_impossible_time(race, corrected, id) and not _rest.has(id) {
        found.any(shown => shown.runner_id == id)
      }
    }

    had_that_time = race.roster.runners.get(runner_id) is some(was)
      and was.course == runner.course
      and before[runner_id].time_ms == after[runner_id].time_ms

    if had_that_time or found.any(shown => shown.runner_id == runner_id) { continue }
    own = race.readings.filter(reading => corrected.owner(reading) == runner_id)
    course = results.course_of(race.event, runner)
    if timing.problem_with_time(course, race.event.starts_at, own) is some(problem) {
      found.push(NewProblem { runner_id, problem })
    }
  }

  found
}

// Those who would have another course, or may gain a reading. It spares a search of everyone's.
fn affected_runners(roster: Roster, corrected: Roster) -> List<RunnerId> {
  claim every id, runner in corrected.runners { result.has(id) or roster.runners.get(id) == runner }
  claim every reading: Reading {
    if corrected.owner(reading) is some(id) { result.has(id) or roster.owner(reading) == id }
  }

  moved = corrected.runners.filter_map((id, runner) => if roster.runners.get(id) != runner {
    some(id)
  } else {
    none
  })

  refitted = corrected.fittings.filter_map((chip, fitting) => {
    id = try corrected.wearers.get(fitting.bib)
    if roster.fittings.get(chip) != fitting or roster.wearers.get(fitting.bib) != id {
      some(id)
    } else {
      none
    }
  })

  Set.of(moved + refitted).keys()
}

proof fn the_plausible_gain_no_suspect(race: Race, corrected: Roster, id: RunnerId) {
  claim if has_plausible_run(race.event, corrected, race.readings, id) {
    not gains_a_suspect_reading(race, corrected, id)
  }

  spec own = race.readings.filter(each => corrected.owner(each) == id)
  prove every course in race.event.courses {
    timing.is_plausible(course, race.event.starts_at, own)
      == not own.any(reading => timing.is_suspect(course, race.event.starts_at, own, reading))
  } by {
    timing.plausible_runs_have_no_suspect(course, race.event.starts_at, own)
  }
}

// Returns a problem of the runner's earliest reading that would become suspect.
fn first_new_suspect(race: Race, corrected: Roster, id: RunnerId) -> Problem? {
  claim (result is not none) == gains_a_suspect_reading(race, corrected, id)

  known = Set.of(suspects_under(race, race.roster, id))
  new = suspects_under(race, corrected, id).filter(reading => not known.has(reading))
  first = try new.min_by(reading => (reading.at, reading.checkpoint[..]))
  (course, gun) = (results.course_of(race.event, corrected.runners[id]), race.event.starts_at)
  own = race.readings.filter(reading => corrected.owner(reading) == id)
  prove new.has(first) and is_suspect_for(race, corrected, id, first)
  proof timing.every_suspect_has_a_problem(course, gun, own, first)
  timing.problem_of(course, gun, timing.splits_of(course, gun, own), first)
}

fn suspects_under(race: Race, roster: Roster, id: RunnerId) -> List<Reading> {
  claim every reading: Reading {
    result.has(reading)
      == (race.readings.has(reading) and is_suspect_for(race, roster, id, reading))
  }

  runner = roster.runners.get(id) else return []
  own = race.readings.filter(reading => roster.owner(reading) == id)
  timing.suspects(results.course_of(race.event, runner), race.event.starts_at, own)
}

fn missing_from(these: [Award], awards: [Award]) -> List<Award> {
  claim every award: Award {
    result.has(award) == (awards.has(award) and not these.has(award))
  }

  known = Set.of(these)
  awards.filter(award => not known.has(award))
}
