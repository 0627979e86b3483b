// What a correction would do to the results, and whether a referee has to accept it first.
import codec
import json { Json }
import sha256
import sql { Row }
import ./awards { Award }
import ./change { Change }
import ./event { Course, Name }
import ./results { Race, course_run_by, has_plausible_run }
import ./roster { Bib, Chip, Profile, Reading, Roster, Ruling, RunnerId, is_profile }
import ./timing { Problem, Timing }

part review/awards, review/digest, review/finishers, review/problems, review/rulings

// `after` is none for an entry that's merged into another.
pub data Retiming { runner_id: RunnerId, name: Name, before: Timing, after: Timing? }

// An award whose winner, place, time or flag changes is both withdrawn and granted.
pub data Review is Json {
  runners: List<Profile>,  // Those whom the correction names, as they are now.
  retimed: List<Retiming>,
  new_problems: List<NewProblem>,
  awards_withdrawn: List<Award>,
  awards_granted: List<Award>,
  rulings: List<TouchedRuling>,
  finishers_lost: Int,  // How many fewer runners would have a time from their readings.
}

// Why a correction has to wait for a referee. These are also the columns and the JSON of its entry.
pub data Reasons is Json, Row {
  was_implausible: Bool = false,
  changed_awards: Bool = false,
  touched_ruling: Bool = false,
  lost_finishers: Bool = false,
}

pub fn Review.reasons(self) -> Reasons {
  Reasons {
    was_implausible: not @new_problems.is_empty(),
    changed_awards: not (@awards_withdrawn.is_empty() and @awards_granted.is_empty()),
    touched_ruling: not @rulings.is_empty(),
    lost_finishers: @finishers_lost > 0,
  }
}

pub fn Review.needs_referee(self) -> Bool { @reasons() != Reasons {} }

// Compares the race as it is with the race under the roster that the proposed change makes.
pub fn review(race: Race, proposed: Change, corrected: Roster) -> Review {
  // The referee is shown each problem that a runner would have, and doesn't have now, and all of
  // theirs if their ruling is lifted. Any other that's shown is that of a reading which would
  // become suspect, or of a new, impossible time.
  claim every shown: NewProblem {
    if is_new(shown, proposed, timings_under(race, race.roster), timings_under(race, corrected)) {
      result.new_problems.has(shown)
    }
  }

  claim every shown in result.new_problems {
    is_new(shown, proposed, timings_under(race, race.roster), timings_under(race, corrected))
      or gains_a_suspect_reading(race, corrected, shown.runner_id)
      or gains_an_impossible_time(race, corrected, shown.runner_id)
  }

  // The referee is shown exactly the awards that would differ.
  claim every award: Award {
    is_held = awards_under(race, race.roster, timings_under(race, race.roster)).has(award)
    would_be_held = awards_under(race, corrected, timings_under(race, corrected)).has(award)
    result.awards_withdrawn.has(award) == (is_held and not would_be_held)
      and result.awards_granted.has(award) == (would_be_held and not is_held)
  }

  // The referee is shown exactly the rulings of those whom the change names.
  claim every shown: TouchedRuling {
    result.rulings.has(shown) == is_touched(shown, race.roster, proposed, corrected)
  }

  // And just those runners, with the details, bibs and chips that they have now.
  claim are_those_named(result.runners, race.roster, proposed)

  // The referee is shown exactly how many fewer finishers there would be.
  claim result.finishers_lost
    == max(finishers_under(race, race.roster) - finishers_under(race, corrected), 0)

  // Without a referee, it names nobody who has a ruling, or would have.
  claim every id: RunnerId {
    if not result.needs_referee() and change.concerns(race.roster, proposed, id) {
      not race.roster.rulings.has(id) and not corrected.rulings.has(id)
    }
  }

  // However plausible or not a run is now, no more of its readings become out of order or too fast
  // without a referee, who is shown a problem of that runner's.
  claim every id: RunnerId {
    if gains_a_suspect_reading(race, corrected, id) {
      result.needs_referee() and result.new_problems.any(shown => shown.runner_id == id)
    }
  }

  // Nor does anyone get a new, impossible time.
  claim every id: RunnerId {
    if gains_an_impossible_time(race, corrected, id) {
      result.needs_referee() and result.new_problems.any(shown => shown.runner_id == id)
    }
  }

  // Without a referee, nobody wins or loses an award.
  claim every award: Award {
    if not result.needs_referee() {
      awards_under(race, corrected, timings_under(race, corrected)).has(award)
        == awards_under(race, race.roster, timings_under(race, race.roster)).has(award)
    }
  }

  before = timings_under(race, race.roster)
  after = timings_under(race, corrected)
  awards_before = awards_under(race, race.roster, before)
  awards_after = awards_under(race, corrected, after)
  Review {
    runners: named_profiles(race.roster, proposed),
    retimed: retimed(race.roster, before, after),
    new_problems: new_problems(race, proposed, corrected, before, after),
    awards_withdrawn: missing_from(awards_after, awards_before),
    awards_granted: missing_from(awards_before, awards_after),
    rulings: touched_rulings(race.roster, proposed, corrected),
    finishers_lost: max(
      count_finishers(race, race.roster, before) - count_finishers(race, corrected, after),
      0,
    ),
  }
}

spec fn are_those_named(profiles: [Profile], roster: Roster, proposed: Change) -> Bool {
  opaque
  (every shown in profiles { is_profile(shown, roster) }) and every id: RunnerId {
    profiles.any(shown => shown.id == id) == change.concerns(roster, proposed, id)
  }
}

fn named_profiles(roster: Roster, proposed: Change) -> List<Profile> {
  claim are_those_named(result, roster, proposed)

  change.named_runners(roster, proposed).map(id => roster.profile(id))
}

spec fn time_on(course: Course, race: Race, roster: Roster, id: RunnerId) -> Int? {
  own = race.readings.filter(each => roster.owner(each) == id)
  timing.time_due(course, race.event.starts_at, own).map(time => time.ms())
}

spec fn are_timings_under(race: Race, roster: Roster, timings: Map<RunnerId, Timing>) -> Bool {
  every id, _ in roster.runners {
    course_run_by(race.event, roster, id) is some(course)
      and timings.get(id) is some(run)
      and run.time_ms == time_on(course, race, roster, id)
      and run.problems.is_empty() == has_plausible_run(race.event, roster, race.readings, id)
  }
}

fn timings_under(race: Race, roster: Roster) -> Map<RunnerId, Timing> {
  claim are_timings_under(race, roster, result)

  results.time_everyone(race.event, roster, race.readings)
}

fn retimed(
  roster: Roster,
  before: Map<RunnerId, Timing>,
  after: Map<RunnerId, Timing>,
) -> List<Retiming> {
  ids = before.filter_map((id, was) => if after.get(id) != was { some(id) } else { none })
  ids.sorted().map(runner_id => Retiming {
    runner_id,
    name: roster.runners[runner_id].name,
    before: before[runner_id],
    after: after.get(runner_id),
  })
}
