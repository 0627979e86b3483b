// The awards that a correction would withdraw or grant.
part of review

fn awards_under(race: Race, roster: Roster, timings: Map<RunnerId, Timing>) -> List<Award> {
  awards.awards_for(race.event, results.standings(race.event, roster, timings))
}

// The awards that a review compares are those that the race would then be given.
pub proof fn reviews_go_by_the_real_awards(race: Race, roster: Roster) {
  spec corrected = Race { ..race, roster }
  claim if corrected.standings() returns lines {
    if awards.awards_for(race.event, lines) returns given {
      if awards_under(race, roster, timings_under(race, roster)) returns compared {
        compared == given
      }
    }
  }
}

fn missing_from(these: [Award], awards: [Award]) -> List<Award> {
  claim every award: Award {
    result.has(award) == (awards.has(award) and not these.has(award))
  }

  known = Set.of(these)
  awards.filter(award => not known.has(award))
}
