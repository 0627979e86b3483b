// Counts the runners who have a time from their readings.
part of review

spec fn has_finished(race: Race, roster: Roster, id: RunnerId) -> Bool {
  course = course_run_by(race.event, roster, id) else return false
  time_on(course, race, roster, id) is not none
}

// How many runners have a time from their readings under this roster, whatever their rulings.
pub spec fn finishers_under(race: Race, roster: Roster) -> Int {
  roster.runners.keys().count(id => has_finished(race, roster, id))
}

fn count_finishers(race: Race, roster: Roster, timings: Map<RunnerId, Timing>) -> Size {
  proved require are_timings_under(race, roster, timings)
  claim result == finishers_under(race, roster)

  roster.runners.keys().count(id => timings[id].time_ms is not none)
}
