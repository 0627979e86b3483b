// Each course's age group and team awards.
import json { Json }
import unicode
import ./event { Code, Event, Name }
import ./results { Standing }
import ./roster { RunnerId }

pub data Award is Json {
  course: Code,
  category: Text,  // Such as "female 30-39", or "teams".
  place: Int,
  winner: Name,  // A runner or a team.
  runner_ids: List<RunnerId>,
  time_ms: Int,
  is_flagged: Bool,
}

// Takes the standings in their own order, which has each course's fastest first.
pub fn awards_for(event: Event, standings: [Standing]) -> List<Award> {
  var awards = standings.filter_map(line => age_group_award(event, line))
  for course in event.courses { awards += team_awards(event, course.name, standings) }
  awards.sort_by(award => (award.course[..], award.category[..], award.place, award.runner_ids[0]))
  awards
}

fn age_group_award(event: Event, line: Standing) -> Award? {
  place = try line.age_group_place
  if place > event.award_places { return none }
  Award {
    course: line.course,
    category: "{line.gender.name} {line.age_group}",
    place,
    winner: line.name,
    runner_ids: [line.runner_id],
    time_ms: try line.time_ms,
    is_flagged: line.is_flagged,
  }
}

// A team's fastest finishers, and their total time.
data Score {
  team: Name,
  runner_ids: List<RunnerId> = [],
  time_ms: Int = 0,
  is_flagged: Bool = false,
}

// Runners type their team's name themselves, so case and whitespace don't tell teams apart. The
// whitespace goes first, or it could keep `name_key` from joining a letter to its accent.
fn team_key(name: Str) -> Text { unicode.name_key(unicode.words(name).join("")) }

// Returns the score of each team that has enough finishers on this course.
fn team_scores(event: Event, course: Str, standings: [Standing]) -> List<Score> {
  var scores = Map<Text, Score>()
  for line in standings {
    if line.course != course { continue }
    team = line.team else continue
    time_ms = line.time_ms else continue

    edit score = scores.get_or_insert(team_key(team), Score { team })
    if score.runner_ids.size < event.team_size {
      score.runner_ids.push(line.runner_id)
      score.time_ms += time_ms
      score.is_flagged = score.is_flagged or line.is_flagged
    }
  }

  scores.values().filter(score => score.runner_ids.size == event.team_size)
}

fn team_awards(event: Event, course: Code, standings: [Standing]) -> List<Award> {
  scores = team_scores(event, course, standings)
  times = scores.map(score => score.time_ms).sorted()
  scores.filter_map(score => {
    place = results.place_among(times, score.time_ms)
    if place > event.award_places { return none }
    Score { team, runner_ids, time_ms, is_flagged } = score
    Award { course, category: "teams", place, winner: team, runner_ids, time_ms, is_flagged }
  })
}
