// Each course's age group and team awards.
import json { Json }
import unicode
import ./event { Code, Event, Name }
import ./results { Race, Standing }
import ./roster { RunnerId }

pub data Award is Json {
  course: Code,
  category: Text,  // Such as "female 30-39", or "teams".
  place: Int,
  winner: Name,  // A runner or a team.
  runner_ids: List<RunnerId>,
  time_ms: Int,
  is_flagged: Bool,
}

// Takes the standings in their own order, which has each course's fastest first.
pub fn awards_for(event: Event, standings: [Standing]) -> List<Award> {
  proved require results.is_fastest_first(standings)

  // Each award that's due is given once, and no other is.
  claim is_permutation(
    result,
    standings.filter_map(line => age_group_award(event, line)) + event.courses.flat_map(
      course => team_awards(event, course.name, team_scores(event, course.name, standings).values())
    ),
  )

  claim every award in result { all_have_times(award.runner_ids, standings) }

  var awards = standings.filter_map(line => age_group_award(event, line))
  spec by_age = awards
  for done, course in event.courses {
    // The proof is found without this, but only by a long search.
    invariant awards
      == by_age + event.courses[..done].flat_map(
        each => team_awards(event, each.name, team_scores(event, each.name, standings).values())
      )

    awards += team_awards(event, course.name, team_scores(event, course.name, standings).values())
  }

  awards.sort_by(award => (award.course[..], award.category[..], award.place, award.runner_ids[0]))
  awards
}

spec fn all_have_times(ids: [RunnerId], standings: [Standing]) -> Bool {
  every id in ids {
    any line in standings { line.runner_id == id and line.time_ms is not none }
  }
}

// No award is a disqualified runner's, or counts them as one of a team's scorers.
pub proof fn the_disqualified_win_nothing(race: Race, id: RunnerId) {
  require race.roster.rulings.get(id) is some(:disqualify(_))

  claim if race.standings() returns lines {
    if awards_for(race.event, lines) returns given {
      every award in given { not award.runner_ids.has(id) }
    }
  }
}

fn age_group_award(event: Event, line: Standing) -> Award? {
  claim (result is not none)
    == (line.time_ms is not none
      and line.age_group_place is some(place)
      and place <= event.award_places)
  claim if result is some(award) {
    award.course == line.course
      and award.category == "{line.gender.name} {line.age_group}"
      and award.place == line.age_group_place
      and award.winner == line.name
      and award.runner_ids == [line.runner_id]
      and award.time_ms == line.time_ms
      and award.is_flagged == line.is_flagged
  }

  place = try line.age_group_place
  if place > event.award_places { return none }
  Award {
    course: line.course,
    category: "{line.gender.name} {line.age_group}",
    place,
    winner: line.name,
    runner_ids: [line.runner_id],
    time_ms: try line.time_ms,
    is_flagged: line.is_flagged,
  }
}

// A team's fastest finishers, and their total time.
data Score {
  team: Name,
  runner_ids: List<RunnerId> = [],
  time_ms: Int = 0,
  is_flagged: Bool = false,
}

// Runners type their team's name themselves, so case and whitespace don't tell teams apart. The
// whitespace goes first, or it could keep `name_key` from joining a letter to its accent.
fn team_key(name: Str) -> Text { unicode.name_key(unicode.words(name).join("")) }

fn team_of(name: Name?) -> Text? { team_key(try name) }

spec fn finishers(course: Str, team: Text, standings: [Standing]) -> [Standing] {
  standings.filter(
    line => line.course == course and line.time_ms is not none and team_of(line.team) == team
  )
}

// The score is that of the first `count` of these lines, under the first one's spelling.
spec fn adds_up(score: Score, lines: [Standing], count: Int) -> Bool {
  1 <= count <= lines.size
    and score.team == lines[0].team
    and score.runner_ids == lines[..count].map(line => line.runner_id)
    and score.time_ms == lines[..count].sum(line => line.time_ms else 0)
    and score.is_flagged == lines[..count].any(line => line.is_flagged)
}

// Returns the score of each team that has enough finishers on this course.
fn team_scores(event: Event, course: Str, standings: [Standing]) -> Map<Text, Score> {
  proved require results.is_fastest_first(standings)

  claim every team: Text {
    result.has(team) == (finishers(course, team, standings).size >= event.team_size)
  }

  claim every team, score in result {
    adds_up(score, finishers(course, team, standings), event.team_size)
  }

  claim every _, score in result { all_have_times(score.runner_ids, standings) }

  // A team never loses out by leaving a faster member unscored.
  claim every team, _ in result {
    members = finishers(course, team, standings)
    every later in event.team_size..members.size {
      every scorer in 0..event.team_size { not results.beats(members[later], members[scorer]) }
    }
  }

  var scores = Map<Text, Score>()
  for done, line in standings {
    invariant every team: Text {
      so_far = finishers(course, team, standings[..done])
      match scores.get(team) {
        none => so_far.is_empty()
        some(score) => adds_up(score, so_far, min(so_far.size, event.team_size))
      }
    }

    if line.course != course { continue }
    team = line.team else continue
    time_ms = line.time_ms else continue

    edit score = scores.get_or_insert(team_key(team), Score { team })
    if score.runner_ids.size < event.team_size {
      score.runner_ids.push(line.runner_id)
      score.time_ms += time_ms
      score.is_flagged = score.is_flagged or line.is_flagged
    }
  }

  scores.retain((_, score) => score.runner_ids.size == event.team_size)
  scores
}

spec fn place_of(score: Score, scores: [Score]) -> Int {
  1 + scores.count(other => other.time_ms < score.time_ms)
}

fn team_awards(event: Event, course: Code, scores: [Score]) -> List<Award> {
  spec winners = scores.filter(score => place_of(score, scores) <= event.award_places)
  claim result.size == winners.size
  claim every at, award in result {
    award.course == course
      and award.category == "teams"
      and award.place == place_of(winners[at], scores)
      and award.winner == winners[at].team
      and award.runner_ids == winners[at].runner_ids
      and award.time_ms == winners[at].time_ms
      and award.is_flagged == winners[at].is_flagged
  }

  times = scores.map(score => score.time_ms).sorted()
  prove every score in scores {
    1 + times.count(other => other < score.time_ms) == place_of(score, scores)
  }

  scores.filter_map(score => {
    place = results.place_among(times, score.time_ms)
    if place > event.award_places { return none }
    Score { team, runner_ids, time_ms, is_flagged } = score
    Award { course, category: "teams", place, winner: team, runner_ids, time_ms, is_flagged }
  })
}
