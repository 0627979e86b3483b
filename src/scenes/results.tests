// The results and the awards.
import /src/main { with_server }
import /src/samples { city_marathon, marathon_run, seen }
import ./helpers/bodies { entry }
import ./helpers/caller { Caller, add_event }
import ./helpers/races { Entrant, open_marathon, run_race }
import ./helpers/replies { team_awards_at }

with main

test "results follow the readings as they arrive, in any order" {
  with_server(() => {
    crew = open_marathon()
    _ = crew.send([seen("c2", "finish", 3h)])
    expect crew.get("results?flagged=true").text_at("results.0.name") == "Bo"
    expect crew.get("runners/2").json_at("timing.missed") == `["start","10k","30k"]`

    _ = crew.send(marathon_run("c1", 4h) + marathon_run("c2", 3h))
    results = crew.get("results?course=marathon")
    expect results.text_at("results.1.name") == "Ann" and results.int_at("results.1.place") == 2
    expect results.int_at("results.1.time_ms") == (4h).ms()
    expect crew.get("results?flagged=true").int_at("results.size") == 0
    expect crew.get("results?course=half").int_at("results.size") == 0
    expect crew.get("results?course=ultra").status() == 404

    awards = crew.get("awards")
    expect awards.int_at("awards.size") == 2 and awards.text_at("awards.1.category") == "male 30-39"

    ann = crew.get("runners/1")
    expect ann.int_at("splits.size") == 4 and ann.int_at("chips.c1.bib") == 101
    expect crew.get("runners/3").status() == 404
  })
}

test "events that use the same bibs and chips are kept apart" {
  with_server(() => {
    crew = open_marathon()
    other = crew.in_event(add_event(city_marathon))
    di = entry("Di", "female", 101, "c1")
    _ = crew.send(marathon_run("c1", 4h))
    expect other.register([di]).json_at("ids") == "[1]"
    expect other.get("runners/1").int_at("splits.size") == 0
    expect not other.get("results").contains("time_ms")
    expect crew.get("results").int_at("results.size") == 2
  })
}

// ## Teams

// Returns a member of the crew.
fn run_for_teams(bos_team: Str, cy_and_dis_team: Str = "Harriers") -> Caller {
  entrants = [
    Entrant { name: "Ann", team: "Road Runners", finish: 20m },
    Entrant { name: "Bo", gender: "male", team: bos_team, finish: 21m },
    Entrant { name: "Cy", gender: "male", team: cy_and_dis_team, finish: 22m },
    Entrant { name: "Di", team: cy_and_dis_team, finish: 23m },
  ]

  run_race("5k", entrants, award_places: 3).0
}

test "a team wins however its name is spaced, and each runner's spelling is kept" {
  team = each(
    "RoadRunners",
    "road  RUNNERS",
    "road\tRUNNERS",
    "road\u{a0}RUNNERS",
    "road\u{3000}RUNNERS",
  )

  with_server(() => {
    crew = run_for_teams(team)
    expect crew.team_awards() == ["1 Road Runners [1, 2] 2460000", "2 Harriers [3, 4] 2700000"]
    expect crew.get("results").text_at("results.1.team") == team
    expect crew.get("runners").text_at("items.1.team") == team
    expect crew.get("runners/2").text_at("runner.team") == team
  })
}

test "punctuation and accents tell teams apart" {
  team = each("Road-Runners", "Róad Runners")
  with_server(() => {
    expect run_for_teams(team).team_awards() == ["1 Harriers [3, 4] 2700000"]
  })
}

test "a team doesn't take a second place under another spelling" {
  with_server(() => {
    crew = run_for_teams("Road Runners", cy_and_dis_team: "RoadRunners")
    expect crew.team_awards() == ["1 Road Runners [1, 2] 2460000"]
  })
}

test "a review shows a team's award under the spelling of its new fastest scorer" {
  with_server(() => {
    crew = run_for_teams("RoadRunners")
    expect crew.correct("swap", `{"type":"swap_bibs","a":1,"b":4}`).text_at("status") == "pending"
    shown = crew.review(1)
    expect team_awards_at(shown, "review.awards_withdrawn")
      == ["1 Road Runners [1, 2] 2460000", "2 Harriers [3, 4] 2700000"]
    expect team_awards_at(shown, "review.awards_granted")
      == ["1 Harriers [4, 3] 2520000", "2 RoadRunners [2, 1] 2640000"]
  })
}
