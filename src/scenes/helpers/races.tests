// The races that scenes begin from.
import /src/roster { Reading }
import /src/samples { city_marathon, marathon_run, seen }
import ./bodies { entry, swap_spouses }
import ./caller { Caller, add_event, hire }

// Sets up the city marathon, where Ann is runner 1 with bib 101 and chip c1, and Bo is runner 2
// with bib 102 and chip c2. Returns a member of its crew.
pub fn open_marathon() -> Caller {
  crew = hire("cy", :crew).in_event(add_event(city_marathon))
  spouses = [entry("Ann", "female", 101, "c1"), entry("Bo", "male", 102, "c2")]
  expect crew.register(spouses).json_at("ids") == "[1,2]"
  crew
}

// Ann and Bo have finished in each other's bibs, and correction 1 waits to swap them back. Returns
// a member of the crew, and a referee.
pub fn finish_swapped() -> (Caller, Caller) {
  crew = open_marathon()
  _ = crew.send(marathon_run("c1", 3h) + marathon_run("c2", 4h))
  expect crew.correct("swap", swap_spouses).text_at("status") == "pending"
  (crew, hire("ref", :referee).in_event(crew.event_id))
}

// Sets up the city marathon, where Ann is runner 1 with bib 1 and chip a1, and Bea is runner 2 with
// bib 2 and chip b1. They compete for the same awards. Returns a referee.
pub fn open_rivals(award_places: Int = 2) -> Caller {
  setup = city_marathon.replace(`"award_places": 2`, "\"award_places\": {award_places}")
  referee = hire("ref", :referee).in_event(add_event(setup))
  rivals = [entry("Ann", "female", 1, "a1"), entry("Bea", "female", 2, "b1")]
  expect referee.register(rivals).json_at("ids") == "[1,2]"
  referee
}

// ## Races that have been run

const town_races: Str = `
  {
    "name": "Town Races",
    "starts_at": "2027-03-01T08:00:00Z",
    "courses": [
      {"name": "marathon", "stops": [
        {"checkpoint": "start", "meters": 0},
        {"checkpoint": "30k", "meters": 30000},
        {"checkpoint": "finish", "meters": 42195}
      ]},
      {"name": "half", "stops": [
        {"checkpoint": "start", "meters": 0},
        {"checkpoint": "finish", "meters": 21098}
      ]},
      {"name": "10k", "stops": [
        {"checkpoint": "start", "meters": 0},
        {"checkpoint": "finish", "meters": 10000}
      ]},
      {"name": "5k", "stops": [
        {"checkpoint": "start", "meters": 0},
        {"checkpoint": "finish5", "meters": 5000}
      ]}
    ],
    "award_places": 1,
    "team_size": 2
  }
  `

// Everyone starts at the gun.
pub data Entrant {
  name: Text,
  gender: Text = "female",
  age: Int = 35,
  team: Text? = none,
  at_30k: Duration? = none,
  finish: Duration? = none,
}

// Sets up the town's races, and has these entrants run one course. Runner n has bib n and chip cn.
// Returns a member of the crew, who has account 2, and a referee.
pub fn run_race(course: Str, entrants: [Entrant], award_places: Int = 1) -> (Caller, Caller) {
  setup = town_races.replace(`"award_places": 1`, "\"award_places\": {award_places}")
  crew = hire("cy", :crew).in_event(add_event(setup))
  finish_line = if course == "5k" { "finish5" } else { "finish" }
  var entries = List<Text>(), readings = List<Reading>()
  for index, entrant in entrants {
    Entrant { name, gender, age, team, at_30k, finish } = entrant
    chip = "c{index + 1}"
    entries.push(entry(name, gender, index + 1, chip, course, age, team))
    readings.push(seen(chip, "start", 0s))
    if at_30k is some(elapsed) { readings.push(seen(chip, "30k", elapsed)) }
    if finish is some(elapsed) { readings.push(seen(chip, finish_line, elapsed)) }
  }

  expect crew.register(entries).status() == 201 and crew.send(readings).status() == 200
  (crew, hire("ref", :referee).in_event(crew.event_id))
}

// Five women finish the 10k, and the sixth is still on the course. Returns a referee.
pub fn run_all_but_fay() -> Caller {
  entrants = [
    Entrant { name: "Ann", finish: 40m },
    Entrant { name: "Bea", finish: 42m },
    Entrant { name: "Cat", finish: 44m },
    Entrant { name: "Dea", finish: 46m },
    Entrant { name: "Eve", finish: 48m },
    Entrant { name: "Fay" },
  ]

  run_race("10k", entrants).1
}
