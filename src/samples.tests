// A small event, for the tests of every module.
import json
import ./event { Event }
import ./roster {
  Disqualification, Fitting, Gender, HandTime, Reading, Roster, Ruling, Runner, RunnerId,
}

pub const city_marathon: Str = embed "city_marathon.json"

pub fn sample_event() -> Event {
  json.try_decode<Event>(city_marathon) else panic("the sample is a valid event")
}

pub fn after_gun(elapsed: Duration) -> Moment { Moment.from_seconds(1_803_888_000) + elapsed }

expect after_gun(0s) == sample_event().starts_at

pub fn seen(chip: Str, checkpoint: Str, elapsed: Duration) -> Reading {
  Reading { chip, checkpoint, at: after_gun(elapsed) }
}

pub fn entrant(name: Str, gender: Gender, age: Int, team: Text? = none) -> Runner {
  Runner { name, gender, age, team, course: "marathon" }
}

// The first runner is number 1, with bib 101 and chip "c1", and so on.
pub fn roster_of(runners: [Runner]) -> Roster {
  var roster = Roster {}
  for index, runner in runners {
    id = RunnerId(index + 1)
    roster.runners[id] = runner
    roster.wearers[100 + id] = id
    roster.fittings["c{id}"] = Fitting { bib: 100 + id }
  }

  roster
}

pub fn spouses() -> Roster {
  roster_of([entrant("Ann", :female, 34), entrant("Bo", :male, 36)])
}

pub const disqualified: Ruling = :disqualify(Disqualification { reason: "Cut the course" })

pub fn hand_timed(time: Duration) -> Ruling {
  :set_time(HandTime { reason: "Chip died", time_ms: time.ms() })
}

// A marathon at an even pace, from the gun.
pub fn marathon_run(chip: Str, time: Duration) -> List<Reading> {
  sample_event().courses[0].stops
    .map(stop => seen(chip, stop.checkpoint, time * stop.meters / 42_195))
}
