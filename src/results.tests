import ./samples { disqualified, entrant, hand_timed, marathon_run, roster_of, sample_event, seen }

test "an age group begins at its first age" {
  event = sample_event()
  expect [0, 29, 30, 39, 40, 130].map(age => event.age_group(age))
    == ["under 30", "under 30", "30-39", "30-39", "40+", "40+"]
  expect Event { ..event, age_groups: [] }.age_group(50) == "all ages"
}

test "places are by course, and by gender and age group, and a tie shares one" {
  roster = roster_of([
    entrant("Still out", :female, 34),
    entrant("Ann", :female, 34),
    entrant("Bo", :male, 36),
    entrant("Di", :female, 39),
    entrant("Eve", :female, 40),
    Runner { ..entrant("Flo", :female, 34), course: "half" },
  ])

  readings = marathon_run("c2", 4h)
    + marathon_run("c3", 3h)
    + marathon_run("c4", 3h)
    + marathon_run("c5", 5h)
    + [seen("c6", "finish", 6h), seen("c1", "start", 0s)]

  event = sample_event()
  lines = standings(event, roster, time_everyone(event, roster, readings))
  expect lines.map(line => "{line.name} {line.place else 0} {line.age_group_place else 0}")
    == ["Flo 1 1", "Bo 1 1", "Di 1 1", "Ann 3 2", "Eve 4 1", "Still out 0 0"]
  expect lines.filter(line => line.is_flagged).map(line => line.name) == ["Flo"]
}

test "a ruling decides a runner's time and place, and their readings still decide their flag" {
  var roster =
    roster_of(["Still out", "Ann", "Bea", "Cat", "Dee"].map(name => entrant(name, :female, 34)))
  roster.rulings = Map.of_pairs([(2, disqualified), (4, hand_timed(3h)), (5, hand_timed(5h))])
  readings = marathon_run("c2", 1h) + marathon_run("c3", 3h) + marathon_run("c5", 1h)
  lines = Race { event: sample_event(), roster, readings }.standings()
  expect lines.map(line => "{line.name} {line.place else 0} {(line.time_ms else 0) / 3_600_000}")
    == ["Bea 1 3", "Cat 1 3", "Dee 3 5", "Still out 0 0", "Ann 0 0"]
  expect lines.filter(line => line.is_flagged).map(line => line.name) == ["Dee", "Ann"]
  expect lines.all(line => line.ruling == roster.rulings.get(line.runner_id))
}
