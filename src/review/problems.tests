import /src/change { Assignment, ChipSwap, Removal, Replacement, Transfer }
import /src/roster { Fitting }
import /src/samples { after_gun, sample_event, seen, spouses }

test "a problem that a runner already has needs no referee, unless it's changed or handed on" {
  readings = [seen("c1", "10k", 20m), seen("stray", "10k", 10m)]
  replacement = Replacement { broken: "c1", spare: "spare", at: after_gun(1h) }
  expect not review_of(readings, :replace_chip(replacement)).needs_referee()
  expect review_of(readings, :assign_chip(Assignment { chip: "stray", bib: 101 })).described()
    == ["1 impossible_pace"]
  expect review_of(readings, swap_spouses).described() == ["2 impossible_pace"]
}

test "a problem that a runner already has doesn't hide one on the same stretch, or beyond it" {
  stray: Change = :assign_chip(Assignment { chip: "stray", bib: 101 })
  walked_back = [seen("c1", "start", 0s), seen("c1", "10k", 1h), seen("c1", "start", 2h)]
  for (reading, problems) in [
    (seen("stray", "start", 35m), ""),
    (seen("stray", "start", 35m + 1us), "1 impossible_pace"),
    (seen("stray", "start", 61m), "1 out_of_order"),
    (seen("stray", "30k", 119m), "1 out_of_order"),
    (seen("stray", "30k", 195m), ""),
    (seen("stray", "30k", -1m), ""),
  ] {
    expect review_of(walked_back + [reading], stray).described().join(", ") == problems
  }
}

test "a change of course shows a problem that an old one would hide" {
  var race = Race {
    event: sample_event(),
    roster: spouses(),
    readings: [seen("c1", "10k", 5m), seen("c1", "finish", 90m)],
  }

  race.roster.runners[1].course = "half"
  shown =
    review_in(race, :change_course(Transfer { runner_id: 1, course: "marathon" })).new_problems
  expect shown.map(each => (each.problem.from, each.problem.to)) == [("start", "finish")]
}

test "the hidden problem that's shown is the earliest, in whatever order the readings come" {
  stray: Change = :assign_chip(Assignment { chip: "stray", bib: 101 })
  readings = [seen("c1", "10k", 10m), seen("stray", "10k", 20m), seen("stray", "10k", 15m)]
  shown = review_of(readings, stray)
  expect shown.new_problems.map(each => each.problem.reached_at) == [after_gun(15m)]
  expect review_of(readings.reversed(), stray).digest() == shown.digest()
}

// Ann has chips c1 and c3. Her walk back over the start at 09:59 hides how her time changes.
fn walked_back(finishes: List<Reading>, course: Str = "marathon") -> Race {
  readings = [seen("c1", "start", 0s), seen("c1", "10k", 30m), seen("c1", "start", 119m)]
  var race = Race { event: sample_event(), roster: spouses(), readings: readings + finishes }
  race.roster.runners[1].course = course
  race.roster.fittings["c3"] = Fitting { bib: 101 }
  race
}

fn problems_of(race: Race, proposed: Change) -> List<Text> {
  review_in(race, proposed).new_problems.map(each => {
    Problem { from, to, meters, left_at, reached_at, .. } = each.problem
    "{each.runner_id} {from} {to} {meters} {(reached_at - left_at).ms()}"
  })
}

test "one impossible time is new in place of another, unless it's the same to the millisecond" {
  remove: Change = :remove_chip(Removal { chip: "c3" })
  for (later, problems) in [(999us, ""), (1ms, "1 start finish 42195 3600001")] {
    race = walked_back([seen("c3", "finish", 179m), seen("c1", "finish", 179m + later)])
    expect problems_of(race, remove).join(", ") == problems
  }
}

test "an impossible time is new on another course, even if it's the same time" {
  race = walked_back([seen("c1", "finish", 150m)], course: "half")
  expect problems_of(race, :change_course(Transfer { runner_id: 1, course: "half" })).is_empty()
  expect problems_of(race, :change_course(Transfer { runner_id: 1, course: "marathon" }))
    == ["1 start finish 42195 1860000"]
}

test "an impossible time is only shown for a runner who has no other new problem" {
  race = walked_back([seen("c1", "finish", 150m)])
  expect problems_of(race, swap_spouses) == ["2 start 10k 10000 -5340000"]
}

// Ann and Bo are both already too fast, which hides what each gains from the other's second chip.
fn both_too_fast(anns_chip: Str, bos_chip: Str) -> Race {
  readings = [
    seen("c1", "10k", 10m),
    seen("c2", "10k", 10m),
    seen(anns_chip, "10k", 15m),
    seen(bos_chip, "10k", 20m),
  ]

  var race = Race { event: sample_event(), roster: spouses(), readings }
  for (chip, bib) in [(anns_chip, 101), (bos_chip, 102)].sorted() {
    race.roster.fittings[chip] = Fitting { bib }
  }

  race
}

const swap_x_and_y: Change = :swap_chips(ChipSwap { a: "x", b: "y" })

// A digest covers the order, so a change to it would spoil those that referees are holding.
test "listed problems come first, then hidden ones in order of chip, and then impossible times" {
  (anns, bos) = ("1 start 10k 10000 1200000", "2 start 10k 10000 900000")
  expect problems_of(both_too_fast("y", "x"), swap_x_and_y) == [anns, bos]
  expect problems_of(both_too_fast("x", "y"), swap_x_and_y) == [bos, anns]

  var race = both_too_fast("y", "x")
  race.readings.retain(reading => reading.chip != "c2")
  expect problems_of(race, swap_x_and_y) == [bos, anns]

  // Bo's own list hides his new finish, and Ann is left timed to her later one.
  race = walked_back([seen("c3", "finish", 150m), seen("c1", "finish", 160m)])
  race.readings += [seen("c2", "finish", 60m), seen("c2", "start", 145m)]
  expect problems_of(race, :assign_chip(Assignment { chip: "c3", bib: 102 }))
    == ["2 start finish 42195 300000", "1 start finish 42195 2460000"]
}

// Both walked back over the start. Neither x nor y finishes in the other's period, so each runner
// is left timed to a later finish.
test "two impossible times come in order of id, in whatever order the runners were loaded" {
  var race = walked_back([seen("x", "finish", 150m), seen("c1", "finish", 160m)])
  race.readings += [seen("c2", "10k", 30m), seen("c2", "start", 190m)]
  race.readings += [seen("y", "finish", 210m), seen("c2", "finish", 220m)]
  race.roster.fittings["x"] = Fitting { bib: 101, until: after_gun(3h) }
  race.roster.fittings["y"] = Fitting { bib: 102, since: after_gun(3h) }
  race.roster.runners = Map.of([2, 1], id => (RunnerId(id), race.roster.runners[id]))
  expect problems_of(race, swap_x_and_y)
    == ["1 start finish 42195 2460000", "2 start finish 42195 1800000"]
}
