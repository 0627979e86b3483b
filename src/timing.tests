import ./samples { after_gun, sample_event, seen }

fn marathon(visits: [(Str, Duration)]) -> Timing { on_course(0, visits) }

fn on_course(index: Int, visits: [(Str, Duration)]) -> Timing {
  readings = visits.map(((checkpoint, elapsed)) => seen("c1", checkpoint, elapsed))
  time_run(sample_event().courses[index], after_gun(0s), readings)
}

fn Timing.described(self) -> List<Text> {
  @problems.map(problem => "{problem.kind.name} {problem.from} {problem.to}")
}

test "a time runs from the last reading at the start to the first at the finish" {
  timing = marathon([
    ("finish", 181m),
    ("start", 10s),
    ("30k", 2h),
    ("start", 1m),
    ("finish", 182m),
    ("10k", 40m),
  ])

  expect timing.time_ms == (3h).ms() and not timing.is_flagged()
}

test "readings from before the gun don't count" {
  timing = marathon([("finish", -10m), ("start", -1us)])
  expect timing.time_ms is none and not timing.is_flagged()
}

test "someone whom the start missed is timed from the gun, and their pace is judged from it" {
  timing = marathon([("10k", 40m), ("finish", 3h)])
  expect timing.time_ms == (3h).ms() and timing.problems.is_empty()
  expect timing.missed == ["start", "30k"] and timing.is_flagged()
  expect marathon([("finish", 1h)]).described() == ["impossible_pace start finish"]
}

test "exactly the fastest pace is possible, and anything faster isn't" {
  expect marathon([("start", 1m), ("10k", 26m)]).problems.is_empty()
  expect marathon([("start", 1m), ("10k", 26m - 1us)]).described() == ["impossible_pace start 10k"]
  expect marathon([("10k", 1h), ("30k", 1h)]).described() == ["impossible_pace 10k 30k"]
}

test "checkpoints that are out of order are found, even behind an earlier good reading" {
  expect marathon([("30k", 2h), ("10k", 3h)]).described() == ["out_of_order 10k 30k"]
  expect marathon([("10k", 40m), ("30k", 2h), ("10k", 3h)]).described() == ["out_of_order 10k 30k"]
}

test "walking back over the start after the finish is flagged, and leaves the time alone" {
  timing = on_course(1, [("start", 1m), ("10k", 50m), ("finish", 101m), ("start", 2h)])
  expect timing.time_ms == (100m).ms() and timing.described() == ["out_of_order start 10k"]
}

test "a checkpoint of another course is flagged, but isn't a problem" {
  timing = on_course(1, [("start", 0s), ("10k", 50m), ("30k", 70m), ("30k", 71m)])
  expect timing.off_course == ["30k"] and timing.problems.is_empty() and timing.is_flagged()
}

test "splits are in the course's order, each with its first and last reading" {
  readings = [seen("c1", "30k", 2h), seen("c1", "start", 9s), seen("c2", "start", 5s)]
  expect splits_of(sample_event().courses[0], after_gun(0s), readings) == [
    Split { checkpoint: "start", meters: 0, first: after_gun(5s), last: after_gun(9s) },
    Split { checkpoint: "30k", meters: 30_000, first: after_gun(2h), last: after_gun(2h) },
  ]
}
