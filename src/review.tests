import format { Flat }
import ./change {
  Assignment, BibSwap, Change, ChipSwap, Details, Edit, Merge, Removal, Replacement, Transfer,
}
import ./roster { Fitting, Reading }
import ./samples { after_gun, disqualified, hand_timed, marathon_run, sample_event, seen, spouses }

fn review_of(readings: List<Reading>, proposed: Change) -> Review {
  review_in(Race { event: sample_event(), roster: spouses(), readings }, proposed)
}

fn review_in(race: Race, proposed: Change) -> Review {
  review(race, proposed, change.corrected(race.event, race.roster, proposed))
}

fn Review.described(self) -> List<Text> {
  @new_problems.map(each => "{each.runner_id} {each.problem.kind.name}")
    + @awards_withdrawn.map(award => "-{award.winner} {award.time_ms / 60_000}")
    + @awards_granted.map(award => "+{award.winner} {award.time_ms / 60_000}")
}

const swap_spouses: Change = :swap_bibs(BibSwap { a: 101, b: 102 })

test "a plausible swap needs no referee until it changes an award" {
  early = review_of([seen("c1", "start", 0s), seen("c1", "10k", 40m)], swap_spouses)
  expect not early.needs_referee()

  late = review_of(marathon_run("c1", 3h) + marathon_run("c2", 4h), swap_spouses)
  expect late.needs_referee() and late.retimed.map(each => each.name) == ["Ann", "Bo"]
  expect late.described() == ["-Ann 180", "-Bo 240", "+Ann 240", "+Bo 180"]
}

test "merging two different people puts their checkpoints out of order" {
  readings = [seen("c1", "10k", 30m), seen("c1", "30k", 95m), seen("c2", "10k", 100m)]
  merged = review_of(readings, :merge_entries(Merge { keep: 2, duplicate: 1 }))
  expect merged.needs_referee() and merged.described() == ["2 out_of_order"]
}

test "a drop to the half clears an impossible marathon, and moves the award" {
  readings = [seen("c1", "start", 0s), seen("c1", "10k", 40m), seen("c1", "finish", 90m)]
  dropped = review_of(readings, :change_course(Transfer { runner_id: 1, course: "half" }))
  expect dropped.new_problems.is_empty()
  expect dropped.awards_withdrawn.map(award => (award.course, award.is_flagged))
    == [("marathon", true)]
  expect dropped.awards_granted.map(award => (award.course, award.is_flagged)) == [("half", false)]
}

test "a problem that a runner already has needs no referee, unless it's changed or handed on" {
  readings = [seen("c1", "10k", 20m), seen("stray", "10k", 10m)]
  replacement = Replacement { broken: "c1", spare: "spare", at: after_gun(1h) }
  expect not review_of(readings, :replace_chip(replacement)).needs_referee()
  expect review_of(readings, :assign_chip(Assignment { chip: "stray", bib: 101 })).described()
    == ["1 impossible_pace"]
  expect review_of(readings, swap_spouses).described() == ["2 impossible_pace"]
}

test "the digest changes with the awards at stake, and not with a runner's progress" {
  finished = marathon_run("c1", 3h)
  digest = review_of(finished, swap_spouses).digest()
  expect review_of(finished + [seen("c2", "10k", 1h)], swap_spouses).digest() == digest
  expect review_of(finished + marathon_run("c2", 4h), swap_spouses).digest() != digest
}

test "the digest changes with a new problem alone, and with whose it is and when" {
  sightings: List<List<Reading>> = [
    [],
    [seen("c1", "10k", 20m)],
    [seen("c2", "10k", 20m)],
    [seen("c1", "10k", 20m + 1us)],
    [seen("c1", "10k", 20m), seen("c1", "30k", 21m)],
  ]

  reviews = sightings.map(readings => review_of(readings, swap_spouses))
  expect reviews.all(each => not each.changes_awards())
  expect Set.of(reviews.map(each => each.digest())).size == reviews.size
}

test "a problem that a runner already has doesn't hide one on the same stretch, or beyond it" {
  stray: Change = :assign_chip(Assignment { chip: "stray", bib: 101 })
  walked_back = [seen("c1", "start", 0s), seen("c1", "10k", 1h), seen("c1", "start", 2h)]
  for (reading, problems) in [
    (seen("stray", "start", 35m), ""),
    (seen("stray", "start", 35m + 1us), "1 impossible_pace"),
    (seen("stray", "start", 61m), "1 out_of_order"),
    (seen("stray", "30k", 119m), "1 out_of_order"),
    (seen("stray", "30k", 195m), ""),
    (seen("stray", "30k", -1m), ""),
  ] {
    expect review_of(walked_back + [reading], stray).described().join(", ") == problems
  }
}

test "a change of course shows a problem that an old one would hide" {
  var race = Race {
    event: sample_event(),
    roster: spouses(),
    readings: [seen("c1", "10k", 5m), seen("c1", "finish", 90m)],
  }

  race.roster.runners[1].course = "half"
  shown =
    review_in(race, :change_course(Transfer { runner_id: 1, course: "marathon" })).new_problems
  expect shown.map(each => (each.problem.from, each.problem.to)) == [("start", "finish")]
}

test "the hidden problem that's shown is the earliest, in whatever order the readings come" {
  stray: Change = :assign_chip(Assignment { chip: "stray", bib: 101 })
  readings = [seen("c1", "10k", 10m), seen("stray", "10k", 20m), seen("stray", "10k", 15m)]
  shown = review_of(readings, stray)
  expect shown.new_problems.map(each => each.problem.reached_at) == [after_gun(15m)]
  expect review_of(readings.reversed(), stray).digest() == shown.digest()
}

// Ann has chips c1 and c3. Her walk back over the start at 09:59 hides how her time changes.
fn walked_back(finishes: List<Reading>, course: Str = "marathon") -> Race {
  readings = [seen("c1", "start", 0s), seen("c1", "10k", 30m), seen("c1", "start", 119m)]
  var race = Race { event: sample_event(), roster: spouses(), readings: readings + finishes }
  race.roster.runners[1].course = course
  race.roster.fittings["c3"] = Fitting { bib: 101 }
  race
}

fn problems_of(race: Race, proposed: Change) -> List<Text> {
  review_in(race, proposed).new_problems.map(each => {
    Problem { from, to, meters, left_at, reached_at, .. } = each.problem
    "{each.runner_id} {from} {to} {meters} {(reached_at - left_at).ms()}"
  })
}

test "one impossible time is new in place of another, unless it's the same to the millisecond" {
  remove: Change = :remove_chip(Removal { chip: "c3" })
  for (later, problems) in [(999us, ""), (1ms, "1 start finish 42195 3600001")] {
    race = walked_back([seen("c3", "finish", 179m), seen("c1", "finish", 179m + later)])
    expect problems_of(race, remove).join(", ") == problems
  }
}

test "an impossible time is new on another course, even if it's the same time" {
  race = walked_back([seen("c1", "finish", 150m)], course: "half")
  expect problems_of(race, :change_course(Transfer { runner_id: 1, course: "half" })).is_empty()
  expect problems_of(race, :change_course(Transfer { runner_id: 1, course: "marathon" }))
    == ["1 start finish 42195 1860000"]
}

test "an impossible time is only shown for a runner who has no other new problem" {
  race = walked_back([seen("c1", "finish", 150m)])
  expect problems_of(race, swap_spouses) == ["2 start 10k 10000 -5340000"]
}

// Ann and Bo are both already too fast, which hides what each gains from the other's second chip.
fn both_too_fast(anns_chip: Str, bos_chip: Str) -> Race {
  readings = [
    seen("c1", "10k", 10m),
    seen("c2", "10k", 10m),
    seen(anns_chip, "10k", 15m),
    seen(bos_chip, "10k", 20m),
  ]

  var race = Race { event: sample_event(), roster: spouses(), readings }
  for (chip, bib) in [(anns_chip, 101), (bos_chip, 102)].sorted() {
    race.roster.fittings[chip] = Fitting { bib }
  }

  race
}

const swap_x_and_y: Change = :swap_chips(ChipSwap { a: "x", b: "y" })

// A digest covers the order, so a change to it would spoil those that referees are holding.
test "listed problems come first, then hidden ones in order of chip, and then impossible times" {
  (anns, bos) = ("1 start 10k 10000 1200000", "2 start 10k 10000 900000")
  expect problems_of(both_too_fast("y", "x"), swap_x_and_y) == [anns, bos]
  expect problems_of(both_too_fast("x", "y"), swap_x_and_y) == [bos, anns]

  var race = both_too_fast("y", "x")
  race.readings.retain(reading => reading.chip != "c2")
  expect problems_of(race, swap_x_and_y) == [bos, anns]

  // Bo's own list hides his new finish, and Ann is left timed to her later one.
  race = walked_back([seen("c3", "finish", 150m), seen("c1", "finish", 160m)])
  race.readings += [seen("c2", "finish", 60m), seen("c2", "start", 145m)]
  expect problems_of(race, :assign_chip(Assignment { chip: "c3", bib: 102 }))
    == ["2 start finish 42195 300000", "1 start finish 42195 2460000"]
}

// Nobody has been read. Ann has a second bib, 103, and a chip on it whose period is over.
fn with_rulings(rulings: [(RunnerId, Ruling)]) -> Race {
  var roster = Roster { ..spouses(), rulings: Map.of_pairs(rulings) }
  roster.wearers[103] = 1
  roster.fittings["old"] = Fitting { bib: 103, until: after_gun(-1h) }
  Race { event: sample_event(), roster, readings: [] }
}

test "whatever names a runner who has a ruling needs a referee, even if it changes nothing" {
  proposed: Change = each(
    swap_spouses,
    :swap_bibs(BibSwap { a: 101, b: 103 }),
    :swap_chips(ChipSwap { a: "c2", b: "c1" }),
    :replace_chip(Replacement { broken: "c1", spare: "spare", at: after_gun(1h) }),
    :assign_chip(Assignment { chip: "c1", bib: 101 }),
    :assign_chip(Assignment { chip: "c1", bib: 102 }),
    :assign_chip(Assignment { chip: "spare", bib: 103 }),
    :remove_chip(Removal { chip: "old" }),
    :change_course(Transfer { runner_id: 1, course: "marathon" }),
    :merge_entries(Merge { keep: 1, duplicate: 2 }),
    :edit_runner(Edit { runner_id: 1, details: Flat(Details { name: "Ann" }) }),
  )

  shown = review_in(with_rulings([(1, disqualified)]), proposed)
  expect shown.needs_referee()
  expect shown.rulings
    == [TouchedRuling { runner_id: 1, before: disqualified, after: disqualified }]
  expect not review_in(with_rulings([]), proposed).needs_referee()
}

test "a review has the rulings of just those whom it names, in order of id" {
  race = with_rulings([(2, hand_timed(3h)), (1, disqualified)])
  for (proposed, ids) in [
    (Change.swap_bibs(BibSwap { a: 102, b: 101 }), "[1, 2]"),
    (Change.remove_chip(Removal { chip: "c2" }), "[2]"),
  ] {
    expect "{review_in(race, proposed).rulings.map(each => each.runner_id)}" == ids
  }
}

// Ann has chips c1 and c3, and Bo has c2.
test "a review counts how many fewer would finish, which is never under 0" {
  finishers: List<Reading> = [seen("c1", "finish", 3h), seen("c2", "finish", 4h)]
  var race = Race { event: sample_event(), roster: spouses(), readings: finishers }
  race.roster.fittings["c3"] = Fitting { bib: 101 }
  cases: [(List<Reading>, Change, Int)] = [
    (finishers, :swap_chips(ChipSwap { a: "c2", b: "c3" }), 1),
    (finishers + [seen("c3", "finish", 5h)], :remove_chip(Removal { chip: "c1" }), 0),
    (finishers + [seen("c3", "finish", -1us)], :remove_chip(Removal { chip: "c1" }), 1),
    ([seen("s", "finish", 3h)], :assign_chip(Assignment { chip: "s", bib: 101 }), 0),
    ([], :merge_entries(Merge { keep: 1, duplicate: 2 }), 0),
  ]

  for (readings, proposed, lost) in cases {
    expect review_in(Race { ..race, readings }, proposed).finishers_lost == lost
  }

  // Neither chip finishes in the other's period.
  race.roster.fittings["c1"].until = after_gun(210m)
  race.roster.fittings["c2"].since = after_gun(210m)
  expect review_in(race, :swap_chips(ChipSwap { a: "c1", b: "c2" })).finishers_lost == 2
}

test "the digest changes with a ruling's reason alone" {
  other: Ruling = :disqualify(roster.Disqualification { reason: "Took the bus" })
  expect review_in(with_rulings([(1, disqualified)]), swap_spouses).digest()
    != review_in(with_rulings([(1, other)]), swap_spouses).digest()
}
