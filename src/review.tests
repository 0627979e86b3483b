import ./change { BibSwap, Merge, Transfer }
import ./roster { Fitting }
import ./samples { after_gun, marathon_run, sample_event, seen, spouses }

fn review_of(readings: List<Reading>, proposed: Change) -> Review {
  review_in(Race { event: sample_event(), roster: spouses(), readings }, proposed)
}

fn review_in(race: Race, proposed: Change) -> Review {
  review(race, proposed, change.corrected(race.event, race.roster, proposed))
}

// Nobody has been read. Ann has a second bib, 103, and a chip on it whose period is over.
fn with_rulings(rulings: [(RunnerId, Ruling)]) -> Race {
  var roster = Roster { ..spouses(), rulings: Map.of_pairs(rulings) }
  roster.wearers[103] = 1
  roster.fittings["old"] = Fitting { bib: 103, until: after_gun(-1h) }
  Race { event: sample_event(), roster, readings: [] }
}

fn Review.described(self) -> List<Text> {
  @new_problems.map(each => "{each.runner_id} {each.problem.kind.name}")
    + @awards_withdrawn.map(award => "-{award.winner} {award.time_ms / 60_000}")
    + @awards_granted.map(award => "+{award.winner} {award.time_ms / 60_000}")
}

const swap_spouses: Change = :swap_bibs(BibSwap { a: 101, b: 102 })

test "a plausible swap needs no referee until it changes an award" {
  early = review_of([seen("c1", "start", 0s), seen("c1", "10k", 40m)], swap_spouses)
  expect not early.needs_referee()

  late = review_of(marathon_run("c1", 3h) + marathon_run("c2", 4h), swap_spouses)
  expect late.needs_referee() and late.retimed.map(each => each.name) == ["Ann", "Bo"]
  expect late.described() == ["-Ann 180", "-Bo 240", "+Ann 240", "+Bo 180"]
}

test "merging two different people puts their checkpoints out of order" {
  readings = [seen("c1", "10k", 30m), seen("c1", "30k", 95m), seen("c2", "10k", 100m)]
  merged = review_of(readings, :merge_entries(Merge { keep: 2, duplicate: 1 }))
  expect merged.needs_referee() and merged.described() == ["2 out_of_order"]
}

test "a drop to the half clears an impossible marathon, and moves the award" {
  readings = [seen("c1", "start", 0s), seen("c1", "10k", 40m), seen("c1", "finish", 90m)]
  dropped = review_of(readings, :change_course(Transfer { runner_id: 1, course: "half" }))
  expect dropped.new_problems.is_empty()
  expect dropped.awards_withdrawn.map(award => (award.course, award.is_flagged))
    == [("marathon", true)]
  expect dropped.awards_granted.map(award => (award.course, award.is_flagged)) == [("half", false)]
}
