import /src/change { Assignment, ChipSwap, Merge, Removal }
import /src/roster { Fitting }
import /src/samples { after_gun, sample_event, seen, spouses }

// Ann has chips c1 and c3, and Bo has c2.
test "a review counts how many fewer would finish, which is never under 0" {
  finishers: List<Reading> = [seen("c1", "finish", 3h), seen("c2", "finish", 4h)]
  var race = Race { event: sample_event(), roster: spouses(), readings: finishers }
  race.roster.fittings["c3"] = Fitting { bib: 101 }
  cases: [(List<Reading>, Change, Int)] = [
    (finishers, :swap_chips(ChipSwap { a: "c2", b: "c3" }), 1),
    (finishers + [seen("c3", "finish", 5h)], :remove_chip(Removal { chip: "c1" }), 0),
    (finishers + [seen("c3", "finish", -1us)], :remove_chip(Removal { chip: "c1" }), 1),
    ([seen("s", "finish", 3h)], :assign_chip(Assignment { chip: "s", bib: 101 }), 0),
    ([], :merge_entries(Merge { keep: 1, duplicate: 2 }), 0),
  ]

  for (readings, proposed, lost) in cases {
    expect review_in(Race { ..race, readings }, proposed).finishers_lost == lost
  }

  // Neither chip finishes in the other's period.
  race.roster.fittings["c1"].until = after_gun(210m)
  race.roster.fittings["c2"].since = after_gun(210m)
  expect review_in(race, :swap_chips(ChipSwap { a: "c1", b: "c2" })).finishers_lost == 2
}
