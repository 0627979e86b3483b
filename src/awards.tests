import ./roster { Reading, Runner }
import ./samples { entrant, marathon_run, roster_of, sample_event }

// The sample event awards two places, and scores two runners for a team.
fn awards_of(finishers: [(Runner, Duration)]) -> List<Text> {
  (event, roster) = (sample_event(), roster_of(finishers.map(finisher => finisher.0)))
  var readings = List<Reading>()
  for index, (_, time) in finishers { readings += marathon_run("c{index + 1}", time) }
  standings = results.standings(event, roster, results.time_everyone(event, roster, readings))
  awards_for(event, standings).map(award => {
    "{award.course} {award.category} {award.place} {award.winner} {award.runner_ids}"
  })
}

test "everyone who ties for an age group's last award gets it" {
  expect awards_of([
    (entrant("Ann", :female, 34), 4h),
    (entrant("Di", :female, 30), 3h),
    (entrant("Eve", :female, 39), 4h),
    (entrant("Flo", :female, 35), 4h + 1ms),
    (entrant("Gus", :nonbinary, 35), 6h),
  ])
    == [
      "marathon female 30-39 1 Di [2]",
      "marathon female 30-39 2 Ann [1]",
      "marathon female 30-39 2 Eve [3]",
      "marathon nonbinary 30-39 1 Gus [5]",
    ]
}

test "a team scores its fastest on one course, however they spell it, and needs enough of them" {
  awards = awards_of([
    (entrant("Ann", :female, 34, "Harriers"), 7h),
    (entrant("Bo", :male, 34, "harriers "), 4h),
    (entrant("Cy", :male, 34, "Harriers"), 3h),
    (entrant("Di", :female, 34, "Striders"), 2h),
    (entrant("Ed", :male, 34, "Striders"), 6h),
    (entrant("Flo", :female, 34, "Plodders"), 5h),
    (entrant("Gus", :male, 34, "Plodders"), 5h),
    (entrant("Hal", :male, 34, "Split"), 2h),
    (Runner { ..entrant("Ida", :female, 34, "Split"), course: "half" }, 2h),
  ])

  expect awards.filter(award => award.contains("teams"))
    == ["marathon teams 1 Harriers [3, 2]", "marathon teams 2 Striders [4, 5]"]
}
