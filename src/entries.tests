import ./change { Assignment, Change }
import ./review
import ./roster { Fitting }
import ./samples { entrant, roster_of, sample_event, seen }

type ChipId = Int where 1 <= it <= 4
type Checkpoint = Int where 0 <= it <= 3
type Hour = Int where -2 <= it <= 4

fn with_di(take roster: Roster, chip: ChipId) -> Roster {
  roster.runners[3] = entrant("Di", :female, 34, "Harriers")
  roster.wearers[103] = 3
  roster.fittings["c{chip}"] = Fitting { bib: 103 }
  roster
}

test "a newcomer with no clash changes no award, and brings no problem" (
  sightings: List<(ChipId, Checkpoint, Hour)>,
  chip: ChipId,
) {
  event = sample_event()
  roster =
    roster_of([entrant("Ann", :female, 34, "Harriers"), entrant("Bo", :male, 36, "Harriers")])
  readings = sightings.map(
    ((id, at, hour)) => seen("c{id}", event.courses[0].stops[at].checkpoint, 1h * hour)
  )
  race = Race { event, roster, readings }
  if find_clash(race, with_di(Roster {}, chip)) is none {
    fitting: Change = :assign_chip(Assignment { chip: "c{chip}", bib: 103 })
    expect not review.review(race, fitting, with_di(roster, chip)).needs_referee()
  }
}
