import format { Flat }
import /src/change {
  Assignment, BibSwap, ChipSwap, Details, Edit, Merge, Removal, Replacement, Transfer,
}
import /src/samples { after_gun, disqualified, hand_timed }

test "whatever names a runner who has a ruling needs a referee, even if it changes nothing" {
  proposed: Change = each(
    swap_spouses,
    :swap_bibs(BibSwap { a: 101, b: 103 }),
    :swap_chips(ChipSwap { a: "c2", b: "c1" }),
    :replace_chip(Replacement { broken: "c1", spare: "spare", at: after_gun(1h) }),
    :assign_chip(Assignment { chip: "c1", bib: 101 }),
    :assign_chip(Assignment { chip: "c1", bib: 102 }),
    :assign_chip(Assignment { chip: "spare", bib: 103 }),
    :remove_chip(Removal { chip: "old" }),
    :change_course(Transfer { runner_id: 1, course: "marathon" }),
    :merge_entries(Merge { keep: 1, duplicate: 2 }),
    :edit_runner(Edit { runner_id: 1, details: Flat(Details { name: "Ann" }) }),
  )

  shown = review_in(with_rulings([(1, disqualified)]), proposed)
  expect shown.needs_referee()
  expect shown.rulings
    == [TouchedRuling { runner_id: 1, before: disqualified, after: disqualified }]
  expect not review_in(with_rulings([]), proposed).needs_referee()
}

test "a review has the rulings of just those whom it names, in order of id" {
  race = with_rulings([(2, hand_timed(3h)), (1, disqualified)])
  for (proposed, ids) in [
    (Change.swap_bibs(BibSwap { a: 102, b: 101 }), "[1, 2]"),
    (Change.remove_chip(Removal { chip: "c2" }), "[2]"),
  ] {
    expect "{review_in(race, proposed).rulings.map(each => each.runner_id)}" == ids
  }
}
