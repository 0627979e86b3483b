import ./samples { after_gun, disqualified, hand_timed, sample_event, seen, spouses }

fn after(changes: [Change], rulings: [(RunnerId, Ruling)] = []) -> Roster {
  var roster = Roster { ..spouses(), rulings: Map.of_pairs(rulings) }
  for change in changes { roster = corrected(sample_event(), roster, change) }
  roster
}

// Who the chips c1, c2 and spare count for at this time. Nobody is 0.
fn owners(changes: [Change], elapsed: Duration = 1h) -> List<Int> {
  roster = after(changes)
  ["c1", "c2", "spare"].map(chip => Int(roster.owner(seen(chip, "10k", elapsed)) else 0))
}

fn exchange(broken: Str, spare: Str, elapsed: Duration) -> Change {
  :replace_chip(Replacement { broken, spare, at: after_gun(elapsed) })
}

const swap_spouses: Change = :swap_bibs(BibSwap { a: 101, b: 102 })

expect owners([swap_spouses]) == [2, 1, 0]
expect owners([:swap_chips(ChipSwap { a: "c1", b: "c2" })]) == [2, 1, 0]
expect owners([:assign_chip(Assignment { chip: "c1", bib: 102 })]) == [2, 2, 0]
expect owners([:remove_chip(Removal { chip: "c1" })]) == [0, 2, 0]
expect owners([:merge_entries(Merge { keep: 2, duplicate: 1 })]) == [2, 2, 0]

expect after([:change_course(Transfer { runner_id: 2, course: "half" })]).runners[2].course
  == "half"

test "a spare takes over at the moment of the exchange, and goes with its bib in a swap" {
  replace_c1 = exchange("c1", "spare", 1h)
  expect owners([replace_c1], 1h - 1us) == [1, 2, 0] and owners([replace_c1], 1h) == [0, 2, 1]
  expect owners([replace_c1, swap_spouses]) == [0, 1, 2]
  expect owners([swap_spouses, replace_c1]) == [0, 1, 2]
}

test "a change that names what isn't there, or contradicts the roster, is refused" {
  noon = after_gun(4h)
  merge: Change = :merge_entries(Merge { keep: 1, duplicate: 2 })
  expect after([:swap_bibs(BibSwap { a: 101, b: 999 })]) fails :unknown_bib
  expect after([:swap_bibs(BibSwap { a: 101, b: 101 })]) fails :named_twice
  expect after([:swap_chips(ChipSwap { a: "c1", b: "spare" })]) fails :unknown_chip
  expect after([exchange("c1", "c2", 1h)]) fails :chip_taken
  expect after([exchange("c1", "spare", 1h), exchange("c1", "another", 2h)]) fails :bad_period
  expect after([:assign_chip(Assignment { chip: "c1", bib: 999 })]) fails :unknown_bib
  expect after([
    :assign_chip(Assignment { chip: "c1", bib: 101, since: noon, until: noon }),
  ]) fails :bad_period
  expect after([:remove_chip(Removal { chip: "spare" })]) fails :unknown_chip
  expect after([:change_course(Transfer { runner_id: 1, course: "ultra" })]) fails :unknown_course
  expect after([:merge_entries(Merge { keep: 1, duplicate: 1 })]) fails :named_twice
  expect after([merge, merge]) fails :unknown_runner
  expect after([merge, :merge_entries(Merge { keep: 2, duplicate: 1 })]) fails :unknown_runner
}

fn move_ann(course: Str) -> Change { :change_course(Transfer { runner_id: 1, course }) }

const merge_ann_into_bo: Change = :merge_entries(Merge { keep: 2, duplicate: 1 })

test "a ruling stays with the person, and goes to the entry that a merge keeps" {
  ruling = each(disqualified, hand_timed(3h))
  changes = [swap_spouses, :swap_chips(ChipSwap { a: "c1", b: "c2" }), move_ann("half")]
  expect after(changes, [(1, ruling)]).rulings == Map.of_pairs([(1, ruling)])
  expect after([merge_ann_into_bo], [(1, ruling)]).rulings == Map.of_pairs([(2, ruling)])
  expect after([merge_ann_into_bo], [(2, ruling)]).rulings == Map.of_pairs([(2, ruling)])
  expect after([merge_ann_into_bo], [(1, ruling), (2, disqualified)]) fails :both_ruled
}

test "a hand time can be taken to a longer course only if it's possible there" {
  changes = [move_ann("half"), each(move_ann("marathon"), merge_ann_into_bo)]
  expect after(changes, [(1, hand_timed(6_329_250ms))]).rulings.size == 1
  expect after(changes, [(1, hand_timed(6_329_249ms))]) fails :impossible_time
}

const edit_of_ann: Str = `{"type":"edit_runner","runner_id":1`

test "an edit sets just the fields that it has, and reads back with just those" {
  ann = Runner { ..spouses().runners[1], team: "Owls" }
  for (fields, edited) in [
    (`"name":"Anne"`, Runner { ..ann, name: "Anne" }),
    (`"gender":"nonbinary","age":0`, Runner { ..ann, gender: :nonbinary, age: 0 }),
    (`"team":"Foxes"`, Runner { ..ann, team: "Foxes" }),
    (`"team":null`, Runner { ..ann, team: none }),
  ] {
    sent = edit_of_ann + "," + fields + "}"
    changes = [edit_of_ann + `,"team":"Owls"}`, sent].map(each => json.decode<Change>(each))
    var expected = spouses()
    expected.runners[1] = edited
    expect after(changes) == expected and json.encode(changes[1]) == sent
  }
}

expect after([
  merge_ann_into_bo,
  :edit_runner(Edit { runner_id: 1, details: Flat(Details { age: 40 }) }),
]) fails :unknown_runner
