// What a correction can do to a roster. Nothing here can reach a reading.
import json { Json }
import ./event { Code, Event }
import ./results { Race }
import ./roster { Bib, Chip, Fitting, Reading, Roster, RunnerId }

pub data BibSwap { a: Bib, b: Bib }
pub data ChipSwap { a: Chip, b: Chip }
pub data Replacement { broken: Chip, spare: Chip, at: Moment }
pub data Assignment { chip: Chip, bib: Bib, since: Moment? = none, until: Moment? = none }
pub data Removal { chip: Chip }
pub data Transfer { runner_id: RunnerId, course: Code }
pub data Merge { keep: RunnerId, duplicate: RunnerId }

pub type Change =
  | swap_bibs(BibSwap)
  | swap_chips(ChipSwap)
  | replace_chip(Replacement)
  | assign_chip(Assignment)
  | remove_chip(Removal)
  | change_course(Transfer)
  | merge_entries(Merge)

pub Change is Json {
  tag = :member("type")
  is_saved = true
}

// Why a change can't be made, whoever approves it.
pub type Refusal =
  | unknown_bib
  | unknown_chip
  | unknown_runner
  | unknown_course
  | named_twice
  | chip_taken
  | bad_period

// Every chip leads to a runner, and every runner to a course.
pub spec fn is_connected(event: Event, roster: Roster) -> Bool {
  (every _, fitting in roster.fittings { roster.wearers.has(fitting.bib) })
    and (every _, id in roster.wearers { roster.runners.has(id) })
    and every _, runner in roster.runners {
      event.courses.any(course => course.name == runner.course)
    }
}

pub fn corrected(event: Event, roster: Roster, change: Change) -> Roster {
  claim if succeeds and is_connected(event, roster) { is_connected(event, result) }

  // Only a change to chips can take a reading out of the results.
  claim if succeeds and change is :swap_bibs(_) | :change_course(_) | :merge_entries(_) {
    every reading: Reading {
      (result.owner(reading) is none) == (roster.owner(reading) is none)
    }
  }

  // Any two bibs can be swapped, and each then has the other's runner.
  claim if change is :swap_bibs(swap) {
    succeeds == (swap.a != swap.b and roster.wearers.has(swap.a) and roster.wearers.has(swap.b))
  }

  claim if succeeds and change is :swap_bibs(swap) {
    result.wearers.get(swap.a) == roster.wearers.get(swap.b)
      and result.wearers.get(swap.b) == roster.wearers.get(swap.a)
  }

  var changed = roster
  match change {
    :swap_bibs(swap) => swap_bibs(edit changed, swap)
    :swap_chips(swap) => swap_chips(edit changed, swap)
    :replace_chip(replacement) => replace_chip(edit changed, replacement)
    :assign_chip(assignment) => assign_chip(edit changed, assignment)
    :remove_chip(removal) => {
      _ = changed.fittings.swap_remove(removal.chip) else fail Refusal.unknown_chip
    }
    :change_course(transfer) => change_course(event, edit changed, transfer)
    :merge_entries(merge) => merge_entries(edit changed, merge)
  }

  changed
}

// Each runner wore the other's bib, from the start.
fn swap_bibs(edit roster: Roster, swap: BibSwap) {
  if swap.a == swap.b { fail Refusal.named_twice }
  wearer_of_a = roster.wearers.get(swap.a) else fail Refusal.unknown_bib
  wearer_of_b = roster.wearers.get(swap.b) else fail Refusal.unknown_bib
  roster.wearers[swap.a] = wearer_of_b
  roster.wearers[swap.b] = wearer_of_a
}

// Awards are worked out from the standings alone, so they're restored too.
pub fn swapping_twice_restores(race: Race, swap: BibSwap, is_reversed: Bool) -> Bool {
  claim succeeds and result

  proof maps_go_by_entries()
  once = corrected(race.event, race.roster, :swap_bibs(swap)) catch _ { return true }
  again = if is_reversed { BibSwap { a: swap.b, b: swap.a } } else { swap }
  twice = corrected(race.event, once, :swap_bibs(again))
  prove identical(twice, race.roster)
  Race { ..race, roster: twice }.standings() == race.standings()
}

// Each chip was stuck on the other's bib.
fn swap_chips(edit roster: Roster, swap: ChipSwap) {
  if swap.a == swap.b { fail Refusal.named_twice }
  fitting_of_a = roster.fittings.get(swap.a) else fail Refusal.unknown_chip
  fitting_of_b = roster.fittings.get(swap.b) else fail Refusal.unknown_chip
  roster.fittings[swap.a] = fitting_of_b
  roster.fittings[swap.b] = fitting_of_a
}

// The broken chip counts up to the moment of the exchange, and the spare from then on.
fn replace_chip(edit roster: Roster, replacement: Replacement) {
  // What was read before the exchange stays with its runner.
  claim if succeeds {
    every reading: Reading {
      if reading.at < replacement.at { roster.owner(reading) == (old roster).owner(reading) }
    }
  }

  fitting = roster.fittings.get(replacement.broken) else fail Refusal.unknown_chip
  if roster.fittings.has(replacement.spare) { fail Refusal.chip_taken }
  if not fitting.covers(replacement.at) { fail Refusal.bad_period }
  roster.fittings[replacement.broken] = Fitting { ..fitting, until: replacement.at }
  roster.fittings[replacement.spare] = Fitting { ..fitting, since: replacement.at }
}

// The chip leaves any bib that it was on.
fn assign_chip(edit roster: Roster, assignment: Assignment) {
  Assignment { chip, bib, since, until } = assignment
  if not roster.wearers.has(bib) { fail Refusal.unknown_bib }
  if since is some(first) and until is some(end) and end <= first { fail Refusal.bad_period }
  roster.fittings[chip] = Fitting { bib, since, until }
}

fn change_course(event: Event, edit roster: Roster, transfer: Transfer) {
  if event.course(transfer.course) is none { fail Refusal.unknown_course }
  edit runner = roster.runners.get(transfer.runner_id) else fail Refusal.unknown_runner
  runner.course = transfer.course
}

// One person was entered twice. The entry that's kept gets the other's bibs.
fn merge_entries(edit roster: Roster, merge: Merge) {
  claim if succeeds {
    not roster.runners.has(merge.duplicate) and every reading: Reading {
      roster.owner(reading)
        == if (old roster).owner(reading) == merge.duplicate {
          some(merge.keep)
        } else {
          (old roster).owner(reading)
        }
    }
  }

  if merge.keep == merge.duplicate { fail Refusal.named_twice }
  if not roster.runners.has(merge.keep) { fail Refusal.unknown_runner }
  _ = roster.runners.swap_remove(merge.duplicate) else fail Refusal.unknown_runner
  for _, edit wearer in roster.wearers {
    if wearer == merge.duplicate { wearer = merge.keep }
  }
}
