// What a correction can do to a roster. Nothing here can reach a reading.
import format { Flat }
import json { Json }
import ./event { Age, Code, Event, Name, course_named }
import ./results { Race, course_of }
import ./roster {
  Bib, Chip, Disqualification, Fitting, Gender, HandTime, HandTimeMs, Reading, Reason, Roster,
  Ruling, Runner, RunnerId,
}
import ./timing

pub data BibSwap { a: Bib, b: Bib }
pub data ChipSwap { a: Chip, b: Chip }
pub data Replacement { broken: Chip, spare: Chip, at: Moment }
pub data Assignment { chip: Chip, bib: Bib, since: Moment? = none, until: Moment? = none }
pub data Removal { chip: Chip }
pub data Transfer { runner_id: RunnerId, course: Code }
pub data Merge { keep: RunnerId, duplicate: RunnerId }
pub data Disqualifying { runner_id: RunnerId, reason: Reason }
pub data HandTiming { runner_id: RunnerId, reason: Reason, time_ms: HandTimeMs }
pub data Lifting { runner_id: RunnerId, reason: Reason }

// What an edit sets. A field that's none stays as it is, and a team of `some(none)` is no team.
pub data Details {
  name: Name? = none,
  gender: Gender? = none,
  age: Age? = none,
  team: Name?? = none,
}

pub Details is Json { null_is_none = false }

pub data Edit { runner_id: RunnerId, details: Flat<Details> }

pub type Change =
  | swap_bibs(BibSwap)
  | swap_chips(ChipSwap)
  | replace_chip(Replacement)
  | assign_chip(Assignment)
  | remove_chip(Removal)
  | change_course(Transfer)
  | merge_entries(Merge)
  | disqualify(Disqualifying)
  | set_time(HandTiming)
  | lift_ruling(Lifting)
  | edit_runner(Edit)

pub Change is Json {
  tag = :member("type")
  is_saved = true
}

// Why a change can't be made, whoever approves it.
pub type Refusal =
  | unknown_bib
  | unknown_chip
  | unknown_runner
  | unknown_course
  | named_twice
  | chip_taken
  | bad_period
  | no_ruling
  | both_ruled
  | impossible_time

// Every chip leads to a runner, and every runner to a course.
pub spec fn is_connected(event: Event, roster: Roster) -> Bool {
  (every _, fitting in roster.fittings { roster.wearers.has(fitting.bib) })
    and (every _, id in roster.wearers { roster.runners.has(id) })
    and every _, runner in roster.runners {
      event.courses.any(course => course.name == runner.course)
    }
}

// It's a hand time that's under this course's whole distance at its fastest pace.
spec fn is_too_fast(ruling: Ruling?, event: Event, course_name: Code) -> Bool {
  ruling is some(:set_time(hand))
    and course_named(event, course_name) is some(course)
    and hand.time_ms < timing.finish_of(course).meters * course.fastest_pace
}

// Every ruling is a runner's, and no hand time is too fast for their course.
spec fn has_sound_rulings(event: Event, roster: Roster) -> Bool {
  every id, ruling in roster.rulings {
    roster.runners.get(id) is some(runner) and not is_too_fast(ruling, event, runner.course)
  }
}

// ## What each change means

pub spec fn makes_sense(event: Event, roster: Roster, change: Change) -> Bool {
  match change {
    :swap_bibs(swap) =>
      swap.a != swap.b and roster.wearers.has(swap.a) and roster.wearers.has(swap.b)
    :swap_chips(swap) =>
      swap.a != swap.b and roster.fittings.has(swap.a) and roster.fittings.has(swap.b)
    :replace_chip(exchange) => roster.fittings.get(exchange.broken) is some(fitting)
      and fitting.covers(exchange.at)
      and not roster.fittings.has(exchange.spare)
    :assign_chip(given) => roster.wearers.has(given.bib)
      and (given.since is not some(since) or given.until is not some(until) or since < until)
    :remove_chip(removal) => roster.fittings.has(removal.chip)
    :change_course(transfer) => roster.runners.has(transfer.runner_id)
      and event.courses.any(course => course.name == transfer.course)
      and not is_too_fast(roster.rulings.get(transfer.runner_id), event, transfer.course)
    :merge_entries(merge) => merge.keep != merge.duplicate
      and roster.runners.get(merge.keep) is some(kept)
      and roster.runners.has(merge.duplicate)
      and not (roster.rulings.has(merge.keep) and roster.rulings.has(merge.duplicate))
      and not is_too_fast(roster.rulings.get(merge.duplicate), event, kept.course)
    :disqualify(given) => roster.runners.has(given.runner_id)
    :set_time(given) => roster.runners.get(given.runner_id) is some(runner)
      and not is_too_fast(ruling_after(roster, change, given.runner_id), event, runner.course)
    :lift_ruling(lift) => roster.runners.has(lift.runner_id) and roster.rulings.has(lift.runner_id)
    :edit_runner(sent) => roster.runners.has(sent.runner_id)
  }
}

// Where a chip is after a change.
spec fn fitting_after(roster: Roster, change: Change, chip: Chip) -> Fitting? {
  match change {
    :swap_chips(swap) if chip == swap.a => roster.fittings.get(swap.b)
    :swap_chips(swap) if chip == swap.b => roster.fittings.get(swap.a)
    :replace_chip(exchange) if chip == exchange.broken => Fitting {
      ..try roster.fittings.get(exchange.broken),
      until: exchange.at,
    }
    :replace_chip(exchange) if chip == exchange.spare => Fitting {
      ..try roster.fittings.get(exchange.broken),
      since: exchange.at,
    }
    :assign_chip(given) if chip == given.chip => Fitting {
      bib: given.bib,
      since: given.since,
      until: given.until,
    }
    :remove_chip(removal) if chip == removal.chip => none
    else => roster.fittings.get(chip)
  }
}

// Who wears a bib after a change.
spec fn wearer_after(roster: Roster, change: Change, bib: Bib) -> RunnerId? {
  match change {
    :swap_bibs(swap) if bib == swap.a => roster.wearers.get(swap.b)
    :swap_bibs(swap) if bib == swap.b => roster.wearers.get(swap.a)
    :merge_entries(merge) if roster.wearers.get(bib) == merge.duplicate => merge.keep
    else => roster.wearers.get(bib)
  }
}

// A runner's entry after a change.
spec fn entry_after(roster: Roster, change: Change, id: RunnerId) -> Runner? {
  match change {
    :change_course(transfer) if id == transfer.runner_id => Runner {
      ..try roster.runners.get(id),
      course: transfer.course,
    }
    :merge_entries(merge) if id == merge.duplicate => none
    :edit_runner(sent) if id == sent.runner_id => {
      (was, details) = (try roster.runners.get(id), sent.details.value)
      Runner {
        ..was,
        name: details.name else was.name,
        gender: details.gender else was.gender,
        age: details.age else was.age,
        team: if details.team is some(team) { team } else { was.team },
      }
    }
    else => roster.runners.get(id)
  }
}

// A runner's ruling after a change.
spec fn ruling_after(roster: Roster, change: Change, id: RunnerId) -> Ruling? {
  match change {
    :merge_entries(merge) if id == merge.duplicate => none
    :merge_entries(merge) if id == merge.keep =>
      roster.rulings.get(merge.keep) else roster.rulings.get(merge.duplicate)
    :disqualify(given) if id == given.runner_id =>
      :disqualify(Disqualification { reason: given.reason })
    :set_time(given) if id == given.runner_id =>
      :set_time(HandTime { reason: given.reason, time_ms: given.time_ms })
    :lift_ruling(lift) if id == lift.runner_id => none
    else => roster.rulings.get(id)
  }
}

pub spec fn carries(roster: Roster, id: RunnerId, chip: Chip) -> Bool {
  roster.fittings.get(chip) is some(fitting) and roster.wearers.get(fitting.bib) == id
}

// The change names this runner, one of their bibs or one of their chips.
pub spec fn concerns(roster: Roster, change: Change, id: RunnerId) -> Bool {
  match change {
    :swap_bibs(swap) => roster.wearers.get(swap.a) == id or roster.wearers.get(swap.b) == id
    :swap_chips(swap) => carries(roster, id, swap.a) or carries(roster, id, swap.b)
    :replace_chip(exchange) => carries(roster, id, exchange.broken)
    :assign_chip(given) => carries(roster, id, given.chip) or roster.wearers.get(given.bib) == id
    :remove_chip(removal) => carries(roster, id, removal.chip)
    :change_course(transfer) => id == transfer.runner_id
    :merge_entries(merge) => id == merge.keep or id == merge.duplicate
    :disqualify(given) => id == given.runner_id
    :set_time(given) => id == given.runner_id
    :lift_ruling(lift) => id == lift.runner_id
    :edit_runner(sent) => id == sent.runner_id
  }
}

// Returns the runners whom a change names, directly or by a bib or a chip, in order of id.
pub fn named_runners(roster: Roster, change: Change) -> List<RunnerId> {
  claim every id: RunnerId { result.has(id) == concerns(roster, change, id) }

  named: List<RunnerId?> = match change {
    :swap_bibs(swap) => [roster.wearers.get(swap.a), roster.wearers.get(swap.b)]
    :swap_chips(swap) => [carrier(roster, swap.a), carrier(roster, swap.b)]
    :replace_chip(exchange) => [carrier(roster, exchange.broken)]
    :assign_chip(given) => [carrier(roster, given.chip), roster.wearers.get(given.bib)]
    :remove_chip(removal) => [carrier(roster, removal.chip)]
    :change_course(transfer) => [transfer.runner_id]
    :merge_entries(merge) => [merge.keep, merge.duplicate]
    :disqualify(given) => [given.runner_id]
    :set_time(given) => [given.runner_id]
    :lift_ruling(lift) => [lift.runner_id]
    :edit_runner(sent) => [sent.runner_id]
  }

  Set.of(named.filter_map(id => id)).keys().sorted()
}

fn carrier(roster: Roster, chip: Chip) -> RunnerId? {
  roster.wearers.get((try roster.fittings.get(chip)).bib)
}

// ## Making a change

pub fn corrected(event: Event, roster: Roster, change: Change) -> Roster {
  claim succeeds == makes_sense(event, roster, change)
  claim if succeeds {
    every chip: Chip {
      result.fittings.get(chip) == fitting_after(roster, change, chip)
    }
  }

  claim if succeeds {
    every bib: Bib { result.wearers.get(bib) == wearer_after(roster, change, bib) }
  }

  claim if succeeds {
    every id: RunnerId { result.runners.get(id) == entry_after(roster, change, id) }
  }

  claim if succeeds {
    every id: RunnerId { result.rulings.get(id) == ruling_after(roster, change, id) }
  }

  // A bystander keeps their entry and their ruling, and neither gains nor loses a reading.
  claim every id: RunnerId {
    if succeeds and not concerns(roster, change, id) {
      result.runners.get(id) == roster.runners.get(id)
        and result.rulings.get(id) == roster.rulings.get(id)
        and every reading: Reading {
          (result.owner(reading) == id) == (roster.owner(reading) == id)
        }
    }
  }

  claim if succeeds and is_connected(event, roster) { is_connected(event, result) }
  claim if succeeds and has_sound_rulings(event, roster) { has_sound_rulings(event, result) }

  // A person keeps their ruling, under whichever entry, until a change replaces or lifts it.
  claim if succeeds and change is not :disqualify(_) | :set_time(_) | :lift_ruling(_) {
    every id, ruling in roster.rulings {
      heir = if change is :merge_entries(merge) and id == merge.duplicate { merge.keep } else { id }
      result.rulings.get(heir) == ruling
    }
  }

  // Only a change to chips can take a reading out of the results.
  claim if succeeds
      and change is not :swap_chips(_) | :replace_chip(_) | :assign_chip(_) | :remove_chip(_) {
    every reading: Reading {
      (result.owner(reading) is none) == (roster.owner(reading) is none)
    }
  }

  // An edit adds or drops nobody, and moves no bib, chip or ruling.
  claim if succeeds and change is :edit_runner(_) {
    result == Roster { ..roster, runners: result.runners }
      and every id: RunnerId { result.runners.has(id) == roster.runners.has(id) }
  }

  // Nor does it change a course, or any detail that wasn't sent for that runner.
  claim if succeeds and change is :edit_runner(sent) {
    every id, was in roster.runners {
      details = if id == sent.runner_id { sent.details.value } else { Details {} }
      result.runners.get(id) is some(now)
        and now.course == was.course
        and (now.name == was.name or details.name is not none)
        and (now.gender == was.gender or details.gender is not none)
        and (now.age == was.age or details.age is not none)
        and (now.team == was.team or details.team is not none)
    }
  }

  var changed = roster
  match change {
    :swap_bibs(swap) => swap_bibs(edit changed, swap)
    :swap_chips(swap) => swap_chips(edit changed, swap)
    :replace_chip(replacement) => replace_chip(edit changed, replacement)
    :assign_chip(assignment) => assign_chip(edit changed, assignment)
    :remove_chip(removal) => {
      _ = changed.fittings.swap_remove(removal.chip) else fail Refusal.unknown_chip
    }
    :change_course(transfer) => change_course(event, edit changed, transfer)
    :merge_entries(merge) => merge_entries(event, edit changed, merge)
    :disqualify(Disqualifying { runner_id, reason }) =>
      make_ruling(event, edit changed, runner_id, :disqualify(Disqualification { reason }))
    :set_time(HandTiming { runner_id, reason, time_ms }) =>
      make_ruling(event, edit changed, runner_id, :set_time(HandTime { reason, time_ms }))
    :lift_ruling(lift) => lift_ruling(edit changed, lift.runner_id)
    :edit_runner(sent) => edit_runner(edit changed, sent.runner_id, sent.details.value)
  }

  changed
}

// Each runner wore the other's bib, from the start.
fn swap_bibs(edit roster: Roster, swap: BibSwap) {
  if swap.a == swap.b { fail Refusal.named_twice }
  wearer_of_a = roster.wearers.get(swap.a) else fail Refusal.unknown_bib
  wearer_of_b = roster.wearers.get(swap.b) else fail Refusal.unknown_bib
  roster.wearers[swap.a] = wearer_of_b
  roster.wearers[swap.b] = wearer_of_a
}

// Awards are worked out from the standings alone, so they're restored too.
pub fn swapping_twice_restores(race: Race, swap: BibSwap, is_reversed: Bool) -> Bool {
  claim succeeds and result

  proof maps_go_by_entries()
  once = corrected(race.event, race.roster, :swap_bibs(swap)) catch _ { return true }
  again = if is_reversed { BibSwap { a: swap.b, b: swap.a } } else { swap }
  twice = corrected(race.event, once, :swap_bibs(again))
  prove identical(twice, race.roster)
  Race { ..race, roster: twice }.standings() == race.standings()
}

// Each chip was stuck on the other's bib.
fn swap_chips(edit roster: Roster, swap: ChipSwap) {
  if swap.a == swap.b { fail Refusal.named_twice }
  fitting_of_a = roster.fittings.get(swap.a) else fail Refusal.unknown_chip
  fitting_of_b = roster.fittings.get(swap.b) else fail Refusal.unknown_chip
  roster.fittings[swap.a] = fitting_of_b
  roster.fittings[swap.b] = fitting_of_a
}

// The broken chip counts up to the moment of the exchange, and the spare from then on.
fn replace_chip(edit roster: Roster, replacement: Replacement) {
  // What was read before the exchange stays with its runner.
  claim if succeeds {
    every reading: Reading {
      if reading.at < replacement.at { roster.owner(reading) == (old roster).owner(reading) }
    }
  }

  fitting = roster.fittings.get(replacement.broken) else fail Refusal.unknown_chip
  if roster.fittings.has(replacement.spare) { fail Refusal.chip_taken }
  if not fitting.covers(replacement.at) { fail Refusal.bad_period }
  roster.fittings[replacement.broken] = Fitting { ..fitting, until: replacement.at }
  roster.fittings[replacement.spare] = Fitting { ..fitting, since: replacement.at }
}

// The chip leaves any bib that it was on.
fn assign_chip(edit roster: Roster, assignment: Assignment) {
  Assignment { chip, bib, since, until } = assignment
  if not roster.wearers.has(bib) { fail Refusal.unknown_bib }
  if since is some(first) and until is some(end) and end <= first { fail Refusal.bad_period }
  roster.fittings[chip] = Fitting { bib, since, until }
}

fn change_course(event: Event, edit roster: Roster, transfer: Transfer) {
  if event.course(transfer.course) is none { fail Refusal.unknown_course }
  edit runner = roster.runners.get(transfer.runner_id) else fail Refusal.unknown_runner
  runner.course = transfer.course
  check_hand_time(event, roster, transfer.runner_id)
}

// One person was entered twice. The entry that's kept gets the other's bibs and ruling.
fn merge_entries(event: Event, edit roster: Roster, merge: Merge) {
  claim if succeeds {
    not roster.runners.has(merge.duplicate) and every reading: Reading {
      roster.owner(reading)
        == if (old roster).owner(reading) == merge.duplicate {
          some(merge.keep)
        } else {
          (old roster).owner(reading)
        }
    }
  }

  if merge.keep == merge.duplicate { fail Refusal.named_twice }
  if not roster.runners.has(merge.keep) { fail Refusal.unknown_runner }
  _ = roster.runners.swap_remove(merge.duplicate) else fail Refusal.unknown_runner
  for _, edit wearer in roster.wearers {
    if wearer == merge.duplicate { wearer = merge.keep }
  }

  if roster.rulings.swap_remove(merge.duplicate) is some(ruling) {
    if roster.rulings.has(merge.keep) { fail Refusal.both_ruled }
    roster.rulings[merge.keep] = ruling
    check_hand_time(event, roster, merge.keep)
  }
}

// It replaces any ruling that the runner has.
fn make_ruling(event: Event, edit roster: Roster, id: RunnerId, take ruling: Ruling) {
  if not roster.runners.has(id) { fail Refusal.unknown_runner }
  roster.rulings[id] = ruling
  check_hand_time(event, roster, id)
}

fn lift_ruling(edit roster: Roster, id: RunnerId) {
  if not roster.runners.has(id) { fail Refusal.unknown_runner }
  _ = roster.rulings.swap_remove(id) else fail Refusal.no_ruling
}

// Give a runner a ruling and lift it, and the standings are as if they'd never had it.
pub fn lifting_restores(race: Race, id: RunnerId, ruling: Ruling, reason: Reason) -> Bool {
  claim succeeds and result

  proof maps_go_by_entries()
  if race.roster.rulings.has(id) { return true }
  var ruled = race.roster
  make_ruling(race.event, edit ruled, id, ruling) catch _ { return true }
  lifted = corrected(race.event, ruled, :lift_ruling(Lifting { runner_id: id, reason }))
  prove identical(lifted, race.roster)
  Race { ..race, roster: lifted }.standings() == race.standings()
}

// Fails if the runner has a hand time that nobody could run on their course.
fn check_hand_time(event: Event, roster: Roster, id: RunnerId) {
  if roster.rulings.get(id) is some(:set_time(hand)) {
    course = course_of(event, roster.runners[id])
    if hand.time_ms < course.stops[course.stops.size - 1].meters * course.fastest_pace {
      fail Refusal.impossible_time
    }
  }
}

fn edit_runner(edit roster: Roster, id: RunnerId, details: Details) {
  edit runner = roster.runners.get(id) else fail Refusal.unknown_runner
  if details.name is some(name) { runner.name = name }
  if details.gender is some(gender) { runner.gender = gender }
  if details.age is some(age) { runner.age = age }
  if details.team is some(team) { runner.team = team }
}

// Everyone has the same readings after an edit, and the same time and flag in the results.
pub proof fn edits_change_no_time(race: Race, sent: Edit, edited: Roster) {
  require corrected(race.event, race.roster, :edit_runner(sent)) returns roster
    and identical(roster, edited)

  claim every reading: Reading { edited.owner(reading) == race.roster.owner(reading) }
  claim if race.standings() returns before {
    if (Race { ..race, roster: edited }).standings() returns after {
      every was in before {
        every now in after {
          if now.runner_id == was.runner_id {
            now.time_ms == was.time_ms and now.is_flagged == was.is_flagged
          }
        }
      }
    }
  }

  prove every id: RunnerId {
    race.readings.filter(reading => edited.owner(reading) == id)
      == race.readings.filter(reading => race.roster.owner(reading) == id)
  } by {
    filter_same(
      race.readings,
      reading => edited.owner(reading) == id,
      reading => race.roster.owner(reading) == id,
    )
  }

  prove every id, was in race.roster.runners {
    edited.runners.get(id) is some(now)
      and now.course == was.course
      and edited.rulings.get(id) == race.roster.rulings.get(id)
  }
}
