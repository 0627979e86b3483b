// One event's runners, their rulings, and the links that lead to them. A chip is on a bib, and a
// bib is worn by a runner, so a reading counts for whoever is at the end of that chain. Corrections
// change the roster, and never a reading.
import json { Json }
import sql { Row }
import ./event { Age, Code, Name }

pub type RunnerId = Int where 1 <= it <= 999_999_999
pub type Bib = Int where 1 <= it <= 999_999_999
pub type Chip = Code

// A checkpoint saw a chip at this time.
pub data Reading is Json, Row { chip: Chip, checkpoint: Code, at: Moment }

pub type Gender = female | male | nonbinary
pub Gender is Json, Row

pub data Runner is Row { name: Name, gender: Gender, age: Age, team: Name?, course: Code }

// A chip's place on a bib. It counts from `since`, and up to but not at `until`.
pub data Fitting is Row { bib: Bib, since: Moment? = none, until: Moment? = none }

pub fn Fitting.covers(self, at: Moment) -> Bool {
  (@since is not some(since) or since <= at) and (@until is not some(until) or at < until)
}

pub type Reason = Text
  where 1 <= it.char_count() <= 500 and not it.is_blank(),
    "must have 1 to 500 characters, and not be blank"

pub type HandTimeMs = Int where 1 <= it <= 604_800_000

pub data Disqualification { reason: Reason }
pub data HandTime { reason: Reason, time_ms: HandTimeMs }

// What a referee has decided of a runner's result, whatever their readings say.
pub type Ruling = disqualify(Disqualification) | set_time(HandTime)

pub Ruling is Json {
  tag = :member("type")
  is_saved = true
}

pub data Roster {
  runners: Map<RunnerId, Runner> = Map(),
  wearers: Map<Bib, RunnerId> = Map(),
  fittings: Map<Chip, Fitting> = Map(),
  rulings: Map<RunnerId, Ruling> = Map(),
}

// Returns the runner that a reading counts for, if any.
pub fn Roster.owner(self, reading: Reading) -> RunnerId? {
  fitting = try @fittings.get(reading.chip)
  if fitting.covers(reading.at) { @wearers.get(fitting.bib) } else { none }
}

// Who a runner is, and what they wear.
pub data Profile { id: RunnerId, runner: Runner, bibs: BibsInOrder, chips: ChipsInOrder }

// A profile goes into a review's digest, so it must not depend on the order that a roster is in.
pub type BibsInOrder = List<Bib> where every i in 1..it.size { it[i - 1] < it[i] }
pub type ChipsInOrder = Map<Chip, Fitting> where it.keys().is_sorted()

pub fn Roster.profile(self, id: RunnerId) -> Profile {
  claim is_profile(result, self) and result.id == id

  chips = @fittings.filter((_, fitting) => @wearers.get(fitting.bib) == id)
  Profile {
    id,
    runner: @runners[id],
    bibs: @wearers.keys().filter(bib => @wearers[bib] == id).sorted(),
    chips: Map.of(chips.keys().sorted(), chip => (chip, chips[chip])),
  }
}

// Profiles that are equal are written alike, though `==` ignores the order of a Map.
pub proof fn equal_profiles_are_identical(one: Profile, other: Profile) {
  claim if one == other { identical(one, other) }

  maps_go_by_entries()
  if one == other {
    same_members_sorted(one.chips.keys(), other.chips.keys(), (a, b) => a < b)
  }
}

// However a roster was loaded, a runner has just one profile in it.
pub proof fn profiles_ignore_order(one: Roster, other: Roster, id: RunnerId) {
  claim if one == other and one.profile(id) returns first {
    if other.profile(id) returns second { first == second }
  }

  if one == other and one.profile(id) returns first and other.profile(id) returns second {
    same_members_sorted(first.bibs, second.bibs, (a, b) => a < b)
    prove every chip: Chip { one.fittings.get(chip) == other.fittings.get(chip) }
  }
}

pub spec fn is_profile(shown: Profile, roster: Roster) -> Bool {
  roster.runners.get(shown.id) == shown.runner
    and (every bib: Bib { shown.bibs.has(bib) == (roster.wearers.get(bib) == shown.id) })
    and every chip: Chip {
      shown.chips.get(chip)
        == if roster.fittings.get(chip) is some(fitting)
            and roster.wearers.get(fitting.bib) == shown.id {
              some(fitting)
            } else {
              none
            }
    }
}

// Gives each runner their readings. Someone who has none is left out.
pub fn Roster.share_out(self, readings: [Reading]) -> Map<RunnerId, List<Reading>> {
  claim every id: RunnerId {
    (result.get(id) else []) == readings.filter(reading => @owner(reading) == id)
  }

  // No reading counts for two runners.
  claim every one, ones in result {
    every other, others in result { one == other or not ones.any(reading => others.has(reading)) }
  }

  var shares = Map<RunnerId, List<Reading>>()
  for done, reading in readings {
    invariant every id: RunnerId {
      (shares.get(id) else []) == readings[..done].filter(each => @owner(each) == id)
    }

    if @owner(reading) is some(id) { shares.get_or_insert(id, []).push(reading) }
  }

  shares
}
