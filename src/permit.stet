// Links can only be saved with a permit, and only this module can make one.
import ./access { Referee }
import ./entries
import ./results { Race }
import ./review { Review }
import ./roster { Roster }

pub check Permit { pub readonly before: Roster, pub readonly after: Roster }

pub type Verdict = allowed(Permit) | held(Review)

// Judges a correction that no referee has looked at.
pub fn without_referee(take race: Race, take corrected: Roster) -> Verdict {
  claim (result is :held(_)) == review.review(old race, old corrected).needs_referee()
  claim if result is :allowed(permit) {
    identical(permit.before, (old race).roster) and identical(permit.after, old corrected)
  }

  effects = review.review(race, corrected)
  if effects.needs_referee() { return :held(effects) }
  :allowed(Permit { before: race.roster, after: corrected })
}

// Returns none unless the correction would still do what the referee was shown.
pub fn by_referee(
  _: Referee,
  take race: Race,
  take corrected: Roster,
  seen_digest: Str,
) -> Permit? {
  claim (result is not none) == (review.review(old race, old corrected).digest() == seen_digest)
  claim if result is some(permit) {
    identical(permit.before, (old race).roster) and identical(permit.after, old corrected)
  }

  if review.review(race, corrected).digest() != seen_digest { return none }
  Permit { before: race.roster, after: corrected }
}

pub check EntryPermit { pub readonly newcomers: Roster }

// Otherwise a late entry could pick up readings, and an award, with no referee looking.
pub fn for_entries(race: Race, take newcomers: Roster) -> EntryPermit {
  claim succeeds == entries.are_new(race, old newcomers)
  claim if succeeds { identical(result.newcomers, old newcomers) }

  if entries.find_clash(race, newcomers) is some(clash) { fail clash }
  EntryPermit { newcomers }
}
