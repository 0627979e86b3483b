// A roster can only be saved with a Permit, and only this module can make one.
import ./results { Race }
import ./review { Review }
import ./roster { Roster }

pub check Permit { pub readonly before: Roster, pub readonly after: Roster }

pub type Verdict = allowed(Permit) | held(Review)

// Judges a correction that no referee has looked at.
pub fn without_referee(take race: Race, take corrected: Roster) -> Verdict {
  claim (result is :held(_)) == review.review(old race, old corrected).needs_referee()
  claim if result is :allowed(permit) {
    identical(permit.before, (old race).roster) and identical(permit.after, old corrected)
  }

  effects = review.review(race, corrected)
  if effects.needs_referee() { return :held(effects) }
  :allowed(Permit { before: race.roster, after: corrected })
}
