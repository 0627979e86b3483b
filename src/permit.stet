// Runners' details, links and rulings can only be saved with a permit, and only this module can
// make one.
import ./access { Referee }
import ./change { Change }
import ./entries
import ./results { Race }
import ./review { Review, TouchedRuling, finishers_under }
import ./roster { Roster, RunnerId }

pub check Permit { pub readonly before: Roster, pub readonly after: Roster }

pub type Verdict = allowed(Permit) | held(Review)

// Judges a correction that no referee has looked at.
pub fn without_referee(take race: Race, proposed: Change) -> Verdict {
  claim succeeds == change.makes_sense((old race).event, (old race).roster, proposed)
  claim if change.corrected((old race).event, (old race).roster, proposed) returns after {
    succeeds and (result is :held(_)) == review.review(old race, proposed, after).needs_referee()
  }

  claim if succeeds and result is :allowed(permit) { is_for(permit, old race, proposed) }

  // Without a referee, nobody's ruling changes, and nothing names a runner who has one.
  claim if succeeds and result is :allowed(permit) {
    every id: RunnerId {
      permit.after.rulings.get(id) == permit.before.rulings.get(id)
        and not (change.concerns(permit.before, proposed, id) and permit.before.rulings.has(id))
    }
  }

  // Nor is the event left with fewer finishers.
  claim if succeeds and result is :allowed(permit) {
    finishers_under(old race, permit.after) >= finishers_under(old race, (old race).roster)
  }

  claim if proposed is :disqualify(_) | :set_time(_) | :lift_ruling(_) {
    fails or result is :held(_)
  }

  corrected = change.corrected(race.event, race.roster, proposed)
  effects = review.review(race, proposed, corrected)
  if effects.needs_referee() { return :held(effects) }
  :allowed(Permit { before: race.roster, after: corrected })
}

// Returns none unless the correction would still do what the referee was shown.
pub fn by_referee(_: Referee, take race: Race, proposed: Change, seen_digest: Str) -> Permit? {
  claim succeeds == change.makes_sense((old race).event, (old race).roster, proposed)
  claim if change.corrected((old race).event, (old race).roster, proposed) returns after {
    succeeds
      and (result is not none) == (review.review(old race, proposed, after).digest() == seen_digest)
  }

  claim if succeeds and result is some(permit) { is_for(permit, old race, proposed) }

  // Each ruling that's made, changed or lost is in the review that has the referee's digest.
  claim if succeeds and result is some(permit) {
    every runner_id: RunnerId {
      (before, after) = (permit.before.rulings.get(runner_id), permit.after.rulings.get(runner_id))
      before == after or review.review(old race, proposed, permit.after).rulings
        .has(TouchedRuling { runner_id, before, after })
    }
  }

  // So is the number of finishers who are lost.
  claim if succeeds and result is some(permit) {
    review.review(old race, proposed, permit.after).finishers_lost
      >= finishers_under(old race, (old race).roster) - finishers_under(old race, permit.after)
  }

  corrected = change.corrected(race.event, race.roster, proposed)
  if review.review(race, proposed, corrected).digest() != seen_digest { return none }
  Permit { before: race.roster, after: corrected }
}

spec fn is_for(permit: Permit, race: Race, proposed: Change) -> Bool {
  identical(permit.before, race.roster)
    and change.corrected(race.event, race.roster, proposed) returns after
    and identical(permit.after, after)
}

pub check EntryPermit { pub readonly newcomers: Roster }

// Otherwise a late entry could pick up readings, and an award, with no referee looking.
pub fn for_entries(race: Race, take newcomers: Roster) -> EntryPermit {
  claim succeeds == entries.are_new(race, old newcomers)
  claim if succeeds { identical(result.newcomers, old newcomers) }

  if entries.find_clash(race, newcomers) is some(clash) { fail clash }
  EntryPermit { newcomers }
}
