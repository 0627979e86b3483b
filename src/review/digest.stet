// A review's digest, which an acceptance has to repeat, and what it stands for.
part of review

// What a referee is asked to accept. It leaves out `retimed`, so that a runner's progress along the
// course doesn't send the referee back to look again.
fn Review.stakes(self) -> Review { Review { ..self, retimed: [] } }

pub fn Review.digest(self) -> Text { codec.hex(sha256.sha256(json.encode(@stakes()))) }

pub spec fn have_same_stakes(one: Review, other: Review) -> Bool {
  one.runners == other.runners
    and one.new_problems == other.new_problems
    and one.awards_withdrawn == other.awards_withdrawn
    and one.awards_granted == other.awards_granted
    and one.rulings == other.rulings
    and one.finishers_lost == other.finishers_lost
}

// Two reviews that show the same, apart from `retimed`, share a digest.
pub proof fn nothing_else_spoils_a_digest(one: Review, other: Review) {
  claim if have_same_stakes(one, other) { one.digest() == other.digest() }

  if have_same_stakes(one, other) {
    prove every at in 0..one.runners.size { identical(one.runners[at], other.runners[at]) } by {
      roster.equal_profiles_are_identical(one.runners[at], other.runners[at])
    }
  }
}

// No others do, or else someone has found two texts with the same SHA-256. The texts differ because
// they can be read back.
pub proof fn digest_stands_for_the_stakes(one: Review, other: Review) {
  claim if one.digest() == other.digest() {
    sha256.sha256(json.encode(one.stakes())) == sha256.sha256(json.encode(other.stakes()))
  }

  claim if json.encode(one.stakes()) == json.encode(other.stakes()) {
    json.try_decode<Review>(json.encode(one.stakes())) == one.stakes()
      and have_same_stakes(one, other)
  }
}

// The runner has the same details, bibs and chips in both.
spec fn is_unchanged(then: Roster, now: Roster, id: RunnerId) -> Bool {
  then.runners.get(id) == now.runners.get(id)
    and (every bib: Bib {
      (then.wearers.get(bib) == id) == (now.wearers.get(bib) == id)
    })
    and every chip: Chip {
      if change.carries(then, id, chip) or change.carries(now, id, chip) {
        then.fittings.get(chip) == now.fittings.get(chip)
      }
    }
}

spec fn names_the_same(proposed: Change, then: Roster, now: Roster) -> Bool {
  every id: RunnerId {
    is_named = change.concerns(now, proposed, id)
    is_named == change.concerns(then, proposed, id)
      and (not is_named or is_unchanged(then, now, id))
  }
}

// Whatever happens after a review, its stakes only stay the same while the correction names the
// same runners, and they're as they were.
pub proof fn stakes_cover_the_named_runners(
  proposed: Change,
  then: Race,
  corrected_then: Roster,
  now: Race,
  corrected_now: Roster,
) {
  claim if review(then, proposed, corrected_then) returns seen {
    if review(now, proposed, corrected_now) returns due and have_same_stakes(seen, due) {
      names_the_same(proposed, then.roster, now.roster)
    }
  }

  if review(then, proposed, corrected_then) returns seen {
    if review(now, proposed, corrected_now) returns due and have_same_stakes(seen, due) {
      same_profiles_mean_same_runners(proposed, then.roster, seen.runners, now.roster, due.runners)
    }
  }
}

proof fn same_profiles_mean_same_runners(
  proposed: Change,
  then: Roster,
  seen: [Profile],
  now: Roster,
  due: [Profile],
) {
  require are_those_named(seen, then, proposed), are_those_named(due, now, proposed), seen == due

  claim names_the_same(proposed, then, now)

  prove every at in 0..due.size { seen[at].id == due[at].id }
  prove every at in 0..due.size { is_unchanged(then, now, due[at].id) }
}
