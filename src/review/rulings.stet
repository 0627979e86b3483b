// The rulings that a correction touches.
part of review

pub data TouchedRuling { runner_id: RunnerId, before: Ruling?, after: Ruling? }

spec fn is_touched(
  shown: TouchedRuling,
  roster: Roster,
  proposed: Change,
  corrected: Roster,
) -> Bool {
  change.concerns(roster, proposed, shown.runner_id)
    and shown.before == roster.rulings.get(shown.runner_id)
    and shown.after == corrected.rulings.get(shown.runner_id)
    and (shown.before is not none or shown.after is not none)
}

fn touched_rulings(roster: Roster, proposed: Change, corrected: Roster) -> List<TouchedRuling> {
  claim every shown: TouchedRuling {
    result.has(shown) == is_touched(shown, roster, proposed, corrected)
  }

  claim every id: RunnerId {
    if result.is_empty() and change.concerns(roster, proposed, id) {
      not roster.rulings.has(id) and not corrected.rulings.has(id)
    }
  }

  change.named_runners(roster, proposed).filter_map(runner_id => {
    (before, after) = (roster.rulings.get(runner_id), corrected.rulings.get(runner_id))
    if before is none and after is none { return none }
    TouchedRuling { runner_id, before, after }
  })
}
