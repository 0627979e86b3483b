# Notes

## Open questions about the spec

None.

## Rules that must always hold

1. A raw reading is never edited or deleted, and counts for at most one runner.
2. A correction does none of the following unless a referee has seen that very effect, and accepted it while the runners that it names still had the details, bibs and chips that were shown.
   - Put a runner's checkpoints out of order, imply an impossible pace, or give a runner a new, impossible time.
   - Change an award that anyone could have seen. Once a runner's page, the results, the awards or a review has taken a reading into account, any correction or acceptance that's saved afterwards is judged with it, on any copy of the server.
   - Make, change, move or lose a ruling.
   - Leave fewer runners with a time from their readings, whatever their rulings.
3. A correction is applied once at most, even if it's sent again or two people act at the same time.
4. Swapping the same two bibs twice restores the original results.
5. Swapping bibs, changing course or combining duplicate entries loses nobody's readings.
6. An edit changes only the fields that were sent, and only for that runner, even if two desks edit them at once. It never changes anyone's id, course, bibs, chips, readings or time.
7. A disqualified runner has no place or award, and scores for no team, whatever is read or corrected, until a referee lifts or replaces the ruling. Lifting any ruling gives the results that the same links and readings would give without it.
8. How runners space or capitalize their team's name never changes a team's scorers, time or place, or which team wins an award. README.md's limits say what counts as whitespace and as case.
9. Readings never queue behind any event's corrections, or behind lists and searches, however many are running. A steady stream of readings or lookups never starves a correction.
10. Until an event is full, a chip's first reading at a checkpoint is never turned away, and nor is its first there since the gun. That's the first to arrive, which may not be the earliest.
11. A new race is about as quick as an old one, with no upkeep of the database by hand.
12. An account has one token at most that works. Only `ADMIN_TOKEN` signs in as account 1.

## Other rules

SPEC.md and README.md give the rest.

**Accounts, events and entries**
- One timing company runs the service, so every account reaches every event. Nothing is public.
- A token is checked when a request arrives, so a change that's already queued is still carried out if its token is replaced. A list or a lookup is checked again within 30 s, and gets 401 if its token has ended by then.
- A runner's `age` is their age on race day.
- Chips, checkpoints and courses are compared exactly, case included.
- A name, a team or a reason with a NUL character is 400, since Postgres can't store one.
- A registration is stored whole or not at all, and so is a batch of readings, apart from any that are turned away.
- A chip that's been read since the gun can't come with a registration. It has to be assigned by a correction, so that it's reviewed.

**Readings and times**
- A reading that's sent again is stored once. One for an unknown chip is kept, and one for an unknown checkpoint is refused.
- Batches that come at once are judged as if they'd come in turn. A reading that's twice in one batch and is turned away counts as turned away twice.
- The gun is the event's `starts_at`, even for a later wave. Times are in whole milliseconds.
- Every reading since the gun counts toward order and pace, so walking back over an earlier mat is a problem. `assign_chip` with `since` or `until` leaves such readings out.
- A missed checkpoint, or a reading on another course, doesn't in itself call for a referee.

**Awards**
- An award that goes to a flagged result is flagged too.
- Age group awards are by course and gender. The overall winner keeps theirs.
- A team's scorers may be of any gender. The lower runner id scores in a tie, and counts as the faster.
- Whitespace is taken out of a team's name before case and accents are compared, so an accent that's typed after a space is on the letter before it.
- An award counts as changed if its category, winner, place, scorers, time or flag does, or how its winner is spelled.

**Corrections**
- A reading that arrives while a correction is worked out counts as later than it. The list of raw readings shows it at once.
- An applied correction that later readings make implausible stays applied, and the runner is flagged.
- A swap or a change of course covers the whole race, including readings that are still to come.
- A merge keeps the details and course of the entry that's kept, and gives it the other's bibs and ruling. To undo one, register the runner again and assign their chips.
- An account's `Idempotency-Key` stays with its correction for good, and its edits and other corrections share one set of keys. A repeat gets the first reply for a day, and after that the correction as it now stands.
- An edit is only recorded by its own route. Sent as a `change` to the list of corrections, it's 400.
- A pending correction applies to the runners and links as they are when it's accepted. So an edit sets the fields that were sent, even those that a later edit set, and leaves the others as they then are.
- If a pending correction can no longer be made, as when its runner was merged into another, accepting it is 409 with that reason and not `review_changed`. It stays pending until it's rejected.
- A referee may accept a correction that they recorded.

**New problems**
- A problem that a runner already has, with the same stretch and times, isn't new. But one more of their readings being out of order or too fast is new, even if a worse one hides it from the runner's own list. The review then shows the earliest, unless it has another new problem of theirs.
- A time from the readings that's under the course's whole distance at its `fastest_pace` is a new problem, unless the runner already had that very time, in milliseconds, on that course. If the review has no other new problem of theirs, it shows an `impossible_pace` from the course's first checkpoint to its last, with the two moments that they'd be timed between. That isn't added to the runner's own list.
- A review's `retimed` and `new_problems` go by the readings alone, except that a lift counts every problem in that runner's own list as new.

**Rulings**
- A runner has one ruling at most, a new one replaces it, and later readings never alter it.
- A disqualified runner is listed among the non-finishers. A hand time counts for places, awards and teams, even with no readings. A runner's splits, and their page's `timing`, come from the readings alone.
- Two entries that both have a ruling can't be merged, even if it's the same.
- A correction that names a runner who has a ruling, or one of their bibs or chips, touches that ruling even if it would change nothing, or the chip's period is over.
