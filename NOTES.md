# Notes

## Open questions about the spec

None.

## Rules that must always hold

1. A raw reading is never edited or deleted.
2. A reading counts for at most one runner.
3. A correction that puts a runner's checkpoints out of order, or implies an impossible pace, changes nothing until a referee accepts it. No correction gives a runner a new, impossible time without a referee.
4. No correction changes an award that anyone could have seen, unless a referee has seen that very change. Once a runner's page, the results, the awards or a review has taken a reading into account, any correction or acceptance that's saved afterwards is judged with it, on any copy of the server.
5. Swapping the same two bibs twice restores the original results.
6. Swapping bibs, changing course or combining duplicate entries loses nobody's readings.
7. A correction is applied once at most, even if it's sent again or two people act at the same time.
8. How runners space or capitalize their team's name never changes a team's scorers, time or place, or which team wins an award. Case goes by Unicode's default folding, with no rule for Turkish, so `Işık` and `IŞIK` are two teams.
9. Readings never wait for an event's queue of corrections, or for another event's. Nor do they queue behind lists or searches, however many are running. A steady stream of readings or lookups never starves a correction. A batch may share a core with a correction, even another event's, and is then held up while that one computes. README.md has the limit.
10. Until an event is full, a chip's first reading at a checkpoint is never turned away, and nor is its first there since the gun. That's the first to arrive, which may not be the earliest.
11. A disqualified runner has no place or award, and scores for no team, whatever is read or corrected, until a referee lifts or replaces the ruling.
12. No ruling is made, changed, moved or lost unless a referee has seen that very change.
13. Lifting a ruling gives the results that the same links and readings would give without it.
14. An edit changes only the fields that were sent, and only for that runner, even if two desks edit them at once.
15. An edit never changes anyone's id, course, bibs, chips, readings or time.
16. A new race is about as quick as an old one, with no upkeep of the database by hand.
17. No correction leaves fewer finishers, unless a referee has seen how many. Here a finisher is a runner who has a time from their readings, whatever their ruling.
18. A correction is accepted only while the runners that it names have the details, bibs and chips that the referee saw.
19. An account has one token at most that works. Only `ADMIN_TOKEN` signs in as account 1.

## Other rules

**Events and entries**
- One timing company runs the service, so every account reaches every event. Nothing is public.
- A token is checked when a request arrives, so a change that's already queued is still carried out if its token is replaced. A list or a lookup is checked again within 30 s, and gets 401 if its token has ended by then.
- An event's setup can't be changed. A runner's `age` is their age on race day.
- A course passes each checkpoint once. Laps, or one mat as both start and finish, aren't supported.
- Chips, checkpoints and courses are compared exactly, case included.
- A registration is stored whole or not at all, and so is a batch of readings, apart from any that are turned away.
- A chip that's been read since the gun can't come with a registration. It has to be assigned by a correction, so that it's reviewed.

**Readings and times**
- A reading that's sent again is stored once. One for an unknown chip is kept, and one for an unknown checkpoint is refused.
- Batches that come at once are judged as if they'd come in turn. A reading that's twice in one batch and is turned away counts as turned away twice.
- Readings from before the event's `starts_at`, its first gun, are kept but don't count.
- Unless a ruling says otherwise, a time runs from the last start reading before the finish to the first finish reading, in whole milliseconds. With no such start reading it runs from `starts_at`, even for a later wave.
- Every reading counts toward order and pace, so walking back over an earlier mat is a problem. `assign_chip` with `since` or `until` leaves such readings out.
- A missed checkpoint, or a reading on another course, flags a runner but doesn't in itself call for a referee.

**Awards**
- Equal times share a place and its award, and the next place is skipped.
- An implausible result keeps its place and award, and is flagged on both.
- Age group awards are by course and gender. The overall winner keeps theirs.
- A team's time is the sum of its fastest `team_size` finishers on one course, of any gender. With fewer it has none. The lower runner id scores in a tie, and counts as the faster.
- Whitespace is taken out of a team's name before case and accents are compared, so an accent that's typed after a space is on the letter before it.
- An award counts as changed if its category, winner, place, scorers, time or flag does, or how its winner is spelled.

**Corrections**
- A correction waits for a referee if it brings a new order or pace problem, changes an award, touches a ruling or leaves fewer finishers. Any other applies at once.
- A reading that arrives while a correction is worked out counts as later than it. The list of raw readings shows it at once.
- An applied correction that later readings make implausible stays applied, and the runner is flagged.
- A swap or a change of course covers the whole race, including readings that are still to come.
- A chip is on one bib for one period, so it can't be handed from one runner to another during a race.
- A merge keeps the details and course of the entry that's kept, and gives it the other's bibs and ruling. To undo one, register the runner again and assign their chips.
- A problem that a runner already has, with the same stretch and times, doesn't hold up a correction. But one more of their readings being out of order or too fast is a new problem, even if a worse one hides it from the runner's own list. The review then shows the earliest, unless it has another new problem of theirs.
- A time from the readings that's under the course's whole distance at its `fastest_pace` is a new problem, unless the runner already had that very time, in milliseconds, on that course. If the review has no other new problem of theirs, it shows an `impossible_pace` from the course's first checkpoint to its last, with the two moments that they'd be timed between. That isn't added to the runner's own list.
- A pending correction applies to the links as they are when it's accepted. If it no longer can, as when its runner was merged into another, accepting it is 409 with that reason and not `review_changed`, and it stays pending until it's rejected.
- New readings spoil a digest only if they change its problems, awards or `finishers_lost`.
- An account's `Idempotency-Key` stays with its correction for good. A repeat gets the first reply for a day, and after that the correction as it now stands. The same change under another key, or from another account, is a new correction.
- A referee may accept a correction that they recorded.

**Edits**
- An edit of a runner's name, gender, age or team is a correction, and every rule on corrections holds for it. None skips the referee, even one that only respells a winner's name. It needs an `Idempotency-Key`, for rule 7, and an account's edits and other corrections share one set of keys.
- An edit that has to wait for a referee waits whole. A later edit that changes that runner spoils its digest. Once it's accepted on a new review, it sets the fields that were sent, even those that the later edit set, and leaves the others as they then are.
- An edit is only recorded by its own route. Sent as a `change` to the list of corrections, it's 400.
- A name or a team with a NUL character is 400, since Postgres can't store one.

**Rulings**
- A ruling is a disqualification or a hand time. A runner has one at most, a new one replaces it, and later readings never alter it.
- A disqualified runner is listed among the non-finishers. A hand time counts for places, awards and teams, even with no readings. Flags, splits and a page's `timing` come from the readings alone.
- A reason with a NUL character is 400, since Postgres can't store one.
- A ruling belongs to the person, and stays with them when bibs or chips are swapped or their course changes. Two entries that both have one can't be merged, even if it's the same.
- No change may leave a hand time under its course's whole distance at its `fastest_pace`, whoever approves it.
- A correction touches a ruling if it makes or lifts one, or names a runner who has one, or one of their bibs or chips. That's so even if it would change nothing, or the chip's period is over.
- A review's `rulings` has each runner whom the correction names in that way, and who has a ruling before or after it, once each and in order of id. The digest covers that list.
- A review's `retimed` and `new_problems` go by the readings alone, except that a lift counts every problem in that runner's own list as new.
- A correction's `touched_ruling` is as things stood when it was recorded. It's false on those from before there were rulings.
