# Reviews

## 2027-01-09, of d7d31e6

**No bug found.** All of this ran against the built program, with two copies of the server on one database:

- A model written for this review, on 400 random events of 70 steps: all eleven changes, late acceptances, ties, shared checkpoints and team names in several scripts. Results, awards, reviews, refusals and lists agreed.
- 6,000 swaps and edits, each sent twice by 16 callers to either copy, with `kill -9` under load. Each was recorded once, and the results were restored.
- Odd bodies for an edit, NULs, years from -1 to 10000, reused keys, no token, a reader's token, another event's correction, and README.md's examples.
- The quotas: 100,000 runners and 3,000,000 readings with the longest codes, 100 checkpoints, 100,000 tied winners, and one chip read 2,000,000 times. No request took over 8 s by itself, and paging listed the full number of runners and readings.

A restart of Postgres itself wasn't tried.

### For the owner to decide

Each was seen, and README.md or NOTES.md allows it or doesn't say. The most harmful come first. The course is a 10 km, and times are minutes after the gun.

1. **A lift doesn't bring back a hand time.** Give a runner with no finish reading a hand time, disqualify them, and lift that. They end with no time and no place, and the lift's review doesn't mention the hand time. NOTES.md means this, but README.md called it proved that a ruling and its lift restore every line. That only holds for a runner who had no ruling, so the sentence is being corrected.
2. **A ruling that's waiting can land on changed details.** Record a disqualification of runner 4, read its review, and edit her name to Zoe. The edit applies at once, the old digest is still accepted, and Zoe is disqualified. The review gave only her id. Likewise, a hand time that was reviewed on the 10 km was accepted after its runner moved to the 5 km. NOTES.md holds edits of a ruled runner for this very reason. Should the digest cover the runner's details?
3. **Two desks that record the same swap undo it.** Both swap bibs 4 and 5, each with its own key. Both get `applied`, with no warning, and the results are wrong again.
4. **A wrong `replace_chip` drops a finisher unnoticed.** Replace `c4` at 20, when it in fact finishes at 46. That's `applied`, and the runner has no time and no flag. `unlinked=true` doesn't list the reading, though it counts for nobody, since its chip is still on a bib.
5. **In a nearly full event, a chip test can cost a runner their finish.** With 2,000,000 readings stored, a chip that the finish read 100 times *before the gun* has its real finish turned away. The runner has no time and no flag, and only the receipt's count shows it. README.md's limit speaks of later readings, but this is the first that counts.
6. **A stray finish reading wins an award.** A runner in a later wave passes the finish mat at 5, starts at 15 and finishes at 75. She wins her group in 5 minutes, flagged, until someone corrects it.
7. **Accepting an old edit undoes a newer one.** `{"name": "Dee", "age": 45}` waits, and then `{"name": "Dea Lee"}` applies. Once the first is accepted she's Dee again. The review doesn't show the name that it replaces.
8. **An edit can be 200 and show nothing.** Respelling a winner's name is `pending`. This is the open question in NOTES.md.
9. **Teams split on small differences.** `St John's` and `St John’s`, or `Işık` and `IŞIK`, are two teams, so neither had enough finishers for an award. Phones type the curly apostrophe by themselves.
10. **The first admin's token can't be ended by the route.** `POST /accounts/1/token` issues a second one, and `ADMIN_TOKEN` still works, though README.md says that the route ends the last token.
11. **A body's limit of 1 MiB isn't in README.md.** 1,000 runners with 100-character names and teams in `\u` escapes get 413.

## 2027-01-09, of 6e9d6ab

**One bug found.** This review looked where the last one didn't, on the built program and Postgres 15.

### Bug: once the database holds earlier races, searches in a new one time out and hold up readings

**Input.** Start on an empty database, with autovacuum on as usual.

1. Load 15 events through the API. Each has 20,000 runners, registered 1,000 at a time, with bibs 1 to 20,000 and one chip each (`CHIP00000001` and so on). Each chip is read once at each of 4 checkpoints.
2. Wait two minutes, so that Postgres analyzes the tables as it would between races.
3. Load a 16th event just like them, wait as long as you like (I waited 2.5 minutes), and send these as the crew.

| Request | Event 15 | Event 16 |
|-|-|-|
| `GET …/runners?bib=7` | under 0.01 s | **25 s** |
| `GET …/readings?unlinked=true` | 0.02 s | **504 after 30 s** |
| `GET …/runners`, the first page | under 0.01 s | 1.3 s |

4. Look up 16 bibs in event 16 at once, and a second later send a batch of one reading. **All 16 lookups get 504, and the batch takes 29 s.** So does a batch for event 15. By itself, one takes under 0.01 s.

**The right answer** is runner 7, and an empty list, about as fast as in event 15, with the batches stored meanwhile. The two events are the same size, at a fifth of the quota. The desk needs these two searches to find a runner's id and a stray chip on race day. README.md also says that each copy "keeps room for readings".

**To see it again.** It isn't particular to those sizes. With a `vacuum analyze` in place of step 2, and 3 readings a chip, it showed in all nine histories that I tried, of 3 to 60 earlier events. The bib search took 1.3 s with 5,000 runners in the new event, 5 s with 10,000 and 12 s with 15,000, and got 504 with 25,000. It didn't show in a database's first two events, or in two of the later ones that I probed, so it depends on the history. It went away when I ran `analyze` by hand after step 3. Autovacuum didn't do that, as the new event was under a tenth of each table. No reading was lost, and no answer was wrong.

### What held

- Eight crashes of Postgres and 2,772 cut connections, under swaps, acceptances, registrations and readings that were retried on two copies. Each of 11,484 swaps was recorded once, every reading was stored, and the results were restored.
- An event that's locked from outside for 45 s and for 135 s, a body that stalls, and a caller who hangs up. Readings didn't wait, and a swap that got 503 applied once when it was sent again.
- 5,205 pairs of team names, from Unicode 14's case mappings, accents and whitespace. Each pair was one team, and eight near misses weren't.
- Odd timestamps and paging through them, unknown or repeated JSON members, odd filters and cursors, and a key that's used in two events or after a refusal.
- Corrections of a runner whose chip was read 1,000,000 times on the start mat, with 100 checkpoints. The slowest was an edit, at 9 s.

A connection pooler, and an upgrade from a database that an older build wrote, weren't tried.

### For the owner to decide

These add to the last review's list. Runners 1 to 6 finish a 10 km in 40, 42 and so on to 50 minutes, and one place wins an award.

1. **A merge of two different finishers applies at once.** Keep 5, with 4 as the duplicate, as a mistyped id would. Runner 4 leaves the results, and 5 gets her 46 minutes, with no flag and no referee. Her bib stays with 5, so she can't be registered under it again.
2. **A mistyped chip in `assign_chip` takes another runner's finish.** Assign `c4` to bib 5 from minute 60. That's `applied`, and runner 4 has no time and no flag. The correction doesn't record whose chip it was.
3. **Stepping back on the start mat wins an award.** Read runner 6 at the start again at 22. She wins in 28 minutes, flagged, until someone corrects it.
4. **A referee can accept one swap twice, and so undo it.** Disqualify runner 4, and have two desks record a swap of bibs 4 and 5. Read both reviews, and then accept both. The second digest is still good, though that swap now does the opposite of what its review showed. Runner 5 goes from 48 minutes to 46, and back.
5. **A swap that's waiting follows the bibs, not the people.** A swap of bibs 1 and 5 waits, and then one of 5 and 6 applies. The first would now give the award to runner 6. Its review shows that, but not that it was recorded about runner 5.
6. **A retry has to keep its JSON members in order.** The same swap under the same key, with its members in another order, gets 409 `key_reused`, though it was applied. A client that then takes a new key undoes the swap.
