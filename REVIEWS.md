# Reviews

## 2027-01-09, of d7d31e6

**No bug found.** All of this ran against the built program, with two copies of the server on one database:

- A model written for this review, on 400 random events of 70 steps: all eleven changes, late acceptances, ties, shared checkpoints and team names in several scripts. Results, awards, reviews, refusals and lists agreed.
- 6,000 swaps and edits, each sent twice by 16 callers to either copy, with `kill -9` under load. Each was recorded once, and the results were restored.
- Odd bodies for an edit, NULs, years from -1 to 10000, reused keys, no token, a reader's token, another event's correction, and README.md's examples.
- The quotas: 100,000 runners and 3,000,000 readings with the longest codes, 100 checkpoints, 100,000 tied winners, and one chip read 2,000,000 times. No request took over 8 s by itself, and paging listed the full number of runners and readings.

A restart of Postgres itself wasn't tried.

### For the owner to decide

Each was seen, and README.md or NOTES.md allows it or doesn't say. The most harmful come first. The course is a 10 km, and times are minutes after the gun.

1. **A lift doesn't bring back a hand time.** Give a runner with no finish reading a hand time, disqualify them, and lift that. They end with no time and no place, and the lift's review doesn't mention the hand time. NOTES.md means this, but README.md called it proved that a ruling and its lift restore every line. That only holds for a runner who had no ruling, so the sentence is being corrected.
2. **A ruling that's waiting can land on changed details.** Record a disqualification of runner 4, read its review, and edit her name to Zoe. The edit applies at once, the old digest is still accepted, and Zoe is disqualified. The review gave only her id. Likewise, a hand time that was reviewed on the 10 km was accepted after its runner moved to the 5 km. NOTES.md holds edits of a ruled runner for this very reason. Should the digest cover the runner's details?
3. **Two desks that record the same swap undo it.** Both swap bibs 4 and 5, each with its own key. Both get `applied`, with no warning, and the results are wrong again.
4. **A wrong `replace_chip` drops a finisher unnoticed.** Replace `c4` at 20, when it in fact finishes at 46. That's `applied`, and the runner has no time and no flag. `unlinked=true` doesn't list the reading, though it counts for nobody, since its chip is still on a bib.
5. **In a nearly full event, a chip test can cost a runner their finish.** With 2,000,000 readings stored, a chip that the finish read 100 times *before the gun* has its real finish turned away. The runner has no time and no flag, and only the receipt's count shows it. README.md's limit speaks of later readings, but this is the first that counts.
6. **A stray finish reading wins an award.** A runner in a later wave passes the finish mat at 5, starts at 15 and finishes at 75. She wins her group in 5 minutes, flagged, until someone corrects it.
7. **Accepting an old edit undoes a newer one.** `{"name": "Dee", "age": 45}` waits, and then `{"name": "Dea Lee"}` applies. Once the first is accepted she's Dee again. The review doesn't show the name that it replaces.
8. **An edit can be 200 and show nothing.** Respelling a winner's name is `pending`. This is the open question in NOTES.md.
9. **Teams split on small differences.** `St John's` and `St John’s`, or `Işık` and `IŞIK`, are two teams, so neither had enough finishers for an award. Phones type the curly apostrophe by themselves.
10. **The first admin's token can't be ended by the route.** `POST /accounts/1/token` issues a second one, and `ADMIN_TOKEN` still works, though README.md says that the route ends the last token.
11. **A body's limit of 1 MiB isn't in README.md.** 1,000 runners with 100-character names and teams in `\u` escapes get 413.
