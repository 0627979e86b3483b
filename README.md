# Swapped Bibs and Chips

This is a race timing service for the morning when things go wrong. Spouses pick up each other's bibs, chips break, and some runners drop to the shorter race. The timing crew records each correction while checkpoint readings are still arriving, and the service rebuilds the results from readings that are never edited. A correction that could be unfair to someone waits until a referee has seen what it would do.

It's an HTTP API, written in Stet, that keeps its data in Postgres. SPEC.md is the owner's brief, and NOTES.md has the rules that must always hold, and the finer ones.

## Try it

You need Stet, Postgres 14 or later, curl 7.82 or later, OpenSSL and Python 3. Run these commands in bash, from this folder. The first ones start the service on a development database, which has to be new, since the example counts on its ids.

```sh
stet build
export ADMIN_TOKEN=$(openssl rand -hex 16)
kit/bin/with-database tmp/main &
until curl -sf 127.0.0.1:8080/healthz > /dev/null; do sleep 1; done
```

The admin hires a member of the crew and a referee, and sets up an event. Ann and Bo enter its half marathon, and finish in each other's bibs.

```sh
call() { curl -s "127.0.0.1:8080$2" -H "Authorization: Bearer $1" "${@:3}"; echo; }
field() { python3 -c "import json, sys; print(json.load(sys.stdin)['$1'])"; }
hire() {
  id=$(call $ADMIN_TOKEN /accounts --json "{\"name\": \"$1\", \"role\": \"$2\"}" | field id)
  call $ADMIN_TOKEN /accounts/$id/token -X POST | field token
}
CREW=$(hire Cy crew) REFEREE=$(hire Rae referee)

call $ADMIN_TOKEN /events --json @src/city_marathon.json
call $CREW /events/1/runners --json '{"runners": [
  {"name": "Ann", "gender": "female", "age": 34, "course": "half", "bib": 101, "chips": ["c1"]},
  {"name": "Bo", "gender": "male", "age": 36, "course": "half", "bib": 102, "chips": ["c2"]}]}'
call $CREW /events/1/readings --json '{"readings": [
  {"chip": "c1", "checkpoint": "start", "at": "2027-03-01T08:00:00Z"},
  {"chip": "c2", "checkpoint": "start", "at": "2027-03-01T08:00:00Z"},
  {"chip": "c1", "checkpoint": "10k", "at": "2027-03-01T08:52:00Z"},
  {"chip": "c2", "checkpoint": "10k", "at": "2027-03-01T08:43:00Z"},
  {"chip": "c1", "checkpoint": "finish", "at": "2027-03-01T09:50:00Z"},
  {"chip": "c2", "checkpoint": "finish", "at": "2027-03-01T09:30:00Z"}]}'
```

The crew records the swap. It would change two awards, so it's `pending`. The referee reads its review, and accepts it by sending back the review's digest.

```sh
call $CREW /events/1/corrections -H 'Idempotency-Key: first' \
  --json '{"change": {"type": "swap_bibs", "a": 101, "b": 102}}'
REVIEW=$(call $REFEREE /events/1/corrections/1/review)
echo "$REVIEW"
call $REFEREE /events/1/corrections/1/accept --json "{\"digest\": \"$(field digest <<< "$REVIEW")\"}"
call $CREW /events/1/awards
```

The awards come back with Ann's 90 minutes and Bo's 110. They're on one line, which is broken here to fit.

```json
{"awards":[
  {"course":"half","category":"female 30-39","place":1,"winner":"Ann","runner_ids":[1],"time_ms":5400000,"is_flagged":false},
  {"course":"half","category":"male 30-39","place":1,"winner":"Bo","runner_ids":[2],"time_ms":6600000,"is_flagged":false}
]}
```

Stop the service with `kill %1`.

## Routes

Each account is a `reader` (a checkpoint's device), `crew`, a `referee` or an `admin`. Referees and admins may do all that the crew does. Below, `…` stands for `/events/:event_id`.

| Route | Who | What it does |
|-|-|-|
| `POST /accounts` | admin | Adds an account with a `name` and a `role` |
| `POST /accounts/:id/token` | admin | Issues its token, and ends the last one. For account 1 it's 409 `token_is_setting` |
| `POST /events` | admin | Sets up an event, as in src/city_marathon.json |
| `GET …` | crew | Shows the event's setup |
| `POST …/runners` | crew | Registers runners, and returns their ids |
| `GET …/runners?bib=` | crew | Lists runners |
| `GET …/runners/:id` | crew | Shows one runner's bibs, chips, splits, problems and ruling |
| `PATCH …/runners/:id` | crew | Edits their details, as a correction |
| `POST …/readings` | any account | Stores readings, and says how many were `added`, `repeated` and `turned_away`, which add up to the batch's size |
| `GET …/readings?chip=&unlinked=` | crew | Lists raw readings. `unlinked=true` keeps those of chips that are on no bib |
| `GET …/results?course=&flagged=&ruled=` | crew | Shows times, places and rulings. `ruled=true` keeps the lines that have a ruling, and changes no place |
| `GET …/awards` | crew | Shows the age group and team awards |
| `POST …/corrections` | crew | Records a `change`, as `applied` or `pending` |
| `GET …/corrections?status=`, `GET …/corrections/:id` | crew | Shows what was corrected, by whom and when |
| `GET …/corrections/:id/review` | crew | Shows what a pending correction would do now |
| `POST …/corrections/:id/accept` | referee only | Applies it, given its review's `digest` |
| `POST …/corrections/:id/reject` | referee only | Rejects it |

Filters are optional. Lists of runners, readings and corrections come in pages, so pass a reply's `next` as `after` to get the rest.

An event's `age_groups` are the ages at which a group begins, and are 20, 30 and so on to 70 unless you give them. Its `award_places` and `team_size` are 3 unless given. A course's `fastest_pace` is in seconds for each kilometer, and is 150 unless given.

Two team names are one team if they differ only in case or in whitespace, wherever it is. So `Road Runners`, `road RUNNERS` and `RoadRunners` score together. A runner's team is shown as they typed it, and an award has the spelling of its fastest scorer.

## Corrections

A chip is on a bib, and a bib is worn by a runner, so a reading counts for whoever is at the end of those two links. A correction changes the links, a runner's details or their ruling, which is a disqualification or a time taken by hand. Each one needs an `Idempotency-Key` header, so that a retry isn't applied again.

| A change's `type` | Its fields | What it says |
|-|-|-|
| `swap_bibs` | `a`, `b` | Two runners wore each other's bibs |
| `swap_chips` | `a`, `b` | Two chips were on each other's bibs |
| `replace_chip` | `broken`, `spare`, `at` | A spare took over at that time |
| `assign_chip` | `chip`, `bib`, and optionally `since` and `until` | The chip was on this bib, and no other |
| `remove_chip` | `chip` | The chip was on nobody's bib |
| `change_course` | `runner_id`, `course` | A runner moved to another race |
| `merge_entries` | `keep`, `duplicate` | Two runner ids are one person |
| `disqualify` | `runner_id`, `reason` | The runner has no time, place or award, and scores for no team |
| `set_time` | `runner_id`, `reason`, `time_ms` | This hand time counts, in place of any from the readings |
| `lift_ruling` | `runner_id`, `reason` | The readings decide again |

A change that makes no sense gets 409. For example, the code is `no_ruling` if there's none to lift, `both_ruled` if it merges two entries that both have one, and `impossible_time` if it would leave a hand time under its course's whole distance at its `fastest_pace`.

An edit is the eleventh kind of correction, and is sent to its own route. Its body has one or more of `name`, `gender`, `age` and `team`, as in `{"age": 35, "team": null}`. A field that's left out stays as it is, and only `team` may be null. Any other body is 400, and a runner who's unknown or was merged into another is 404. The reply is 200 even if the edit has to wait, **so look at its `status`.** It's the edit's entry in the list of corrections, whose `change` has the `type` `edit_runner`, the `runner_id` and the fields that were sent.

A correction applies at once unless one of these is true, and then none of it shows until a referee accepts it. Its entry has all four, as things stood when it was recorded.

| Reason | The correction would |
|-|-|
| `was_implausible` | Give a runner a new problem, which is checkpoints that are out of order or an impossible pace |
| `changed_awards` | Change an award, even just how its winner is spelled |
| `touched_ruling` | Make or lift a ruling, or name a runner who has one, or their bib or chip |
| `lost_finishers` | Leave fewer runners with a time from their readings, as a mistyped chip or merge can |

A review is worked out afresh each time that it's read. It has the runners who'd be `retimed`, the `new_problems`, the `awards_withdrawn` and `awards_granted`, and how many `finishers_lost` there would be. Its `runners` are those whom the correction names, or whose bib or chip it names, with the `id`, `runner`, `bibs` and `chips` that their page shows now. Its `rulings` give the `runner_id`, `before` and `after` of those among them who have a ruling, or would have. Both lists have a runner once, in order of id. A ruling is always shown as its `type`, its `reason` and any `time_ms`, and is left out where there's none.

If anything in the review but `retimed` has changed since the referee read it, accepting is 409 `review_changed`, and the correction stays pending.

## Running it for a real race

Build it with `stet release`, and set `DATABASE_URL` and `ADMIN_TOKEN`. It listens on `HOST` and `PORT`, which are 127.0.0.1 and 8080 unless you set them, and `HOSTS` lists the names that it answers to. Any number of copies can share one database.

`ADMIN_TOKEN` signs in as account 1, the first admin, and no other token does. To change it, as after a leak, set it to a new value of at least 16 bytes, and restart every copy. The old one works on each copy until then.

The database needs no upkeep between races, because the migrations turn off Postgres's statistics on `event_id`. Leave them off.

### Upgrading

Stop every copy of the older build when you upgrade, since it keeps its own rules while it runs.

- It may apply a correction that should wait, or accept a token that it issued for account 1.
- A build from before edits can't read an edit's entry in the list of corrections.
- A build from before rulings would ignore them. It won't start again on a database that this build has migrated.

A pending correction carries on. If the older build's reviews had no `runners`, its review has to be read again, and otherwise its digest still holds. `touched_ruling` and `lost_finishers` are false on corrections from before those rules.

### Who waits

- **Readings** never wait their turn behind a correction, a list or a search. But a batch may share a core with one, even another event's, and is then held up while it computes, as any request there is. That has taken 0.3 s with 500,000 readings and 1.6 s with 2,500,000. A copy that's sent only readings has no such pauses. Once an event is nearly full, its batches take turns with each other, for up to half a second each.
- **Lists** of runners, readings and corrections don't wait for their event's correction.
- **Lookups** are a runner's page, the results, the awards and a review. They wait for the correction or acceptance that's being worked out in their event, on any copy. That one waits in turn for the lookups that are already loading its event, and later ones can't get ahead of it. Either wait is about as long as a request for results.
- **Changes** are an event's corrections, edits, decisions and registrations. They take turns, so the last of several waits for all the others. Each also lets the runners' pages that have queued on its copy go first.

Each copy has 16 database connections (`SQL_POOL`). It keeps room for readings by running only so much else at once, and no more than twelve of these together.

| Requests | At once | They get 503 `busy` after |
|-|-|-|
| Changes | 4, and 1 for each event | 2 minutes |
| Runners' pages | 4, and 2 for each event | 2 minutes |
| Results and awards | 2 | 1 minute |
| Reviews | 2 | 1 minute |
| Lists | 4 | 1 minute |

A change that gets 503 has changed nothing, and can be sent again. A lookup keeps its place while it waits for a correction, so those behind it may wait for several corrections, even if they're in other events.

## Limits

**Sizes**
- An event can have 100,000 entries and 3,000,000 readings. A request can have 1,000 runners or 5,000 readings.
- A body may have 1 MiB, so 1,000 runners with long names can get 413.
- A name or a team has 1 to 100 characters, and a `reason` has 1 to 500. None may be blank. A hand time is from 1 to 604,800,000 ms.
- Results aren't stored, so a request for them reads the whole event, and so does every correction, even an edit of a name. On four cores that has taken from 0.6 to 3 s with 50,000 runners and 500,000 readings. At an event's quotas it has taken from 3 to 20 s, and the server used 2.4 GB. With 100 checkpoints it took up to 27 s, which is close to the limit of 30 s on a request's CPU time.

**Events and teams**
- An event's setup can't be changed.
- A course passes each checkpoint once. Laps, or one mat as both start and finish, aren't supported.
- A chip is on one bib for one period, so it can't be handed from one runner to another during a race.
- Punctuation and accents tell teams apart, as in `Road-Runners` and `Róad Runners`, and nothing flags names that nearly match. Whitespace is whatever Unicode counts as such, which includes tabs and no-break spaces but not the zero-width space (U+200B). Case goes by Unicode's default folding, so the Turkish `ı` and `İ` match neither `i` nor `I`.

**Corrections**
- A retry has to send the same bytes. Otherwise it can get 409 `key_reused`, though the first was applied.
- The same change under another key, or from another account, is a new correction. So the same swap, recorded at two desks, can be applied twice, and so undone.
- A swap that's waiting follows the bibs, and not the people. Its review shows who wears them now.
- The rule on lost finishers only counts them, and passing a time to a runner who had none loses nobody. So a mistyped swap or merge of a finisher and someone who's still on the course applies at once, unless it waits for another reason.
- A lift never brings back an earlier ruling, such as a hand time that a disqualification replaced.

**Readings**
- `unlinked=true` misses readings outside a chip's period, though they count for nobody.
- An event keeps its last million places for the readings that matter. If it holds 2,000,000 or more when a batch comes, a new reading is turned away if its chip already had 100 or more stored at that checkpoint before this batch. Those from before the gun are counted apart from those at or after it, so a chip test never costs a runner their finish. The rest of the batch is stored, the reply is still 200, and a reading that's already stored counts as `repeated`.
- In so full an event, a runner who lingers by a mat can lose their later readings there. At the start, they're then timed from the last one that was kept.
- A batch whose stored readings would take the event past 3,000,000 is refused whole, with 409 `event_full`.

## What is proved, and what is only tested

`stet prove` checks the proofs, which hold for every input. They're about the code that works out an answer from an event's runners, links and readings, and they don't say that it always finishes, or how fast. Getting those inputs from a request or the database, and saving or sending the answer, are only tested, apart from what's proved of every route, below.

**These are proved, apart from where they say otherwise.**
- **Links.** No reading counts for two runners. Each runner is timed from all of their own readings, and no others. Finding a reading's runner, by its chip and that chip's period, is only tested.
- **Changes.** Each of the eleven kinds changes the entries, links and rulings as described above, and nothing else.
  - It's refused just when it makes no sense, as when it names an unknown bib. The reason that it gives is only tested.
  - A runner keeps their entry, ruling and readings unless the change names them, their bib or their chip.
  - Only a change to chips can leave a reading with no runner. Replacing a chip moves no reading from before the exchange.
  - Swapping the same two bibs twice restores every time, place and flag, if nothing else is read or corrected in between.
- **Edits.** An edit sets the fields that it has, for its runner, and no other detail of anyone's. Everyone keeps their id, course, bibs, chips, readings, ruling, time and flag.
- **Times.** Only readings since the gun count. Earlier ones are kept, but give nobody a time or a flag.
  - A time runs from the last start reading before the finish, or else from the gun, to the first finish reading.
  - A run has a problem just when its readings on the course are out of order, or too fast from the gun or from each other.
  - It's flagged just when it has a problem, skips a checkpoint or leaves its course. Which problems, checkpoints and splits are listed is only tested.
- **Places.** Every runner has one line in the results. A finisher's place is one more than the number who were faster on their course, and likewise within their gender and age group, so equal times share a place and the next is skipped. Two ages share a group just when no group begins between them. A group's name, and the order of courses and of awards, are only tested.
- **Awards.** Each runner or team whose place earns an award gets it once, and nobody else gets one. A flag doesn't stop an award. A team's time is the sum of its fastest `team_size` finishers on a course, and with fewer it has none. Which names are one team is only tested.
- **Rulings.** A disqualified runner has no time, place or award, and scores for no team. A runner with a hand time is placed by it. Flags come from the readings alone.
  - A person keeps their ruling until it's replaced or lifted, even if their bibs, chips or course change, or their entry is merged into another.
  - No change leaves a hand time that beats its course's fastest pace.
  - A lift changes no link. If a runner had no ruling, giving them one and lifting it restores every line of the results.
- **What waits for a referee.** A correction waits if it would do any of these, going by the readings so far. That a harmless one doesn't wait, and which reasons its entry gives, are only tested.
  - It would change an award.
  - It would leave fewer runners with a time from their readings.
  - It would make, change or lift a ruling, or it names a runner who has one.
  - It would give a runner a reading that's out of order or too fast, unless it already was so for them.
  - It would give a runner a time that beats their course's fastest pace, unless they already had that time on that course.
- **Reviews.** A review lists exactly the awards that would differ, and the rulings, before and after, of those whom the correction names. No other ruling changes. It says exactly how many fewer finishers there would be.
  - It lists each problem that would be new to a runner, and all of a runner's problems if their ruling is lifted. It has at least one for each runner who would get a bad reading or time, as above, and none for anyone else.
  - It lists just the runners whom the correction names, with the details, bibs and chips that they have now. Each is shown alike in whatever order the race was loaded.
  - The times that it shows, which problem it picks for a bad reading or time, and that its runners and rulings come once each, are only tested. So is the order of its lists, and that loading a race in another order doesn't change that.
- **Digests.** An acceptance needs the digest of the review as it is at that moment.
  - Two reviews only share a digest if their runners, problems, awards, rulings and lost finishers are the same, barring a collision of SHA-256. So a correction is only accepted while it names the same runners, and they have the details, bibs and chips that were shown. Their times can change meanwhile.
  - Nothing else spoils a digest. Two reviews that agree on all of those always share one.
- **Registration.** New runners are let in just when nobody already has their bibs or chips, and those chips haven't been read since the gun. They start with no time and no flag, and change nobody else's. That they change no award, and that they don't share a bib or a chip among themselves, are only tested.

**These are proved of every route.**
- Entries, links and rulings are saved only once they've passed the checks above, on what the route loaded from that event while it had it locked. The compiler keeps other modules from writing them.
- A correction and a lookup each take a lock against the other before they load readings, and a lookup saves nothing under it. That Postgres then keeps them apart, so that no lookup shows a reading that the correction missed, is only tested, on one copy of the server and on two.
- A request locks an event, loads all of it, or reads a page of a list, only in one of the twelve places for such work. That those leave room for readings, and that every correction gets its turn, are only tested.

**The database checks these on every write.** A reading can't be updated or deleted. A chip is on one bib, and a bib is on one runner. An account's key records one correction in an event. A pending correction can be decided only once, by a referee's account.

**The rest is only tested.** That includes the roles and tokens, the results' filters, which readings are turned away, and that the change and the digest that get checked are those that were sent. It also includes that two desks keep each other's edits, and that a correction is applied once despite retries, crashes and people acting at once.

`stet test` runs the scenes in src/scenes against the real server. Some compare it with a plain model, on generated readings, rulings, edits and other corrections, on late acceptances, and on batches for an event that's nearly full. With `--scripts` it also runs those in test/, which put the built program through large races, two copies of the server and a season of earlier races. Two of those need `psql`. The scripts in slow/ go up to an event's quotas, and are run by hand.
