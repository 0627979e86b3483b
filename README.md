# Swapped Bibs and Chips

A race timing service: an HTTP API on Postgres. A chip is on a bib, and a bib is worn by a runner. The crew corrects those links while readings arrive, and the results are rebuilt from readings that are never edited. A correction can also fix a runner's details, disqualify them, or give them a time by hand. It waits for a referee if it gives a runner checkpoints that are out of order or an impossible pace, changes an award, leaves fewer finishers, or touches a disqualification or a hand time. NOTES.md has the finer rules.

## Running it

Postgres 14 or later has to be installed. This runs the service on a development database:

    stet build
    export ADMIN_TOKEN=$(openssl rand -hex 16)
    kit/bin/with-database tmp/main &

To ship it, build with `stet release`, and set `DATABASE_URL` and `ADMIN_TOKEN`. It listens on `HOST` and `PORT`, which are 127.0.0.1 and 8080 unless you set them, and `HOSTS` lists the names that it answers to.

`ADMIN_TOKEN` signs in as account 1, the first admin, and no other token does. To change it, as after a leak, set it to a new value of at least 16 bytes, and restart every copy of the server. The old one works on each copy until then.

When you upgrade, stop the older build. While it runs it keeps its own rules, so it may apply a correction that should wait, or accept a token that it issued for account 1. A pending correction carries on, but its review has to be read again.

Once it's ready, this has Ann and Bo finish in each other's bibs, and puts that right:

    call() { curl -s "127.0.0.1:8080$2" -H "Authorization: Bearer $1" "${@:3}"; echo; }
    field() { python3 -c "import json, sys; print(json.load(sys.stdin)['$1'])"; }
    hire() {
      id=$(call $ADMIN_TOKEN /accounts --json "{\"name\": \"$1\", \"role\": \"$2\"}" | field id)
      call $ADMIN_TOKEN /accounts/$id/token -X POST | field token
    }
    CREW=$(hire Cy crew) REFEREE=$(hire Rae referee)

    call $ADMIN_TOKEN /events --json @src/city_marathon.json
    call $CREW /events/1/runners --json '{"runners": [
      {"name": "Ann", "gender": "female", "age": 34, "course": "half", "bib": 101, "chips": ["c1"]},
      {"name": "Bo", "gender": "male", "age": 36, "course": "half", "bib": 102, "chips": ["c2"], "team": "Harriers"}]}'
    call $CREW /events/1/readings --json '{"readings": [
      {"chip": "c1", "checkpoint": "finish", "at": "2027-03-01T09:50:00Z"},
      {"chip": "c2", "checkpoint": "finish", "at": "2027-03-01T09:30:00Z"}]}'

    call $CREW /events/1/corrections -H 'Idempotency-Key: first' --json '{"change": {"type": "swap_bibs", "a": 101, "b": 102}}'
    call $REFEREE /events/1/corrections/1/review
    DIGEST=$(call $REFEREE /events/1/corrections/1/review | field digest)
    call $REFEREE /events/1/corrections/1/accept --json "{\"digest\": \"$DIGEST\"}"
    call $CREW /events/1/awards

Then Bo turns out to have cut the course, and is disqualified:

    call $CREW /events/1/corrections -H 'Idempotency-Key: second' --json '{"change": {"type": "disqualify", "runner_id": 2, "reason": "Cut the course"}}'
    call $REFEREE /events/1/corrections/2/review
    DIGEST=$(call $REFEREE /events/1/corrections/2/review | field digest)
    call $REFEREE /events/1/corrections/2/accept --json "{\"digest\": \"$DIGEST\"}"
    call $CREW '/events/1/results?ruled=true'

## Routes

Each account is a `reader` (a checkpoint's device), `crew`, a `referee` or an `admin`. Referees and admins may do all that the crew does. `…` stands for `/events/:event_id`.

| Route | Who | What |
|-|-|-|
| `POST /accounts` | admin | Adds an account with a `name` and a `role` |
| `POST /accounts/:id/token` | admin | Issues its token, and ends the last one. For account 1 it's 409 `token_is_setting` |
| `POST /events` | admin | Sets up an event, as in src/city_marathon.json |
| `GET …` | crew | The event's setup |
| `POST …/runners` | crew | Registers up to 1,000 runners, and returns their ids |
| `GET …/runners?bib=` | crew | Lists runners |
| `GET …/runners/:id` | crew | One runner's bibs, chips, splits, problems and ruling |
| `PATCH …/runners/:id` | crew | Edits their `name`, `gender`, `age` or `team`, and returns that correction, as `applied` or `pending`. It needs an `Idempotency-Key` header |
| `POST …/readings` | any account | Stores up to 5,000 readings, and says how many were `added`, `repeated` and `turned_away` |
| `GET …/readings?chip=&unlinked=` | crew | Lists raw readings. `unlinked=true` finds chips that are on no bib |
| `GET …/results?course=&flagged=&ruled=` | crew | Times, places and rulings. `ruled=true` keeps the lines that have a ruling, and changes no place |
| `GET …/awards` | crew | Age group and team awards |
| `POST …/corrections` | crew | Records a `change`, as `applied` or `pending`. It needs an `Idempotency-Key` header |
| `GET …/corrections?status=`, `GET …/corrections/:id` | crew | What was corrected, by whom and when |
| `GET …/corrections/:id/review` | crew | The `runners` that a pending one names, the times, problems and awards that it would change now, the `rulings` that it touches, its `finishers_lost`, and a `digest` |
| `POST …/corrections/:id/accept` | referee only | Applies it, given that `digest`. It's 409 if anything in the review but its `retimed` has changed |
| `POST …/corrections/:id/reject` | referee only | Rejects it |

Filters are optional. Lists of runners, readings and corrections come in pages: pass a reply's `next` as `after`.

| A change's `type` | Its fields | What happened |
|-|-|-|
| `swap_bibs` | `a`, `b` | Two runners wore each other's bibs |
| `swap_chips` | `a`, `b` | Two chips were on each other's bibs |
| `replace_chip` | `broken`, `spare`, `at` | A spare took over at that time |
| `assign_chip` | `chip`, `bib`, and optionally `since` and `until` | The chip was on this bib, and no other |
| `remove_chip` | `chip` | The chip was on nobody's bib |
| `change_course` | `runner_id`, `course` | A runner moved to another race |
| `merge_entries` | `keep`, `duplicate` | Two runner ids are one person |
| `disqualify` | `runner_id`, `reason` | The runner has no time, place or award, and scores for no team |
| `set_time` | `runner_id`, `reason`, `time_ms` | This hand time counts, in place of any from the readings |
| `lift_ruling` | `runner_id`, `reason` | The readings decide again |

A review's `runners` has each runner whom the correction names, or whose bib or chip it names, once each and in order of id. Each has the `id`, `runner`, `bibs` and `chips` that their page shows now. If that list has changed since the review was read, accepting is 409 `review_changed`, and the correction stays pending.

An event's `age_groups` are the ages at which a group begins (20, 30 and so on to 70, unless given). `award_places` and `team_size` are 3 unless given. A course's `fastest_pace` is in seconds for each kilometer, and is 150 unless given.

## Editing a runner

This gives Ann another age, and takes her off any team:

    call $CREW /events/1/runners/1 -X PATCH -H 'Idempotency-Key: third' --json '{"age": 35, "team": null}'

The body has one or more of `name`, `gender`, `age` and `team`, with a registration's limits. A field that's left out stays as it is, and only `team` may be null. Any other body is 400, and a runner who's unknown or was merged into another is 404.

The reply is 200, with the edit's entry in the list of corrections. Its `change` has the `type` `edit_runner`, the `runner_id` and the fields that were sent. **Look at its `status`.** Like any correction, an edit is `pending` if it would change an award, even just how the winner is spelled, or if the runner has a ruling. None of it shows until a referee accepts it.

A build from before edits can't read such an entry, so stop any that's still running before the first edit.

## Rulings

A disqualification or a hand time is a ruling. The crew may record one or its lift, but it's always `pending` until a referee accepts it. So is any other correction that names a runner who has a ruling, or one of their bibs or chips. A correction's `touched_ruling` says whether it had to wait for either reason.

A `reason` has 1 to 500 characters and isn't blank, and `time_ms` is from 1 to 604,800,000. A line of the results and a runner's page show a `ruling` as its `type`, its `reason` and any `time_ms`. Each item of a review's `rulings` has a `runner_id`, and a `before` and an `after` in that form. All of those are left out where there's no ruling.

A change gets 409 `no_ruling` if there's none to lift, `both_ruled` if it merges two entries that both have one, and `impossible_time` if it would leave a hand time under its course's whole distance at its `fastest_pace`.

A build from before rulings would ignore them, so it won't start on a database that this one has migrated. Stop any that's still running before the first ruling is recorded.

## Losing a finisher

A correction is `pending` if it would leave the event with fewer runners who have a time from their readings, whatever their rulings. That catches a mistyped chip or time, or a merge of two different finishers. Its review's `finishers_lost` says how many fewer, or is 0. Its entry's `lost_finishers` is as things stood when it was recorded, and is false on entries from before this rule.

This rule has a limit: it only counts. Passing a time to a runner who had none loses no finisher. So a mistyped swap or merge of a finisher and someone who's still out on the course applies at once, unless it waits for another reason.

## An event that's nearly full

An event holds 3,000,000 readings, and keeps the last million places for those that matter. If it holds 2,000,000 or more when a batch comes, a new reading is turned away if its chip already had 100 or more stored at that checkpoint before this batch. Readings from before the gun are counted apart from those at or after it, with 100 for each, so a chip test before the gun never costs a runner their finish. The rest of the batch is stored, and the reply is still 200. A reading that's already stored counts as `repeated`, and a receipt's three numbers add up to the batch's size. A batch whose stored readings would take the event past 3,000,000 is refused whole, with 409 `event_full`.

This rule has a limit: in so full an event, a runner who lingers by a mat can lose their later readings there. At the start, they're then timed from the last one that was kept.

## Team names

Two names are one team if they differ only in case or in whitespace, wherever it is, and even if one has none. So `Road Runners`, `road RUNNERS` and `RoadRunners` score together. Whitespace is whatever Unicode counts as such, including tabs and no-break spaces. A runner's team is shown as they typed it, and an award shows the spelling of its fastest scorer.

Punctuation and accents tell teams apart, as in `Road-Runners` and `Róad Runners`. So does a zero-width space (U+200B), since Unicode doesn't count it as whitespace. Case follows no one language, so the Turkish `ı` and `İ` match neither `i` nor `I`. Nothing flags names that nearly match.

## How sure it is

The proofs are about the code that works out an answer from an event's runners, links and readings. They don't say that it always finishes, or how fast. Getting those inputs from a request or from the database, and saving or sending the answer, are only tested, apart from what's under "Proved of every route".

**Proved:**
- **Links.** No reading counts for two runners. Each runner is timed from all of their own readings, and no others. Finding a reading's runner, by its chip and that chip's period, is only tested.
- **Changes.** Each of the eleven kinds changes the entries, links and rulings as described above, and nothing else.
  - It's refused just when it makes no sense, as when it names an unknown bib. The reason that it gives is only tested.
  - A runner keeps their entry, ruling and readings unless the change names them, their bib or their chip.
  - Only a change to chips can leave a reading with no runner. Replacing a chip moves no reading from before the exchange.
  - Swapping the same two bibs twice restores every time, place and flag, if nothing else is read or corrected in between.
- **Edits.** An edit sets the fields that it has, for its runner, and no other detail of anyone's. Everyone keeps their id, course, bibs, chips, readings, ruling, time and flag.
- **Times.** Only readings since the gun count.
  - A time runs from the last start reading before the finish, or else from the gun, to the first finish reading.
  - A run has a problem just when its readings on the course are out of order, or too fast from the gun or from each other.
  - It's flagged just when it has a problem, skips a checkpoint or leaves its course. Which problems, checkpoints and splits are listed is only tested.
- **Places.** Every runner has one line in the results. A finisher's place is one more than the number who were faster on their course, and likewise within their gender and age group. Two ages share a group just when no group begins between them. A group's name, and the order of courses and of awards, are only tested.
- **Awards.** Each runner or team whose place earns an award gets it once, and nobody else gets one. A flag doesn't stop an award. A team is scored from its fastest finishers on a course, if it has enough. Which names are one team is only tested.
- **Rulings.** A disqualified runner has no time, place or award, and scores for no team. A runner with a hand time is placed by it. Flags come from the readings alone.
  - A person keeps their ruling until it's replaced or lifted, even if their entry is merged into another.
  - No change leaves a hand time that beats its course's fastest pace.
  - A lift changes no link. If a runner had no ruling, giving them one and lifting it restores every line of the results. A lift never brings back an earlier ruling, such as a hand time that a disqualification replaced.
- **What waits for a referee.** A correction waits if it would do any of these, going by the readings so far. That a harmless one doesn't wait is only tested.
  - Change an award.
  - Leave fewer runners with a time from their readings.
  - Make, change or lift a ruling, or name a runner who has one.
  - Give a runner a reading that's out of order or too fast, unless it already was so for them.
  - Give a runner a time that beats their course's fastest pace, unless they already had that time on that course.
- **Reviews.** A review lists exactly the awards that would differ, and the rulings, before and after, of those whom the correction names. No other ruling changes. It says exactly how many fewer finishers there would be.
  - It lists each problem that would be new to a runner, and all of a runner's problems if their ruling is lifted. It has at least one for each runner who would get a bad reading or time, as above, and none for anyone else.
  - It lists just the runners whom the correction names, with the details, bibs and chips that they have now.
  - An acceptance needs the digest of the review as it is at that moment. Two reviews only share a digest if their runners, problems, awards, rulings and lost finishers are the same, barring a collision of SHA-256. So a correction is only accepted while it names the same runners, and they have the details, bibs and chips that were shown. Their times can change meanwhile.
  - Nothing else spoils a digest, so long as a runner's bibs and chips are loaded in the same order. That they are is only tested.
  - The times that it shows, which problem it picks for a bad reading or time, and that its runners and rulings come once each and in order, are only tested.
- **Registration.** New runners are let in just when nobody already has their bibs or chips, and those chips haven't been read since the gun. They start with no time and no flag, and change nobody else's. That they change no award, and that they don't share a bib or a chip among themselves, are only tested.

**Proved of every route:**
- Entries, links and rulings are saved only once they've passed the checks above, on what the route loaded from that event while it had it locked. The compiler keeps other modules from writing them.
- A correction and a lookup (a runner's page, the results, the awards or a review) each take a lock against the other before they load readings, and a lookup saves nothing under it. That Postgres then keeps them apart, so that no lookup shows a reading that the correction missed, is only tested, on one copy of the server and on two.
- A request locks an event, loads all of it, or reads a page of a list, only in one of the server's limited places for such work (see "Who waits"). That those leave room for readings, and that every correction gets its turn, are only tested.

**Checked by the database on every write:** a reading can't be updated or deleted, a chip is on one bib and a bib on one runner, an account's key records one correction in an event, and a pending correction can be decided only once, by a referee's account.

**Only tested,** besides the above: the roles, and which tokens work; that the change and the digest that get checked are those that were sent; which readings are turned away; the results' filters; that two desks keep each other's edits; and that a correction is applied once despite retries, crashes and people acting at once. The server is also compared with a plain model, on generated ages, readings, rulings, edits and other corrections, on acceptances that come after the race has moved on, and on batches for an event that's nearly full.

**Size.** Results aren't stored, so a correction, even an edit of a name, or a request for results reads the whole event. On four cores that has taken from 0.6 to 3 s, depending on the machine, with 50,000 runners and 500,000 readings (test/marathon.py, whose default is 30,000 runners). At an event's quotas of 100,000 entries and 3,000,000 readings it has taken from 3 to 20 s, and the server used 2.4 GB (slow/largest.sh). With 100 checkpoints it took up to 27 s, which is close to the limit of 30 s on a request's CPU time.

A new race is as quick as an old one, with no upkeep of the database, because the migrations turn off Postgres's statistics on `event_id`. Leave them off. That's tested after 15 races of 20,000 runners (test/season.py), and after races of other sizes (test/histories.py). Both scripts need `psql`.

## Who waits

- **Readings** never wait their turn behind a correction, a list or a search. But a batch may share a core with one, even another event's, and is then held up while it computes, as any request there is. That has taken 0.3 s with 500,000 readings and 1.6 s with 2,500,000. A copy of the server that's sent only readings has no such pauses. Once an event is nearly full, its batches take turns with each other, for up to half a second each (slow/spare_chips.py).
- **Lookups** (a runner's page, the results, the awards and a review) wait for the correction or acceptance that's being worked out in their event, on any copy of the server. That's about as long as a request for results takes (see Size, above).
- **Lists** of runners, readings and corrections, with or without a filter, don't wait for their event's correction.
- **A correction or an acceptance** waits for the lookups that are already loading its event, which is no longer than that either. Lookups that come after it can't get ahead.
- **An event's corrections, edits, decisions and registrations** take turns, so the last of several waits for all the others. Each also lets the runners' pages that have queued on its copy go first. One that's still waiting after 2 minutes gets 503, has changed nothing, and can be sent again.

Each copy has 16 database connections (`SQL_POOL`), and keeps room for readings by running only so much else at once: four changes (one for each event), four runners' pages (two for each event), two requests for results or awards, two reviews and four lists, and no more than twelve of all those together. A lookup keeps its place while it waits for a correction. So those who queue behind it may wait for several corrections, and lookups in other events may be among them. A request for results, awards, a review or a list gets 503 if it has no place after a minute, and a runner's page after two.
