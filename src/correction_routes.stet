// The crew records corrections. Each is applied at once, or waits for a referee.
import codec
import error
import format { Flat }
import json { Json }
import sha256
import sql { Row }
import server/db { Page, Tx }
import server/http { Created }
import server/owned
import server/row
import server/row_ids { Id }
import server/verbs { Verbs }
import ./access { Corrections, Crew, LockedEvent, OpenEvent, Referee }
import ./change { Change, Details, Edit, Refusal }
import ./permit
import ./results { Race }
import ./review { Reasons, Review }
import ./roster { RunnerId }
import ./saved
import ./turns

pub fn add_routes(edit router: http.Router<Text>) {
  router.with(
    turns.listing,
    group => group.read("GET /events/:event_id/corrections", list_corrections),
  )
  router.query("GET /events/:event_id/corrections/:id", show_correction)
  router.with(turns.whole_event, group => {
    // A retried swap would undo the first, and a retried edit a later one, so a client has to say
    // which requests are retries.
    turns.change(edit group, "POST /events/:event_id/corrections", add_correction, key: :required)
    turns.change(edit group, "PATCH /events/:event_id/runners/:id", edit_runner, key: :required)
    turns.change(edit group, "POST /events/:event_id/corrections/:id/accept", accept)
  })

  router.with(turns.lookup, group => {
    group.write("GET HEAD /events/:event_id/corrections/:id/review", show_review)
  })

  turns.change(edit router, "POST /events/:event_id/corrections/:id/reject", reject)
}

// `applied` is without a referee, and `accepted` is by one.
type Status = applied | pending | accepted | rejected
Status is Json, Row

data Correction is Json, Row {
  id: Id<Corrections>,
  change: json.AsText<Change>,
  status: Status,
  reasons: Flat<Reasons>,  // As things stood when it was recorded.
  recorded_by: Int,
  recorded_at: Moment,
  decided_by: Int?,
  decided_at: Moment?,
}

// The change is part of this row, and has no id of its own.
Correction is row_ids.Searchable { skip change }

table explain(refusal: Refusal) -> error.Sentence {
  :unknown_bib     => "No runner has that bib."
  :unknown_chip    => "That chip isn't on a bib."
  :unknown_runner  => "The event has no such runner, or their entry was merged into another."
  :unknown_course  => "The event has no such course."
  :named_twice     => "It names the same one twice."
  :chip_taken      => "The spare chip is already on a bib."
  :bad_period      => "The chip wouldn't be on the bib at that time."
  :no_ruling       => "That runner has no ruling to lift."
  :both_ruled      => "Both entries have a ruling. Lift one of them first."
  :impossible_time => "It would leave a hand time that beats its course's fastest pace."
}

fn refuse(refusal: Refusal) -> error.Error { error.conflict(explain(refusal), code: "{refusal}") }

type NotAnEdit = Change where it is not :edit_runner(_), "can't be an edit, which has its own route"
data NewCorrection is Json { change: NotAnEdit }
data Sent is http.Header { idempotency_key: Text }

fn add_correction(
  crew: Crew,
  edit tx: Tx,
  event_id: Int,
  sent: Sent,
  new: NewCorrection,
) -> Created<Correction> {
  Created(record(crew, edit tx, event_id, sent, new.change) catch Refusal(refusal) {
    fail refuse(refusal)
  })
}

type SomeDetails = Details where it != Details {}, "must have a name, a gender, an age or a team"

fn edit_runner(
  crew: Crew,
  edit tx: Tx,
  event_id: Int,
  id: RunnerId,
  sent: Sent,
  details: SomeDetails,
) -> Correction {
  proposed: Change = :edit_runner(Edit { runner_id: id, details: Flat(details) })

  // An edit is only refused if there's no such runner.
  record(crew, edit tx, event_id, sent, proposed) catch Refusal(_) { fail error.not_found() }
}

fn record(crew: Crew, edit tx: Tx, event_id: Int, sent: Sent, proposed: Change) -> Correction {
  locked = access.lock_event(edit tx, event_id)
  key = key_of(crew, sent)
  if find_by_key(edit tx, locked, key) is some(first) {
    if first.change.value == proposed { return first }
    fail error.conflict("That key was used for another correction.", code: "key_reused")
  }

  (status, reasons) = apply_or_hold(edit tx, locked, proposed)
  change = json.AsText(proposed)
  tx.insert(locked.corrections(), NewEntry { event_id, change, status, reasons, key })
  row.required(find_by_key(edit tx, locked, key))
}

data NewEntry is Row {
  event_id: Int,
  change: json.AsText<Change>,
  status: Status,
  reasons: Reasons,
  key: Key,
}

// The library forgets an idempotency key after a day, so a correction keeps its own. It's hashed,
// since it may be too long for an index.
data Key is Row { recorded_by: Int, key_hash: Text }

fn key_of(crew: Crew, sent: Sent) -> Key {
  Key {
    recorded_by: access.account_id(crew.caller),
    key_hash: codec.hex(sha256.sha256(sent.idempotency_key)),
  }
}

fn find_by_key(edit tx: Tx, locked: LockedEvent, key: Key) -> Correction? {
  tx.one<Correction>("""
    select * from {locked.corrections()}
    where recorded_by = {key.recorded_by} and key_hash = {key.key_hash}
    """)
}

// Saves the change, unless it needs a referee.
fn apply_or_hold(edit tx: Tx, locked: LockedEvent, proposed: Change) -> (Status, Reasons) {
  race = saved.load_locked(edit tx, locked)
  match permit.without_referee(race, proposed) {
    :allowed(allowed) => {
      saved.save_roster(edit tx, locked, allowed)
      (:applied, Reasons {})
    }
    :held(review) => (:pending, review.reasons())
  }
}

data Filter is http.Query { status: Status? = none }

fn list_corrections(
  _: Crew,
  event_id: Int,
  filter: Filter,
  paging: owned.Wanted<1000>,
) -> Page<Correction> {
  turns.search(event_id, (tx, event) => {
    var rows = event.corrections()
    if filter.status is some(status) { rows = rows.where("status = {status}") }
    tx.page<Correction>(rows, "id", paging.page())
  })
}

fn show_correction(_: Crew, edit tx: Tx, event_id: Int, id: Int) -> Correction {
  rows = access.open_event(edit tx, event_id).corrections()
  error.found(tx.find<Correction>(rows, id))
}

// ## Referees

fn pending_change(edit tx: Tx, event: OpenEvent, id: Int) -> Change {
  correction = error.found(tx.find<Correction>(event.corrections(), id))
  if correction.status != :pending {
    fail error.conflict("That correction isn't waiting for a referee.", code: "not_pending")
  }

  correction.change.value
}

data ReviewView is Json { change: Change, review: Review, digest: Text }

// Readings and other corrections keep arriving, so this is worked out afresh each time.
fn show_review(_: Crew, request: http.Request, event_id: Int, id: Int) -> ReviewView {
  turns.review(request, event_id, (tx, event) => pending_change(edit tx, event, id), view_review)
}

fn view_review(race: Race, proposed: Change) -> ReviewView {
  corrected = change.corrected(race.event, race.roster, proposed) catch refusal {
    fail refuse(refusal)
  }

  effects = review.review(race, proposed, corrected)
  ReviewView { change: proposed, digest: effects.digest(), review: effects }
}

data Acceptance is Json { digest: Text }

fn accept(referee: Referee, edit tx: Tx, event_id: Int, id: Int, seen: Acceptance) -> Correction {
  locked = access.lock_event(edit tx, event_id)
  proposed = pending_change(edit tx, locked.event, id)
  race = saved.load_locked(edit tx, locked)
  judged = permit.by_referee(referee, race, proposed, seen.digest) catch refusal {
    fail refuse(refusal)
  }

  allowed = judged else fail error.conflict(
    "That isn't what this correction would do now. Read its review again.",
    code: "review_changed",
  )

  saved.save_roster(edit tx, locked, allowed)
  decide(referee, edit tx, locked, id, :accepted)
}

fn reject(referee: Referee, edit tx: Tx, event_id: Int, id: Int) -> Correction {
  locked = access.lock_event(edit tx, event_id)
  _ = pending_change(edit tx, locked.event, id)
  decide(referee, edit tx, locked, id, :rejected)
}

fn decide(
  referee: Referee,
  edit tx: Tx,
  locked: LockedEvent,
  id: Int,
  status: Status,
) -> Correction {
  row.required(tx.execute_one<Correction>("""
    update {locked.corrections()}
    set status = {status}, decided_by = {referee.account_id}, decided_at = now()
    where id = {id} returning *
    """))
}
