// Who is calling, and which rows they may reach. A statement takes each table from one of these
// functions. One timing company runs the service, so its people share all of its events.

import error
import json { Json }
import keys
import sql { Row }
import server/auth
import server/db { Tx }
import server/http { SignedIn, Staff }
import server/row_ids
import server/tables
import server/verbs
import ./event { Event }
import ./roster { Reading }

// ## Callers

// In order of rank, since the library knows a role by its number. A `reader` is the device at a
// checkpoint.
pub type Role = reader | crew | referee | admin
pub Role is Json
pub Role is Row

pub type Admin = Staff<Text>
pub type Crew = verbs.HasRole<Text, 1>  // Referees and admins may do what the crew does.

expect Int(Role.crew) == 1

// An admin outranks a referee, but doesn't decide for one.
pub check Referee { pub readonly account_id: Int }

pub Referee is verbs.Caller<Text> {
  checks = ["reader", "crew", "admin"]
  role = Int(Role.referee)
  fn admit(take by: SignedIn<Text>, _given: (), edit _tx: verbs.NoDatabase) -> Referee {
    if by.role != Int(Role.referee) { fail error.forbidden("Only a referee may do that.") }
    Referee { account_id: account_id(by) }
  }
}

// The first migration adds this account. Only ADMIN_TOKEN signs in as it.
pub const first_admin_id = 1

data TokenOwner is Row { id: Int, role: Role }

// The admin's token is a setting. Every other is stored, as its hash.
pub fn sign_in(request: http.SignInRequest, admin_token: keys.Key) -> auth.SignIn<Text> {
  proof = auth.verify_key("ADMIN_TOKEN", request.bearer(), admin_token) catch e {
    return auth.key_unavailable(e)
  }

  if proof is not none {
    return auth.by_proof_lookup(proof, _ => :found("{first_admin_id}", Int(Role.admin)))
  }

  auth.by_hash(request.bearer(), hash => {
    owner = Accounts.whole().find_by_token<TokenOwner>("token_hash", hash) else return :unknown

    // An older build may have issued one.
    if owner.id == first_admin_id { return :unknown }
    :found("{owner.id}", Int(owner.role))
  })
}

pub fn account_id(caller: SignedIn<Text>) -> Int {
  caller.id.to_int() else panic("sign_in gives each caller their account's id")
}

// ## Tables

pub type Accounts {}

Accounts is tables.OfMember {
  name = "account"
  member_column = "id"
}

pub fn accounts(admin: Admin) -> sql.Writable<Accounts, sql.Everyone> {
  Accounts.whole().for_staff(admin)
}

pub type Events {}

Events is tables.Shared {
  name = "event"
  fixed = ["setup"]
}

pub fn events_for_admin(_: Admin) -> sql.Writable<Events, sql.Everyone> { Events.rows() }

data EventRow is Row { id: Int, setup: json.AsText<Event> }

// An event that exists. Its rows are reached through this.
pub check OpenEvent { pub readonly id: Int, pub readonly setup: Event }

pub fn open_event(edit tx: Tx, id: Int) -> OpenEvent {
  found = error.found(tx.find<EventRow>(Events.rows(), id))
  OpenEvent { id, setup: found.setup.value }
}

// An event whose roster (its runners' details, links and rulings) nobody else can change until this
// transaction ends. Only this can write it, so what a handler has worked out from the roster is
// still true when it commits.
pub check LockedEvent { pub readonly event: OpenEvent }

pub fn lock_event(edit tx: Tx, id: Int) -> LockedEvent {
  found = error.found(tx.find_for_update<EventRow>(Events.rows(), id))
  LockedEvent { event: OpenEvent { id, setup: found.setup.value } }
}

// A correction and the lookups of its event keep each other out until their transactions end. It's
// an advisory lock because Postgres grants those in order, so that neither side can starve the
// other. With a row's lock, a steady stream of lookups would keep a correction waiting.
pub fn OpenEvent.hold_off_lookups(self, edit tx: Tx) {
  _ = tx.one<Text>("select pg_advisory_xact_lock(hashtextextended(current_schema(), {@id}))::text")
}

pub fn OpenEvent.hold_off_corrections(self, edit tx: Tx) {
  _ = tx.one<Text>(
    "select pg_advisory_xact_lock_shared(hashtextextended(current_schema(), {@id}))::text"
  )
}

pub type Runners {}
Runners is tables.Shared { name = "runner" }

// An entry that was merged into another keeps its row, so that its id is never used again.
pub fn OpenEvent.runners(self) -> sql.Rows<Runners> {
  Runners.rows().where("event_id = {@id} and not is_merged").read_only()
}

pub fn LockedEvent.runners(self) -> sql.Writable<Runners, sql.Everyone> {
  Runners.rows().restrict_to("event_id = {@event.id}")
}

pub type Bibs {}
Bibs is tables.Shared { name = "bib" }

pub fn OpenEvent.bibs(self) -> sql.Rows<Bibs> { Bibs.rows().where("event_id = {@id}").read_only() }

pub fn LockedEvent.bibs(self) -> sql.Writable<Bibs, sql.Everyone> {
  Bibs.rows().restrict_to("event_id = {@event.id}")
}

pub type Chips {}
Chips is tables.Shared { name = "chip" }

pub fn OpenEvent.chips(self) -> sql.Rows<Chips> {
  Chips.rows().where("event_id = {@id}").read_only()
}

pub fn LockedEvent.chips(self) -> sql.Writable<Chips, sql.Everyone> {
  Chips.rows().restrict_to("event_id = {@event.id}")
}

pub type Readings {}

Readings is tables.Shared {
  name = "reading"
  fixed = ["event_id", "chip", "checkpoint", "at"]
}

pub fn OpenEvent.readings(self) -> sql.Rows<Readings> {
  Readings.rows().where("event_id = {@id}").read_only()
}

data ReadingRow is Row { event_id: Int, reading: Reading }

// Stores those that are new, and returns how many that was. This is the only write to readings. It
// takes no lock on the event, so a batch doesn't queue behind corrections.
pub fn OpenEvent.add_readings(self, edit tx: Tx, readings: [Reading]) -> Int {
  var rows = readings.map(reading => ReadingRow { event_id: @id, reading })

  // In one order, so that batches which overlap can't deadlock.
  rows.sort_by(each => (each.reading.chip[..], each.reading.checkpoint[..], each.reading.at))
  tx.insert_all_new_and_count(Readings.rows(), "event_id, chip, checkpoint, at", rows)
}

pub type Tallies {}
Tallies is tables.Shared { name = "tally" }

pub fn OpenEvent.tally(self) -> sql.Writable<Tallies, sql.Everyone> {
  Tallies.rows().restrict_to("event_id = {@id}")
}

pub type Corrections {}

Corrections is tables.Shared {
  name = "correction"
  fixed = ["event_id", "change"]
}

pub Corrections is row_ids.Table {
  Key = Int
  fn column() -> row_ids.Column { Corrections.whole().ids_in("id") }
}

pub fn OpenEvent.corrections(self) -> sql.Rows<Corrections> {
  Corrections.rows().where("event_id = {@id}").read_only()
}

pub fn LockedEvent.corrections(self) -> sql.Writable<Corrections, sql.Everyone> {
  Corrections.rows().restrict_to("event_id = {@event.id}")
}
