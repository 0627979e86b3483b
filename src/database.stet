// The tables, and the rules that the database itself keeps.
import server/db
import server/db_rules
import server/idempotency_sql

pub type Migrations {}

// At startup the server runs any of these that it hasn't run before. To change a table, add a step
// at the end, and never edit one that has run.
pub Migrations is db.Schema {
  steps = [
    // Another app has another id, so neither starts on the other's database.
    db.app_id("aa0f41a5cc7a739c"),
    idempotency_sql.create_table,
    db.step(
      "create_account",
      """
        create table account (
          id bigserial primary key,
          name text not null,
          role text not null,
          token_hash bytea unique);
        insert into account (name, role) values ('admin', 'admin')
        """,
    ),
    db.step("create_event", "create table event (id bigserial primary key, setup jsonb not null)"),
    db.step(
      "create_roster",
      """
        create table runner (
          event_id bigint not null references event,
          id bigint not null,
          name text not null,
          gender text not null,
          age bigint not null,
          team text,
          course text not null,
          primary key (event_id, id));
        create table bib (
          event_id bigint not null,
          bib bigint not null,
          runner_id bigint not null,
          primary key (event_id, bib),
          foreign key (event_id, runner_id) references runner);
        create index bib_by_runner on bib (event_id, runner_id);
        create table chip (
          event_id bigint not null,
          chip text collate "C" not null,
          bib bigint not null,
          since timestamptz,
          until timestamptz,
          primary key (event_id, chip),
          foreign key (event_id, bib) references bib)
        """,
    ),
    db.step(
      "create_reading",
      """
        create table reading (
          event_id bigint not null references event,
          chip text collate "C" not null,
          checkpoint text collate "C" not null,
          at timestamptz not null,
          primary key (event_id, chip, checkpoint, at));
        create table tally (event_id bigint primary key references event, readings bigint not null)
        """,
    ),
    db_rules.on_update("reading_is_never_edited", "reading", "false"),
    db_rules.on_delete("reading_is_never_deleted", "reading", "false"),
    db.step("index_chip_by_bib", "create index chip_by_bib on chip (event_id, bib)"),
    db.step(
      "create_correction",
      """
        alter table runner add is_merged boolean not null default false;
        create table correction (
          id bigserial primary key,
          event_id bigint not null references event,
          change jsonb not null,
          status text not null,
          was_implausible boolean not null,
          changed_awards boolean not null,
          recorded_by bigint not null references account,
          recorded_at timestamptz not null default now(),
          decided_by bigint references account,
          decided_at timestamptz,
          constraint waits_if_it_has_to
            check ((status = 'applied') = not (was_implausible or changed_awards)),
          constraint decided_by_someone
            check ((status in ('accepted', 'rejected')) = (decided_by is not null)));
        create index correction_by_event on correction (event_id, id)
        """,
    ),
    db_rules.on_update("decision_is_final", "correction", "old.status = 'pending'"),
    db_rules.on_update(
      "referee_decides",
      "correction",
      "exists (select 1 from account where account.id = new.decided_by and role = 'referee')",
    ),
    db.step("add_correction_key", "alter table correction add key_hash text"),
    db.step(
      "index_correction_by_key",
      """
        create unique index concurrently if not exists correction_by_key
        on correction (event_id, recorded_by, key_hash)
        """,
    ),

    // An older build would give a disqualified runner their awards, so it must not start.
    db.step("add_runner_ruling", "alter table runner add ruling jsonb").block_rollback(),
    db.step(
      "add_correction_touched_ruling",
      """
        alter table correction
          add touched_ruling boolean not null default false,
          drop constraint waits_if_it_has_to,
          add constraint waits_if_it_has_to
            check ((status = 'applied') = not (was_implausible or changed_awards or touched_ruling))
        """,
    ),

    // The race that's being run is seldom in Postgres's statistics. It would take that for a race
    // of one row, and choose plans that scan all of it for each of its rows. With no statistics on
    // `event_id`, it plans alike for every event. Setting the same type drops those that it has.
    db.step(
      "no_statistics_on_runner_event",
      "alter table runner alter event_id type bigint, alter event_id set statistics 0",
    ),
    db.step(
      "no_statistics_on_bib_event",
      "alter table bib alter event_id type bigint, alter event_id set statistics 0",
    ),
    db.step(
      "no_statistics_on_chip_event",
      "alter table chip alter event_id type bigint, alter event_id set statistics 0",
    ),
    db.step(
      "no_statistics_on_reading_event",
      "alter table reading alter event_id type bigint, alter event_id set statistics 0",
    ),
    db.step(
      "add_correction_lost_finishers",
      """
        alter table correction
          add lost_finishers boolean not null default false,
          drop constraint waits_if_it_has_to,
          add constraint waits_if_it_has_to check ((status = 'applied')
            = not (was_implausible or changed_awards or touched_ruling or lost_finishers))
        """,
    ),
  ]
}
