// The server starts on a database that an older build wrote.
import sql
import server/db
import server/test_db
import /src/database
import /src/main { with_old_database }
import /src/samples { city_marathon }
import ./helpers/caller { hire, with_token }

with main

// The migrations that came before the first one whose statement has these words.
fn migrations_before(words: Str) -> List<db.Step> {
  steps = database.Migrations.steps
  first = steps.find_where(step => step.statement().with_placeholders().contains(words))
  copy steps[..(first else panic("no migration says that"))]
}

fn before_rulings() -> List<db.Step> { migrations_before("add ruling") }

// The build that had these kept statistics on `event_id`, and issued tokens for account 1.
fn before_statistics_were_off() -> List<db.Step> { migrations_before("set statistics 0") }

expect before_rulings().size == 14 and before_statistics_were_off().size == 16

// An event that an older build stored, where a correction waits to give Ann her chip.
const old_rows: [sql.Sql] = [
  "insert into account (name, role) values ('cy', 'crew')",
  """
    insert into event (setup) values ('\{"name": "Old", "starts_at": "2027-03-01T08:00:00Z",
      "courses": [\{"name": "5k", "stops": [
        \{"checkpoint": "start", "meters": 0}, \{"checkpoint": "finish", "meters": 5000}]}]}')
    """,
  "insert into runner values (1, 1, 'Ann', 'female', 35, null, '5k')",
  "insert into bib values (1, 1, 1)",
  "insert into reading values (1, 'c1', 'finish', '2027-03-01T08:20:00Z')",
  """
    insert into correction (event_id, change, status, was_implausible, changed_awards, recorded_by)
    values (1, '\{"type": "assign_chip", "chip": "c1", "bib": 1}', 'pending', false, true, 2)
    """,
]

test "an event from before rulings has none, and can still have a correction accepted, or an edit" {
  with_old_database(before_rulings(), old_rows, () => {
    referee = hire("ref", :referee)
    accepted = referee.accept(1, referee.review(1))
    expect accepted.json_at("touched_ruling") == "false"
      and accepted.json_at("lost_finishers") == "false"
    expect referee.placings() == ["1 Ann 1200000"] and referee.placings("?ruled=true").is_empty()
    expect referee.amend("k", 1, `{"age":36}`).text_at("status") == "applied"
    expect referee.details_of(1) == "Ann female 36 -"
  })
}

// test/histories.py begins with no tables, so it can't see this.
test "the statistics that an older build left on each event's size are dropped" {
  rows = old_rows + ["insert into chip values (1, 'c2', 1)", "analyze runner, bib, chip, reading"]
  with_old_database(before_statistics_were_off(), rows, () => {
    counts = test_db.rows("""
      select count(distinct tablename), count(*) filter (where attname = 'event_id') from pg_stats
      where tablename in ('runner', 'bib', 'chip', 'reading')
      """)

    expect counts == [["4", "0"]]
    expect hire("dee", :crew).get("readings?unlinked=true").text_at("items.0.chip") == "c1"
  })
}

test "a token that an older build issued for the first admin no longer works" {
  issued: [sql.Sql] = [
    "update account set token_hash = sha256('leaked') where id = 1",
    "insert into account (name, role, token_hash) values ('ada', 'admin', sha256('kept'))",
  ]

  with_old_database(before_statistics_were_off(), issued, () => {
    expect with_token("ada", "kept").post_event(city_marathon).status() == 201
    expect with_token("thief", "leaked").client.get("/events/1").status() == 401
  })
}
