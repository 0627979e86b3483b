// The tests in scenes/ run the real server beside a new database, on a simulated network and clock.
// Each of their files says `with main`, to get these fakes.
import keys { FakeKeys }
import sql
import server/db { Schema }
import server/scenarios
import server/test_db

pub const admin_token: Str = "the admin's token for tests"

with scenarios

// The test database accepts any client, so its password is empty.
with Keys, KeyChecks =
  FakeKeys.with_keys([("DATABASE_URL", "".bytes), ("ADMIN_TOKEN", admin_token.bytes)])

pub fn with_server(scene: fn()) { test_db.run(main, database.Migrations.steps, scene) }

// The database has had just these migrations, and holds these rows. The server runs the rest.
pub fn with_old_database(migrations: [db.Step], rows: [sql.Sql], scene: fn()) {
  test_db.run(main, migrations, inserts: rows, scene)
}
