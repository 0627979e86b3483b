// These tests run the real server beside an empty database, on a simulated network and clock.
import json
import keys { FakeKeys }
import server/db { Schema }
import server/scenarios { TestClient, anonymous, as_user }
import server/test_db

with scenarios

const admin_token: Str = "the admin's token for tests"

// The test database accepts any client, so its password is empty.
with Keys, KeyChecks =
  FakeKeys.with_keys([("DATABASE_URL", "".bytes), ("ADMIN_TOKEN", admin_token.bytes)])

fn with_server(scene: fn()) { test_db.run(main, database.Migrations.steps, scene) }

fn with_token(name: Str, token: Str) -> TestClient {
  as_user(name).with_header("authorization", "Bearer {token}")
}

fn admin() -> TestClient { with_token("admin", admin_token) }

fn hire(name: Str, role: Role) -> TestClient {
  id = admin()
    .post("/accounts", json.object().put("name", name).put("role", role).finish())
    .int_at("id")
  with_token(name, admin().post("/accounts/{id}/token", "").text_at("token"))
}

// ## Accounts and events

const city_marathon: Str = embed "city_marathon.json"

test "only an admin hands out tokens, and a new token ends the last one" {
  with_server(() => {
    crew = hire("cy", :crew)
    expect anonymous().post("/accounts/2/token", "").status() == 401
    expect crew.post("/accounts/2/token", "").status() == 403
    expect admin().post("/accounts/2/token", "").status() == 201
    expect crew.post("/accounts/2/token", "").status() == 401
  })
}

test "an event that makes no sense is refused" {
  with_server(() => {
    for (right, wrong) in [
      (`"meters": 0`, `"meters": 5`),
      (`"meters": 30000`, `"meters": 10000`),
      (`"30k"`, `"10k"`),
      (`"30k"`, `"30 k"`),
      (`"half"`, `"marathon"`),
      ("[30, 40]", "[40, 30]"),
      (`"team_size": 2`, `"team_size": 0`),
    ] {
      expect admin().post("/events", city_marathon.replace(right, wrong)).status() == 400
    }

    expect admin().post("/events", city_marathon).int_at("id") == 1
  })
}
