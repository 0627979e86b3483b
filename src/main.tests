// These tests run the real server beside an empty database, on a simulated network and clock.
import json
import keys { FakeKeys }
import tasks
import server/db { Schema }
import server/scenarios { Reply, TestClient, anonymous, as_user }
import server/test_db
import ./samples { city_marathon }

with scenarios

const admin_token: Str = "the admin's token for tests"

// The test database accepts any client, so its password is empty.
with Keys, KeyChecks =
  FakeKeys.with_keys([("DATABASE_URL", "".bytes), ("ADMIN_TOKEN", admin_token.bytes)])

fn with_server(scene: fn()) { test_db.run(main, database.Migrations.steps, scene) }

fn with_token(name: Str, token: Str) -> TestClient {
  as_user(name).with_header("authorization", "Bearer {token}")
}

fn admin() -> TestClient { with_token("admin", admin_token) }

fn hire(name: Str, role: Role) -> TestClient {
  id = admin()
    .post("/accounts", json.object().put("name", name).put("role", role).finish())
    .int_at("id")
  with_token(name, admin().post("/accounts/{id}/token", "").text_at("token"))
}

// ## Accounts and events

test "only an admin hands out tokens, and a new token ends the last one" {
  with_server(() => {
    crew = hire("cy", :crew)
    expect anonymous().post("/accounts/2/token", "").status() == 401
    expect crew.post("/accounts/2/token", "").status() == 403
    expect admin().post("/accounts/2/token", "").status() == 201
    expect crew.post("/accounts/2/token", "").status() == 401
  })
}

test "an event that makes no sense is refused" {
  with_server(() => {
    for (right, wrong) in [
      (`"meters": 0`, `"meters": 5`),
      (`"meters": 30000`, `"meters": 10000`),
      (`"30k"`, `"10k"`),
      (`"30k"`, `"30 k"`),
      (`"half"`, `"marathon"`),
      ("[30, 40]", "[40, 30]"),
      (`"team_size": 2`, `"team_size": 0`),
    ] {
      expect admin().post("/events", city_marathon.replace(right, wrong)).status() == 400
    }

    expect admin().post("/events", city_marathon).int_at("id") == 1
  })
}

// ## Runners

fn entry(name: Str, gender: Str, bib: Int, chip: Str, course: Str = "marathon") -> Text {
  json.object()
    .put("name", name)
    .put("gender", gender)
    .put("age", 35)
    .put("course", course)
    .put("bib", bib)
    .put("chips", [chip])
    .finish()
}

fn register(client: TestClient, entries: [Text]) -> Reply {
  client.post("/events/1/runners", `{"runners":[` + entries.join(",") + "]}")
}

// Sets up event 1, where Ann is runner 1 with bib 101 and chip c1, and Bo is runner 2 with bib 102
// and chip c2. Returns a member of its crew.
fn open_marathon() -> TestClient {
  crew = hire("cy", :crew)
  expect admin().post("/events", city_marathon).status() == 201
  spouses = [entry("Ann", "female", 101, "c1"), entry("Bo", "male", 102, "c2")]
  expect register(crew, spouses).json_at("ids") == "[1,2]"
  crew
}

test "a registration with a taken bib or chip, or an unknown course, adds nobody" {
  with_server(() => {
    crew = open_marathon()
    di = entry("Di", "female", 103, "c3")
    for (other, code) in [
      (entry("Ed", "male", 101, "c4"), "bib_taken"),
      (entry("Ed", "male", 103, "c4"), "bib_taken"),
      (entry("Ed", "male", 104, "c1"), "chip_taken"),
      (entry("Ed", "male", 104, "c3"), "chip_taken"),
      (entry("Ed", "male", 104, "c4", course: "ultra"), "unknown_course"),
    ] {
      expect register(crew, [di, other]).text_at("code") == code
    }

    expect crew.get("/events/1/runners").int_at("items.size") == 2
    expect crew.get("/events/1/runners?bib=102").text_at("items.0.name") == "Bo"
    expect crew.get("/events/2/runners").status() == 404
  })
}

test "desks that register at once get different ids, and only one gets a bib that both want" {
  with_server(() => {
    crew = open_marathon()
    statuses = tasks.map_index(3, i => {
      register(crew, [entry("Di", "female", [103, 103, 104][i], "d{i}")]).status()
    })

    expect statuses.sorted() == [201, 201, 409]
    expect crew.get("/events/1/runners").int_at("items.3.id") == 4
  })
}
