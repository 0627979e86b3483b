// Who calls the server in a scene, and a method for each thing that they ask of it.
import json { Json }
import server/scenarios { Reply, TestClient, anonymous, as_user }
import /src/access { Role }
import /src/main { admin_token }
import /src/results { Standing }
import /src/roster { Gender, Reading }
import ./replies { team_awards_at }

// Someone who works on one event. That's the first that the scene sets up, until `in_event`.
pub data Caller { client: TestClient, event_id: Int = 1 }

pub fn with_token(name: Str, token: Str) -> Caller {
  Caller { client: as_user(name).with_header("authorization", "Bearer {token}") }
}

pub fn admin() -> Caller { with_token("admin", admin_token) }
pub fn stranger() -> Caller { Caller { client: anonymous() } }

pub fn hire(name: Str, role: Role) -> Caller {
  account = json.object().put("name", name).put("role", role).finish()
  id = admin().client.post("/accounts", account).int_at("id")
  with_token(name, admin().issue_token(id).text_at("token"))
}

// Returns its id.
pub fn add_event(setup: Str) -> Int {
  reply = admin().post_event(setup)
  expect reply.status() == 201
  reply.int_at("id")
}

pub fn Caller.in_event(self, event_id: Int) -> Caller { Caller { ..self, event_id } }

pub fn Caller.with_timeout(self, limit: Duration) -> Caller {
  Caller { ..self, client: @client.with_timeout(limit) }
}

// Each path is within the caller's event, as in "runners/1".
pub fn Caller.call(self, method: Str, path: Str, body: Str = "") -> Reply {
  @client.call(method, "/events/{@event_id}/{path}", body)
}

pub fn Caller.get(self, path: Str) -> Reply { @call("GET", path) }
pub fn Caller.post(self, path: Str, body: Str) -> Reply { @call("POST", path, body) }

// ## Accounts and events

pub fn Caller.issue_token(self, account_id: Int) -> Reply {
  @client.post("/accounts/{account_id}/token", "")
}

pub fn Caller.post_event(self, setup: Str) -> Reply { @client.post("/events", setup) }

// ## Runners and readings

pub fn Caller.register(self, entries: [Text]) -> Reply {
  @post("runners", `{"runners":[` + entries.join(",") + "]}")
}

pub fn Caller.bibs_of(self, runner_id: Int) -> Text { @get("runners/{runner_id}").json_at("bibs") }

pub fn Caller.send(self, readings: [Reading]) -> Reply {
  @post("readings", json.object().put("readings", readings).finish())
}

// Returns how many were added, repeated and turned away.
pub fn Caller.receipt_for(self, readings: [Reading]) -> [Int; 3] {
  reply = @send(readings)
  [reply.int_at("added"), reply.int_at("repeated"), reply.int_at("turned_away")]
}

// Returns the time that a runner's readings give.
pub fn Caller.time_of(self, runner_id: Int) -> Int {
  @get("runners/{runner_id}").int_at("timing.time_ms")
}

// ## Results

pub fn Caller.lines(self, query: Str = "") -> List<Standing> {
  json.decode<List<Standing>>(@get("results{query}").json_at("results"))
}

// Returns each line of the results, as "1 Bea 10800000", or as just a name if it has no place.
pub fn Caller.placings(self, query: Str = "") -> List<Text> {
  @lines(query).map(line => match (line.place, line.age_group_place, line.time_ms) {
    (none, none, none) => "{line.name}"
    else => "{line.place else 0} {line.name} {line.time_ms else 0}"
  })
}

data Person is Json { name: Text, gender: Gender, age: Int, team: Text? }

// Returns a runner's name, gender, age and team. Expects the list, their page and the results to
// agree on those.
pub fn Caller.details_of(self, runner_id: Int) -> Text {
  page = @get("runners/{runner_id}")
  runner = json.decode<Person>(page.json_at("runner"))
  listed = @get("runners?bib={page.int_at("bibs.0")}")
  expect json.decode<Person>(listed.json_at("items.0")) == runner

  Person { name, gender, age, team } = runner
  expect @lines().any(
    line => (line.runner_id, line.name, line.gender, line.team) == (runner_id, name, gender, team)
  )

  "{name} {gender} {age} {team else "-"}"
}

pub fn Caller.team_awards(self) -> List<Text> { team_awards_at(@get("awards"), "awards") }

// ## Corrections

pub fn Caller.correct(self, key: Str, change: Str) -> Reply {
  @with_key(key).post("corrections", `{"change":` + change + "}")
}

// Records a change under a key of its own.
pub fn Caller.propose(self, change: Str) -> Reply { @correct("{@count_corrections()}", change) }

pub fn Caller.amend(self, key: Str, runner_id: Int, fields: Str) -> Reply {
  @with_key(key).call("PATCH", "runners/{runner_id}", fields)
}

pub fn Caller.count_corrections(self) -> Int { @get("corrections").int_at("items.size") }

fn Caller.with_key(self, key: Str) -> Caller {
  Caller { ..self, client: @client.with_header("idempotency-key", key) }
}

// ## Referees

pub fn Caller.review(self, id: Int) -> Reply { @get("corrections/{id}/review") }

pub fn Caller.accept(self, id: Int, seen_review: Reply) -> Reply {
  body = json.object().put("digest", seen_review.text_at("digest")).finish()
  @post("corrections/{id}/accept", body)
}

pub fn Caller.reject(self, id: Int) -> Reply { @post("corrections/{id}/reject", "") }

// Accepts a correction on a new review.
pub fn Caller.approve(self, id: Int) {
  expect @accept(id, @review(id)).text_at("status") == "accepted"
}

pub fn Caller.carry_out(self, change: Str) { @approve(@propose(change).int_at("id")) }

// Expects a review to have just these runners, as their pages show them.
pub fn Caller.expect_runners(self, shown: Reply, ids: [Int]) {
  expect shown.int_at("review.runners.size") == ids.size
  for at, id in ids {
    page = @get("runners/{id}")
    for field in ["id", "runner", "bibs", "chips"] {
      expect shown.json_at("review.runners.{at}.{field}") == page.json_at(field)
    }
  }
}
