// These tests run the real server beside an empty database, on a simulated network and clock.
import json { Json }
import sql
import tasks
import server/access_test { Customer }
import server/db { Schema }
import server/request_search
import server/scenarios { Reply, TestClient, anonymous, as_user, kill, start, wait }
import server/test_db
import ./model { Model }
import ./samples { after_gun, city_marathon, marathon_run, seen }

with main

fn with_token(name: Str, token: Str) -> TestClient {
  as_user(name).with_header("authorization", "Bearer {token}")
}

fn admin() -> TestClient { with_token("admin", admin_token) }

fn hire(name: Str, role: Role) -> TestClient {
  id = admin()
    .post("/accounts", json.object().put("name", name).put("role", role).finish())
    .int_at("id")
  with_token(name, admin().post("/accounts/{id}/token", "").text_at("token"))
}

// ## Runners

fn entry(
  name: Str,
  gender: Str,
  bib: Int,
  chip: Str,
  course: Str = "marathon",
  age: Int = 35,
) -> Text {
  json.object()
    .put("name", name)
    .put("gender", gender)
    .put("age", age)
    .put("course", course)
    .put("bib", bib)
    .put("chips", [chip])
    .finish()
}

// ## Corrections

const swap_spouses: Str = `{"type":"swap_bibs","a":101,"b":102}`

fn correct(client: TestClient, key: Str, change: Str, event_id: Int = 1) -> Reply {
  client.with_header("idempotency-key", key)
    .post("/events/{event_id}/corrections", `{"change":` + change + "}")
}

// ## Rulings

const cut_the_course: Str = `{"type":"disqualify","reason":"Cut the course"}`

fn hand_time(time_ms: Int) -> Text {
  json.object().put("type", "set_time").put("reason", "Chip died").put("time_ms", time_ms).finish()
}

// Returns the change that gives a runner this ruling.
fn ruling_on(runner_id: Int, ruling: Str) -> Text {
  ruling.replace(`"reason"`, "\"runner_id\":{runner_id},\"reason\"")
}

fn lift(runner_id: Int) -> Text {
  ruling_on(runner_id, `{"type":"lift_ruling","reason":"Appeal"}`)
}

// ## Edits

fn amend(client: TestClient, key: Str, runner_id: Int, fields: Str, event_id: Int = 1) -> Reply {
  client.with_header("idempotency-key", key).patch("/events/{event_id}/runners/{runner_id}", fields)
}

// ## Against a plain model

fn as_json(fix: model.Fix) -> Text {
  of_type = json.object()
  fields = match fix {
    :swap_bibs(a, b) => of_type.put("type", "swap_bibs").put("a", 100 + a).put("b", 100 + b)
    :swap_chips(a, b) => of_type.put("type", "swap_chips").put("a", "c{a}").put("b", "c{b}")
    :replace_chip(broken, spare, hour) => of_type
      .put("type", "replace_chip")
      .put("broken", "c{broken}")
      .put("spare", "c{spare}")
      .put("at", after_gun(1h * hour))
    :assign_chip(chip, bib, since, until) => of_type
      .put("type", "assign_chip")
      .put("chip", "c{chip}")
      .put("bib", 100 + bib)
      .put("since", since.map(hour => after_gun(1h * hour)))
      .put("until", until.map(hour => after_gun(1h * hour)))
    :remove_chip(chip) => of_type.put("type", "remove_chip").put("chip", "c{chip}")
    :change_course(id, is_half) => of_type
      .put("type", "change_course")
      .put("runner_id", id)
      .put("course", if is_half { "half" } else { "marathon" })
    :merge_entries(keep, duplicate) =>
      of_type.put("type", "merge_entries").put("keep", keep).put("duplicate", duplicate)
    :rule(id, :disqualified) => return ruling_on(id, cut_the_course)
    :rule(id, :hours(hours)) => return ruling_on(id, hand_time(hours * 3_600_000))
    :lift_ruling(id) => return lift(id)
    :edit_runner(_, sent) => return fields_of(sent)
  }

  fields.finish()
}

fn fields_of(sent: model.Edit) -> Text {
  var fields = json.object()
  if sent.name is some(name) { fields = fields.put("name", name.name) }
  if sent.gender is some(gender) { fields = fields.put("gender", gender.name) }
  if sent.age is some(age) { fields = fields.put("age", age.years) }
  if sent.team is some(team) {
    fields = fields.put("team", team.map(each => "{each.spelling}"))
  }

  fields.finish()
}

// ## Every route

// Any hand time is possible on this course.
const dash: Str = `
  {"name": "dash", "fastest_pace": 1, "stops": [
    {"checkpoint": "start", "meters": 0},
    {"checkpoint": "finish", "meters": 1}
  ]}
  `

// A change of each type but an edit. They all name runner 3, or their bib or chip.
const every_type: List<model.Fix> = [
  :swap_bibs(3, 4),
  :swap_chips(3, 1),
  :replace_chip(3, 5, 1),
  :assign_chip(6, 3, 1, 2),
  :remove_chip(3),
  :change_course(3, true),
  :merge_entries(4, 3),
  :rule(3, :disqualified),
  :rule(3, :hours(3)),
  :lift_ruling(3),
]

fn approve_in(referee: TestClient, event: Str, id: Int) {
  digest = referee.get("{event}/corrections/{id}/review").text_at("digest")
  body = json.object().put("digest", digest).finish()
  expect referee.post("{event}/corrections/{id}/accept", body).status() == 200
}

// Sends each route a request that works, for the two tests below to copy and vary.
fn set_up_staff(name: Str) -> Customer {
  (referee, crew) = (hire("{name}'s referee", :referee), hire("{name}'s crew", :crew))
  mat = hire("{name}'s mat", :reader)
  setup = city_marathon.replace(`"courses": [`, `"courses": [` + dash + ",")
  event_id = admin().post("/events", setup).int_at("id")
  event = "/events/{event_id}"
  runners = [entry(name, "female", 101, "c1"), entry("{name}'s spouse", "male", 102, "c2")]
  _ = crew.post("{event}/runners", `{"runners":[` + runners.join(",") + "]}")
  _ = mat.post("{event}/readings", json.object().put("readings", marathon_run("c1", 3h)).finish())

  ids = ["a", "b", "c", "d"].map(key => {
    crew.with_header("idempotency-key", key)
      .post("{event}/corrections", `{"change":` + swap_spouses + "}")
      .int_at("id")
  })

  approve_in(referee, event, ids[0])
  _ = referee.post("{event}/corrections/{ids[1]}/reject", "")

  // The role test makes up a change of each type, which only works if what it names exists. It
  // swaps the chips "101" and "102", and any number that it needs is 73, even a hand time. Runner
  // 73 is added as a plain row, with a ruling that it can lift.
  late = [
    entry("{name}'s twin", "male", 103, "c3"),
    entry("{name}'s aunt", "female", 104, "101"),
    entry("{name}'s friend", "nonbinary", 105, "102"),
  ]

  expect crew.post("{event}/runners", `{"runners":[` + late.join(",") + "]}").status() == 201
  with Db = test_db.of_scene() {
    _ = db.execute("""
      insert into runner (event_id, id, name, gender, age, course, ruling)
      values ({event_id}, 73, {name}, 'male', 35, 'dash', {cut_the_course}::text::jsonb)
      """) catch _ {
      panic("the event has no runner 73 yet")
    }
  }

  // It finds other values by sending these again, so none may use up what it names. Once runner 3
  // is disqualified, they all stay pending.
  ruled = correct(crew, "ruling", ruling_on(3, cut_the_course), event_id).int_at("id")
  approve_in(referee, event, ruled)
  for fix in every_type {
    expect correct(crew, "{fix}", as_json(fix), event_id).text_at("status") == "pending"
  }

  // These give the search for 500s some changes that apply at once.
  for index, change in [
    as_json(:assign_chip(4, 4, 1, 3)),
    as_json(:replace_chip(4, 6, 2)),
    as_json(:remove_chip(6)),
    as_json(:change_course(4, true)),
    `{"type":"merge_entries","keep":4,"duplicate":5}`,
  ] {
    expect correct(crew, "{index}", change, event_id).text_at("status") == "applied"
  }

  expect amend(crew, "edit", 4, `{"age":36,"team":"Owls"}`, event_id).text_at("status") == "applied"
  for list in ["runners", "readings", "corrections"] {
    next = crew.get("{event}/{list}?limit=1").text_at("next")
    expect crew.get("{event}/{list}?after={next}").int_at("items.size") > 0
  }

  Customer {
    people: [referee, crew, mat],
    staff: [admin()],
    staff_only: ["/accounts/*"],
    refused: [
      (mat, "/events/* except /events/:event_id/readings"),
      (mat, "GET /events/:event_id/readings"),
      (referee, "POST /events"),
      (crew, "POST /events"),
      (crew, "POST /events/:event_id/corrections/:id/accept"),
      (crew, "POST /events/:event_id/corrections/:id/reject"),
    ],
  }
}

test "each route refuses the roles that it isn't for" {
  set_time_limit(5m)
  access_test.run(with_server, set_up_staff, [:shared("/*")])
}

// The test above only leaves a note if it can't make a type of change work. It always leaves one
// for `edit_runner`, which this route refuses.
test "the crew, a referee and an admin may record each type of change, and nobody else" {
  with_server(() => {
    customer = set_up_staff("Ann")
    clients = customer.staff + customer.people + [anonymous()]
    for fix in every_type {
      expect clients.map(client => correct(client, "again {fix}", as_json(fix)).status())
        == [201, 201, 201, 403, 401]
    }
  })
}

test "the crew, a referee and an admin may edit a runner, and nobody else" {
  with_server(() => {
    customer = set_up_staff("Ann")
    clients = customer.staff + customer.people + [anonymous()]
    expect clients.map(client => amend(client, "again", 2, `{"age":36}`).status())
      == [200, 200, 200, 403, 401]
  })
}

test "no request makes the server panic or answer 500" (seed: request_search.Seed) {
  set_time_limit(5m)
  request_search.run(with_server, seed, set_up_staff)
}
