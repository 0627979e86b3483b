// These tests run the real server beside an empty database, on a simulated network and clock.
import json { Json }
import sql
import tasks
import server/access_test { Customer }
import server/db { Schema }
import server/request_search
import server/scenarios { Reply, TestClient, anonymous, as_user, kill, start, wait }
import server/test_db
import ./awards { Award }
import ./model { Model }
import ./results { Standing }
import ./review { NewProblem, Review }
import ./roster { Gender, Reading, Ruling }
import ./samples { after_gun, city_marathon, marathon_run, seen }

with main

fn with_token(name: Str, token: Str) -> TestClient {
  as_user(name).with_header("authorization", "Bearer {token}")
}

fn admin() -> TestClient { with_token("admin", admin_token) }

fn hire(name: Str, role: Role) -> TestClient {
  id = admin()
    .post("/accounts", json.object().put("name", name).put("role", role).finish())
    .int_at("id")
  with_token(name, admin().post("/accounts/{id}/token", "").text_at("token"))
}

// ## Runners

fn entry(
  name: Str,
  gender: Str,
  bib: Int,
  chip: Str,
  course: Str = "marathon",
  age: Int = 35,
) -> Text {
  json.object()
    .put("name", name)
    .put("gender", gender)
    .put("age", age)
    .put("course", course)
    .put("bib", bib)
    .put("chips", [chip])
    .finish()
}

fn register(client: TestClient, entries: [Text]) -> Reply {
  client.post("/events/1/runners", `{"runners":[` + entries.join(",") + "]}")
}

// ## Readings

fn send(client: TestClient, readings: [Reading]) -> Reply {
  client.post("/events/1/readings", json.object().put("readings", readings).finish())
}

// ## Corrections

const swap_spouses: Str = `{"type":"swap_bibs","a":101,"b":102}`

fn correct(client: TestClient, key: Str, change: Str, event_id: Int = 1) -> Reply {
  client.with_header("idempotency-key", key)
    .post("/events/{event_id}/corrections", `{"change":` + change + "}")
}

// ## Referees

fn review_of(client: TestClient, id: Int) -> Reply {
  client.get("/events/1/corrections/{id}/review")
}

fn accept(client: TestClient, id: Int, seen_review: Reply) -> Reply {
  body = json.object().put("digest", seen_review.text_at("digest")).finish()
  client.post("/events/1/corrections/{id}/accept", body)
}

fn reject(client: TestClient, id: Int) -> Reply {
  client.post("/events/1/corrections/{id}/reject", "")
}

// ## Teams

fn with_team(runner: Str, team: Str) -> Text {
  runner.replace(`"age"`, `"team":` + json.quote(team) + `,"age"`)
}

// ## Rulings

const cut_the_course: Str = `{"type":"disqualify","reason":"Cut the course"}`

fn hand_time(time_ms: Int) -> Text {
  json.object().put("type", "set_time").put("reason", "Chip died").put("time_ms", time_ms).finish()
}

// Returns the change that gives a runner this ruling.
fn ruling_on(runner_id: Int, ruling: Str) -> Text {
  ruling.replace(`"reason"`, "\"runner_id\":{runner_id},\"reason\"")
}

fn lift(runner_id: Int) -> Text {
  ruling_on(runner_id, `{"type":"lift_ruling","reason":"Appeal"}`)
}

// ## Edits

fn amend(client: TestClient, key: Str, runner_id: Int, fields: Str, event_id: Int = 1) -> Reply {
  client.with_header("idempotency-key", key).patch("/events/{event_id}/runners/{runner_id}", fields)
}

fn lines_of(client: TestClient) -> List<Standing> {
  json.decode<List<Standing>>(client.get("/events/1/results").json_at("results"))
}

// ## Against a plain model

type Minute = Int where -10 <= it <= 300
type Checkpoint = Int where 0 <= it <= 3

type Step =
  | sighting(model.ChipId, Checkpoint, Minute)
  | whole_run(model.ChipId, model.Hour)
  | accepted(model.Fix)
  | rejected(model.Fix)

type Steps = List<Step> where it.size <= 14

fn as_json(fix: model.Fix) -> Text {
  of_type = json.object()
  fields = match fix {
    :swap_bibs(a, b) => of_type.put("type", "swap_bibs").put("a", 100 + a).put("b", 100 + b)
    :swap_chips(a, b) => of_type.put("type", "swap_chips").put("a", "c{a}").put("b", "c{b}")
    :replace_chip(broken, spare, hour) => of_type
      .put("type", "replace_chip")
      .put("broken", "c{broken}")
      .put("spare", "c{spare}")
      .put("at", after_gun(1h * hour))
    :assign_chip(chip, bib, since, until) => of_type
      .put("type", "assign_chip")
      .put("chip", "c{chip}")
      .put("bib", 100 + bib)
      .put("since", since.map(hour => after_gun(1h * hour)))
      .put("until", until.map(hour => after_gun(1h * hour)))
    :remove_chip(chip) => of_type.put("type", "remove_chip").put("chip", "c{chip}")
    :change_course(id, is_half) => of_type
      .put("type", "change_course")
      .put("runner_id", id)
      .put("course", if is_half { "half" } else { "marathon" })
    :merge_entries(keep, duplicate) =>
      of_type.put("type", "merge_entries").put("keep", keep).put("duplicate", duplicate)
    :rule(id, :disqualified) => return ruling_on(id, cut_the_course)
    :rule(id, :hours(hours)) => return ruling_on(id, hand_time(hours * 3_600_000))
    :lift_ruling(id) => return lift(id)
    :edit_runner(_, sent) => return fields_of(sent)
  }

  fields.finish()
}

fn fields_of(sent: model.Edit) -> Text {
  var fields = json.object()
  if sent.name is some(name) { fields = fields.put("name", name.name) }
  if sent.gender is some(gender) { fields = fields.put("gender", gender.name) }
  if sent.age is some(age) { fields = fields.put("age", age.years) }
  if sent.team is some(team) {
    fields = fields.put("team", team.map(each => "{each.spelling}"))
  }

  fields.finish()
}

// Expects the status that the model does.
fn send_fix(client: TestClient, plain: Model, key: Str, fix: model.Fix) -> Reply {
  is_possible = plain.fixed(fix) is not none
  if fix is :edit_runner(id, sent) {
    reply = amend(client, key, id, as_json(fix))
    expect reply.status() == if is_possible { 200 } else if sent.is_empty() { 400 } else { 404 }
    return reply
  }

  reply = correct(client, key, as_json(fix))
  expect reply.status() == if is_possible { 201 } else { 409 }
  reply
}

fn in_model(shown: Ruling?) -> model.Ruling? {
  match try shown {
    :disqualify(_) => :disqualified
    :set_time(hand) => :hours(hand.time_ms / 3_600_000)
  }
}

fn rulings_in(shown: Reply) -> List<(Int, model.Ruling?, model.Ruling?)> {
  json.decode<Review>(shown.json_at("review")).rulings
    .map(each => (Int(each.runner_id), in_model(each.before), in_model(each.after)))
}

// Expects a review to have just these runners, as their pages show them.
fn expect_runners(client: TestClient, shown: Reply, ids: [Int]) {
  expect shown.int_at("review.runners.size") == ids.size
  for at, id in ids {
    page = client.get("/events/1/runners/{id}")
    for field in ["id", "runner", "bibs", "chips"] {
      expect shown.json_at("review.runners.{at}.{field}") == page.json_at(field)
    }
  }
}

fn as_readings(reads: [model.Read]) -> List<Reading> {
  reads.map(each => seen("c{each.chip}", each.checkpoint, 1m * each.minute))
}

fn take_reads(mat: TestClient, edit plain: Model, reads: [model.Read]) {
  expect send(mat, as_readings(reads)).status() == 200
  plain.reads.extend(reads)
}

fn take_fix(referee: TestClient, edit plain: Model, key: Str, fix: model.Fix, accepts: Bool) {
  reply = send_fix(referee, plain, key, fix)
  next = plain.fixed(fix) else return

  // The model leaves open whether an implausible run that changes, but gets no new suspect read
  // or impossible time, has a new problem.
  has_new_problem = reply.json_at("was_implausible") == "true"
  implausible = next.entered.filter(id => not next.is_plausible(id))
  if implausible.any(
    id => not Set.of(plain.suspect_reads(id)).has_all(Set.of(next.suspect_reads(id)))
  ) {
    expect has_new_problem
  }

  if next.entered.any(id => next.has_new_impossible_time(plain, id)) { expect has_new_problem }
  if fix is :lift_ruling(id) {
    expect has_new_problem == implausible.has(id)
  } else if implausible.all(id => next.has_same_run(plain, id)) {
    expect not has_new_problem
  }

  rulings = plain.rulings_at_stake(fix, next)
  expect reply.json_at("touched_ruling") == "{not rulings.is_empty()}"
  lost = plain.finishers_lost(next)
  expect reply.json_at("lost_finishers") == "{lost > 0}"
  is_held = reply.text_at("status") == "pending"
  expect is_held
    == (has_new_problem or next.awards() != plain.awards() or not rulings.is_empty() or lost > 0)

  id = reply.int_at("id")
  if is_held {
    shown = review_of(referee, id)
    expect_runners(referee, shown, plain.entered.filter(each => plain.is_named(fix, each)))
    expect rulings_in(shown) == rulings and shown.int_at("review.finishers_lost") == lost
    decision = if accepts { accept(referee, id, shown) } else { reject(referee, id) }
    expect decision.status() == 200
  }

  if accepts or not is_held { plain = next }
}

fn expect_same(client: TestClient, plain: Model) {
  lines = lines_of(client)
  expect lines
      .map(line => {
        "{line.runner_id} {line.course} {line.time_ms else -1} {line.place else 0} {line.age_group_place else 0} {line.is_flagged}"
      })
      .sorted()
    == plain.results()

  expect lines
      .map(
        line => "{line.runner_id} {line.name} {line.gender} {line.age_group} {line.team else "-"}"
      )
      .sorted()
    == plain.details()

  expect lines.all(line => in_model(line.ruling) == plain.rulings[line.runner_id - 1])
  expect winners_at(client.get("/events/1/awards"), "awards") == plain.awards()
}

fn summary_of(award: Award) -> Text {
  "{award.course} {award.category} {award.place} {award.runner_ids} {award.time_ms} {award.is_flagged}"
}

// Like `awards_at`, with each winner's name.
fn winners_at(reply: Reply, path: Str) -> List<Text> {
  json.decode<List<Award>>(reply.json_at(path))
    .map(award => "{summary_of(award)} {award.winner}")
    .sorted()
}

// Sets up event 1 with the model's runners, and returns a referee.
fn open_like(plain: Model) -> TestClient {
  referee = hire("ref", :referee)
  _ = admin().post("/events", city_marathon)
  for index, team in plain.teams {
    (name, gender) = (plain.names[index].name, plain.genders[index].name)
    runner = entry(name, gender, 101 + index, "c{index + 1}", age: plain.ages[index].years)
    entered = if team is some(club) { with_team(runner, club.spelling) } else { runner }
    expect register(referee, [entered]).status() == 201
  }

  referee
}

fn take_step(referee: TestClient, edit plain: Model, key: Str, step: Step) {
  checkpoints = ["start", "10k", "30k", "finish"]
  match step {
    :sighting(chip, at, minute) =>
      take_reads(referee, edit plain, [model.Read { chip, checkpoint: checkpoints[at], minute }])
    :whole_run(chip, hours) => take_reads(referee, edit plain, [0, 1, 2, 3].map(at => {
      model.Read { chip, checkpoint: checkpoints[at], minute: (hours + 1) * [0, 15, 42, 60][at] }
    }))
    :accepted(fix) => take_fix(referee, edit plain, key, fix, accepts: true)
    :rejected(fix) => take_fix(referee, edit plain, key, fix, accepts: false)
  }
}

test "the server agrees with a plain model" (ages: [model.Age; 4], steps: Steps) {
  set_time_limit(5m)
  with_server(() => {
    var plain = Model { ages }
    referee = open_like(plain)
    for index, step in steps {
      take_step(referee, edit plain, "{index}", step)
      expect_same(referee, plain)
    }
  })
}

fn take_rulings(referee: TestClient, edit plain: Model, rulings: [model.Ruling?]) {
  for index, given in rulings {
    if given is some(ruling) {
      take_step(referee, edit plain, "ruling {index}", :accepted(:rule(index + 1, ruling)))
    }
  }
}

// The test above seldom has a ruling for a later step to meet.
test "the server agrees with the model once runners have finished and have rulings" (
  hours: [model.Hour; 4],
  rulings: [model.Ruling?; 4],
  fixes: [model.Fix; 6],
) {
  set_time_limit(5m)
  with_server(() => {
    var plain = Model { ages: [:thirty; 4] }
    referee = open_like(plain)
    for index, time in hours {
      take_step(referee, edit plain, "", :whole_run(index + 1, time))
    }

    take_rulings(referee, edit plain, rulings)
    for index, fix in fixes {
      take_step(referee, edit plain, "{index}", :accepted(fix))
      expect_same(referee, plain)
    }
  })
}

test "the server agrees with the model when finishers are edited" (
  ages: [model.Age; 4],
  hours: [model.Hour; 4],
  edits: [(model.Id, model.Edit, Bool); 6],
) {
  set_time_limit(5m)
  with_server(() => {
    var plain = Model { ages }
    referee = open_like(plain)
    for index, time in hours {
      take_step(referee, edit plain, "", :whole_run(index + 1, time))
    }

    for index, (id, sent, accepts) in edits {
      take_fix(referee, edit plain, "{index}", :edit_runner(id, sent), accepts)
      expect_same(referee, plain)
    }
  })
}

// The tests above seldom have a finisher who wins nothing. Here runners 3 and 4 are behind the two
// who do. Whatever waits is rejected, so that they keep their times.
test "the server agrees with the model when a correction may cost a finisher her time" (
  fixes: [model.Fix; 24],
) {
  set_time_limit(5m)
  with_server(() => {
    var plain = Model { ages: [:thirty; 4], genders: [:female; 4], teams: [none; 4] }
    referee = open_like(plain)
    for id in 1..=4 { take_step(referee, edit plain, "", :whole_run(id, id)) }
    for index, fix in fixes { take_step(referee, edit plain, "{index}", :rejected(fix)) }
    expect_same(referee, plain)
  })
}

type FewSteps = List<Step> where it.size <= 3

// The awards that would be withdrawn, and those that would be granted.
fn awards_at_stake(now: Model, next: Model) -> (List<Text>, List<Text>) {
  (held, due) = (now.awards(), next.awards())
  (held.filter(award => not due.has(award)), due.filter(award => not held.has(award)))
}

test "whatever happens after a review, accepting it moves just the awards that it showed, or none" (
  ages: [model.Age; 4],
  hours: [model.Hour; 4],
  rulings: [model.Ruling?; 2],
  fix: model.Fix,
  meanwhile: FewSteps,
) {
  set_time_limit(5m)
  with_server(() => {
    var plain = Model { ages }
    referee = open_like(plain)
    for index, time in hours {
      take_step(referee, edit plain, "", :whole_run(index + 1, time))
    }

    take_rulings(referee, edit plain, rulings)
    at_review = plain.fixed(fix) else return
    named = plain.runners_named(fix)
    recorded = send_fix(referee, plain, "first", fix)
    if recorded.text_at("status") != "pending" { return }
    shown = review_of(referee, recorded.int_at("id"))
    stakes =
      (winners_at(shown, "review.awards_withdrawn"), winners_at(shown, "review.awards_granted"))
    expect stakes == awards_at_stake(plain, at_review)

    for index, step in meanwhile { take_step(referee, edit plain, "{index}", step) }
    status = accept(referee, recorded.int_at("id"), shown).status()
    if plain.fixed(fix) is some(next)
        and plain.runners_named(fix) == named
        and awards_at_stake(plain, next) == stakes
        and plain.rulings_at_stake(fix, next) == rulings_in(shown)
        and plain.finishers_lost(next) == shown.int_at("review.finishers_lost") {
      // The model leaves open whether an implausible run has the same problems as it had.
      if at_review.is_all_plausible() and next.is_all_plausible() { expect status == 200 }
      if status == 200 { plain = next } else { expect status == 409 }
    } else {
      expect status == 409
    }

    expect_same(referee, plain)
  })
}

// ## Every route

// Any hand time is possible on this course.
const dash: Str = `
  {"name": "dash", "fastest_pace": 1, "stops": [
    {"checkpoint": "start", "meters": 0},
    {"checkpoint": "finish", "meters": 1}
  ]}
  `

// A change of each type but an edit. They all name runner 3, or their bib or chip.
const every_type: List<model.Fix> = [
  :swap_bibs(3, 4),
  :swap_chips(3, 1),
  :replace_chip(3, 5, 1),
  :assign_chip(6, 3, 1, 2),
  :remove_chip(3),
  :change_course(3, true),
  :merge_entries(4, 3),
  :rule(3, :disqualified),
  :rule(3, :hours(3)),
  :lift_ruling(3),
]

fn approve_in(referee: TestClient, event: Str, id: Int) {
  digest = referee.get("{event}/corrections/{id}/review").text_at("digest")
  body = json.object().put("digest", digest).finish()
  expect referee.post("{event}/corrections/{id}/accept", body).status() == 200
}

// Sends each route a request that works, for the two tests below to copy and vary.
fn set_up_staff(name: Str) -> Customer {
  (referee, crew) = (hire("{name}'s referee", :referee), hire("{name}'s crew", :crew))
  mat = hire("{name}'s mat", :reader)
  setup = city_marathon.replace(`"courses": [`, `"courses": [` + dash + ",")
  event_id = admin().post("/events", setup).int_at("id")
  event = "/events/{event_id}"
  runners = [entry(name, "female", 101, "c1"), entry("{name}'s spouse", "male", 102, "c2")]
  _ = crew.post("{event}/runners", `{"runners":[` + runners.join(",") + "]}")
  _ = mat.post("{event}/readings", json.object().put("readings", marathon_run("c1", 3h)).finish())

  ids = ["a", "b", "c", "d"].map(key => {
    crew.with_header("idempotency-key", key)
      .post("{event}/corrections", `{"change":` + swap_spouses + "}")
      .int_at("id")
  })

  approve_in(referee, event, ids[0])
  _ = referee.post("{event}/corrections/{ids[1]}/reject", "")

  // The role test makes up a change of each type, which only works if what it names exists. It
  // swaps the chips "101" and "102", and any number that it needs is 73, even a hand time. Runner
  // 73 is added as a plain row, with a ruling that it can lift.
  late = [
    entry("{name}'s twin", "male", 103, "c3"),
    entry("{name}'s aunt", "female", 104, "101"),
    entry("{name}'s friend", "nonbinary", 105, "102"),
  ]

  expect crew.post("{event}/runners", `{"runners":[` + late.join(",") + "]}").status() == 201
  with Db = test_db.of_scene() {
    _ = db.execute("""
      insert into runner (event_id, id, name, gender, age, course, ruling)
      values ({event_id}, 73, {name}, 'male', 35, 'dash', {cut_the_course}::text::jsonb)
      """) catch _ {
      panic("the event has no runner 73 yet")
    }
  }

  // It finds other values by sending these again, so none may use up what it names. Once runner 3
  // is disqualified, they all stay pending.
  ruled = correct(crew, "ruling", ruling_on(3, cut_the_course), event_id).int_at("id")
  approve_in(referee, event, ruled)
  for fix in every_type {
    expect correct(crew, "{fix}", as_json(fix), event_id).text_at("status") == "pending"
  }

  // These give the search for 500s some changes that apply at once.
  for index, change in [
    as_json(:assign_chip(4, 4, 1, 3)),
    as_json(:replace_chip(4, 6, 2)),
    as_json(:remove_chip(6)),
    as_json(:change_course(4, true)),
    `{"type":"merge_entries","keep":4,"duplicate":5}`,
  ] {
    expect correct(crew, "{index}", change, event_id).text_at("status") == "applied"
  }

  expect amend(crew, "edit", 4, `{"age":36,"team":"Owls"}`, event_id).text_at("status") == "applied"
  for list in ["runners", "readings", "corrections"] {
    next = crew.get("{event}/{list}?limit=1").text_at("next")
    expect crew.get("{event}/{list}?after={next}").int_at("items.size") > 0
  }

  Customer {
    people: [referee, crew, mat],
    staff: [admin()],
    staff_only: ["/accounts/*"],
    refused: [
      (mat, "/events/* except /events/:event_id/readings"),
      (mat, "GET /events/:event_id/readings"),
      (referee, "POST /events"),
      (crew, "POST /events"),
      (crew, "POST /events/:event_id/corrections/:id/accept"),
      (crew, "POST /events/:event_id/corrections/:id/reject"),
    ],
  }
}

test "each route refuses the roles that it isn't for" {
  set_time_limit(5m)
  access_test.run(with_server, set_up_staff, [:shared("/*")])
}

// The test above only leaves a note if it can't make a type of change work. It always leaves one
// for `edit_runner`, which this route refuses.
test "the crew, a referee and an admin may record each type of change, and nobody else" {
  with_server(() => {
    customer = set_up_staff("Ann")
    clients = customer.staff + customer.people + [anonymous()]
    for fix in every_type {
      expect clients.map(client => correct(client, "again {fix}", as_json(fix)).status())
        == [201, 201, 201, 403, 401]
    }
  })
}

test "the crew, a referee and an admin may edit a runner, and nobody else" {
  with_server(() => {
    customer = set_up_staff("Ann")
    clients = customer.staff + customer.people + [anonymous()]
    expect clients.map(client => amend(client, "again", 2, `{"age":36}`).status())
      == [200, 200, 200, 403, 401]
  })
}

test "no request makes the server panic or answer 500" (seed: request_search.Seed) {
  set_time_limit(5m)
  request_search.run(with_server, seed, set_up_staff)
}
