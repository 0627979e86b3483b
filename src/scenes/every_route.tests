// Who may use each route, and that no request breaks one.
import server/access_test { Customer }
import server/db { Db }
import server/request_search
import server/test_db
import /src/main { with_server }
import /src/model
import /src/samples { city_marathon, marathon_run }
import ./helpers/bodies { as_json, cut_the_course, entry, ruling_on, swap_spouses }
import ./helpers/caller { Caller, add_event, admin, hire, stranger }
import ./helpers/locks { after }

with main

// Any hand time is possible on this course.
const dash: Str = `
  {"name": "dash", "fastest_pace": 1, "stops": [
    {"checkpoint": "start", "meters": 0},
    {"checkpoint": "finish", "meters": 1}
  ]}
  `

// A change of each type but an edit. They all name runner 3, or their bib or chip.
const every_type: List<model.Fix> = [
  :swap_bibs(3, 4),
  :swap_chips(3, 1),
  :replace_chip(3, 5, 1),
  :assign_chip(6, 3, 1, 2),
  :remove_chip(3),
  :change_course(3, true),
  :merge_entries(4, 3),
  :rule(3, :disqualified),
  :rule(3, :hours(3)),
  :lift_ruling(3),
]

// Sets up an event, and sends each route a request that works, for the tests below to copy and
// vary.
fn set_up_staff(name: Str) -> Customer {
  setup = city_marathon.replace(`"courses": [`, `"courses": [` + dash + ",")
  event_id = add_event(setup)
  referee = hire("{name}'s referee", :referee).in_event(event_id)
  crew = hire("{name}'s crew", :crew).in_event(event_id)
  mat = hire("{name}'s mat", :reader).in_event(event_id)
  _ = crew.register([entry(name, "female", 101, "c1"), entry("{name}'s spouse", "male", 102, "c2")])
  _ = mat.send(marathon_run("c1", 3h))

  ids = ["a", "b", "c", "d"].map(key => crew.correct(key, swap_spouses).int_at("id"))
  referee.approve(ids[0])
  _ = referee.reject(ids[1])

  // The role test makes up a change of each type, which only works if what it names exists. It
  // swaps the chips "101" and "102", and any number that it needs is 73, even a hand time. Runner
  // 73 is added as a plain row, with a ruling that it can lift.
  late = [
    entry("{name}'s twin", "male", 103, "c3"),
    entry("{name}'s aunt", "female", 104, "101"),
    entry("{name}'s friend", "nonbinary", 105, "102"),
  ]

  expect crew.register(late).status() == 201
  with Db = test_db.of_scene() {
    _ = db.execute("""
      insert into runner (event_id, id, name, gender, age, course, ruling)
      values ({event_id}, 73, {name}, 'male', 35, 'dash', {cut_the_course}::text::jsonb)
      """) catch _ {
      panic("the event has no runner 73 yet")
    }
  }

  // It finds other values by sending these again, so none may use up what it names. Once runner 3
  // is disqualified, they all stay pending.
  ruled = crew.correct("ruling", ruling_on(3, cut_the_course)).int_at("id")
  referee.approve(ruled)
  for fix in every_type {
    expect crew.correct("{fix}", as_json(fix)).text_at("status") == "pending"
  }

  // These give the search for 500s some changes that apply at once.
  for index, change in [
    as_json(:assign_chip(4, 4, 1, 3)),
    as_json(:replace_chip(4, 6, 2)),
    as_json(:remove_chip(6)),
    as_json(:change_course(4, true)),
    `{"type":"merge_entries","keep":4,"duplicate":5}`,
  ] {
    expect crew.correct("{index}", change).text_at("status") == "applied"
  }

  expect crew.amend("edit", 4, `{"age":36,"team":"Owls"}`).text_at("status") == "applied"
  for list in ["runners", "readings", "corrections"] {
    next = crew.get("{list}?limit=1").text_at("next")
    expect crew.get("{list}?after={next}").int_at("items.size") > 0
  }

  Customer {
    people: [referee.client, crew.client, mat.client],
    staff: [admin().client],
    staff_only: ["/accounts/*"],
    refused: [
      (mat.client, "/events/* except /events/:event_id/readings"),
      (mat.client, "GET /events/:event_id/readings"),
      (referee.client, "POST /events"),
      (crew.client, "POST /events"),
      (crew.client, "POST /events/:event_id/corrections/:id/accept"),
      (crew.client, "POST /events/:event_id/corrections/:id/reject"),
    ],
  }
}

test "each route refuses the roles that it isn't for" {
  set_time_limit(5m)
  access_test.run(with_server, set_up_staff, [:shared("/*")])
}

// An admin, a referee, one of the crew, a reader and a stranger.
fn one_of_each_role() -> List<Caller> {
  customer = set_up_staff("Ann")
  (customer.staff + customer.people).map(client => Caller { client }) + [stranger()]
}

// The test above only leaves a note if it can't make a type of change work. It always leaves one
// for `edit_runner`, which this route refuses.
test "the crew, a referee and an admin may record each type of change, and nobody else" {
  with_server(() => {
    callers = one_of_each_role()
    for fix in every_type {
      expect callers.map(caller => caller.correct("again {fix}", as_json(fix)).status())
        == [201, 201, 201, 403, 401]
    }
  })
}

test "the crew, a referee and an admin may edit a runner, and nobody else" {
  with_server(() => {
    callers = one_of_each_role()
    expect callers.map(caller => caller.amend("again", 2, `{"age":36}`).status())
      == [200, 200, 200, 403, 401]
  })
}

test "no request makes the server panic or answer 500" (seed: request_search.Seed) {
  set_time_limit(5m)
  request_search.run(with_server, seed, set_up_staff)
}
