// Editing a runner's name, gender, age or team.
import json
import tasks
import server/scenarios { kill, start, wait }
import /src/awards { Award }
import /src/main { with_server }
import /src/review { Review }
import /src/samples { city_marathon, seen }
import ./helpers/bodies { cut_the_course, entry, hand_time, ruling_on }
import ./helpers/caller { Caller, add_event, hire }
import ./helpers/locks { after, behind_lock, event_row, statuses_of }
import ./helpers/races { Entrant, open_marathon, run_race }
import ./helpers/replies { held_for, refusal_of }

with main

// Returns a member of the crew, and a referee.
fn run_mixed_race() -> (Caller, Caller) {
  run_race("10k", [
    Entrant { name: "Ann", team: "Owls", finish: 40m },
    Entrant { name: "Bea", age: 45, team: "Owls", finish: 42m },
    Entrant { name: "Cal", gender: "male", team: "Foxes", finish: 44m },
    Entrant { name: "Dea", team: "Foxes", finish: 50m },
    Entrant { name: "Eve", finish: 55m },
    Entrant { name: "Fay" },
  ])
}

// Returns a runner's gender, age group and place in it.
fn group_of(caller: Caller, runner_id: Int) -> Text {
  line = caller.lines().first_where(each => each.runner_id == runner_id) else panic("no line")
  "{line.gender} {line.age_group} {line.age_group_place else 0}"
}

test "a new name is listed as a correction, shows everywhere, and outlasts a restart" {
  with_server(() => {
    (crew, _) = run_mixed_race()
    reply = crew.amend("k", 4, `{"name": "Dee"}`)
    expect reply.status() == 200 and reply.text_at("status") == "applied"
    expect reply.int_at("recorded_by") == 2
    expect reply.json_at("change") == `{"type":"edit_runner","runner_id":4,"name":"Dee"}`
    expect crew.get("corrections").json_at("items") == "[{reply.body}]"
    expect crew.details_of(4) == "Dee female 35 Foxes"
    expect crew.bibs_of(4) == "[4]" and crew.placings()[3] == "4 Dee 3000000"

    kill()
    start([])
    expect crew.details_of(4) == "Dee female 35 Foxes"
  })
}

test "a new age moves a runner to another group, and changes no overall place or time" {
  with_server(() => {
    (crew, _) = run_mixed_race()
    before = crew.placings()
    expect group_of(crew, 5) == "female 30-39 3"
    expect crew.amend("k", 4, `{"age": 40}`).text_at("status") == "applied"
    expect group_of(crew, 4) == "female 40-49 2" and group_of(crew, 5) == "female 30-39 2"
    expect crew.placings() == before
  })
}

test "a team that's left out stays, and one that's null goes" {
  with_server(() => {
    (crew, _) = run_mixed_race()
    _ = crew.amend("first", 5, `{"gender": "male", "team": "foxes"}`)
    expect group_of(crew, 5) == "male 30-39 2" and crew.details_of(5) == "Eve male 35 foxes"
    _ = crew.amend("second", 5, `{"age": 36}`)
    expect crew.details_of(5) == "Eve male 36 foxes"
    expect crew.amend("third", 5, `{"team": null}`).json_at("change")
      == `{"type":"edit_runner","runner_id":5,"team":null}`
    expect crew.details_of(5) == "Eve male 36 -"
  })
}

test "a runner who's edited on the course finishes in her new group" {
  with_server(() => {
    (crew, _) = run_mixed_race()
    _ = crew.amend("k", 6, `{"age": 45}`)
    _ = crew.send([seen("c6", "finish", 70m)])
    expect crew.placings()[5] == "6 Fay 4200000" and group_of(crew, 6) == "female 40-49 2"
  })
}

test "desks that edit one runner at once keep each other's fields, and a repeat is listed too" {
  with_server(() => {
    desks = [run_mixed_race().0, hire("di", :crew)]
    edits = [`{"name": "Evie"}`, `{"age": 36}`]
    expect behind_lock(event_row(desks[0]), 2s, () => {
      statuses_of(2, i => desks[i].amend("k", 5, edits[i]))
    }) == [200, 200]

    expect desks[0].details_of(5) == "Evie female 36 -"

    before = desks[0].lines()
    expect desks[1].amend("again", 5, edits[1]).status() == 200
    expect desks[0].details_of(5) == "Evie female 36 -" and desks[0].lines() == before
    expect desks[0].count_corrections() == 3
  })
}

test "an edit stays with the person through swaps" {
  with_server(() => {
    (crew, _) = run_mixed_race()
    _ = crew.amend("k", 4, `{"name": "Dee"}`)
    original = crew.get("results").body
    swap = `{"type":"swap_bibs","a":4,"b":5}`
    expect crew.propose(swap).text_at("status") == "applied"
    expect crew.details_of(4) == "Dee female 35 Foxes" and crew.placings()[4] == "5 Dee 3300000"
    expect crew.propose(swap).text_at("status") == "applied"
    expect crew.get("results").body == original
  })
}

test "an edit that's malformed, a reader's or of nobody changes nothing" {
  with_server(() => {
    (crew, evie) = (run_mixed_race().0, `{"name": "Evie"}`)
    too_long = json.quote("x".repeat(101))
    for bad in [
      `{}`,
      `{"age": 131}`,
      `{"name": " "}`,
      `{"name": null}`,
      `{"gender": "f"}`,
      `{"name": "Evie", "course": "10k"}`,
      `{"bib": 7}`,
      `{"age": 36, "runner_id": 4}`,
      `{"age": 36, "type": "edit_runner"}`,
      `{"age": 36, "gender": null}`,
      `{"name": "Evie", "age": null}`,
      `{"age": 36, "name": null}`,
      `{"age": 36, "course": null}`,
      `{"age": -1}`,
      `{"age": "36"}`,
      `{"age": 36.5}`,
      `{"team": ""}`,
      `{"name": "E\u0000"}`,
      `{"team": "O\u0000"}`,
      `{"name":` + too_long + "}",
      `{"team":` + too_long + "}",
      `[]`,
      `null`,
      "",
    ] {
      expect crew.amend("k", 5, bad).status() == 400
    }

    expect hire("mat", :reader).amend("k", 5, evie).status() == 403
    for nobody in [99, 0, 1_000_000_000] { expect crew.amend("k", nobody, evie).status() == 404 }
    expect crew.in_event(2).amend("k", 5, evie).status() == 404
    expect crew.details_of(5) == "Eve female 35 -" and crew.count_corrections() == 0

    _ = crew.propose(`{"type":"merge_entries","keep":5,"duplicate":6}`)
    expect crew.amend("k", 6, evie).status() == 404
    expect crew.details_of(5) == "Eve female 35 -" and crew.count_corrections() == 1
  })
}

test "an edit can't be posted as a correction" {
  with_server(() => {
    crew = open_marathon()
    expect crew.correct("k", `{"type":"edit_runner","runner_id":1,"age":40}`).status() == 400
    expect crew.count_corrections() == 0
  })
}

test "an edit that changes an award waits whole, and then does what the referee was shown" {
  (runner_id, fields, details) = each(
    (4, `{"name":"Dee","age":50}`, "Dee female 50 Foxes"),
    (5, `{"gender":"nonbinary"}`, "Eve nonbinary 35 -"),
    (1, `{"team":"Foxes"}`, "Ann female 35 Foxes"),
    (2, `{"team":null}`, "Bea female 45 -"),
    (1, `{"name":"Anne"}`, "Anne female 35 Owls"),
    (1, `{"team":"OWLS"}`, "Ann female 35 OWLS"),
  )

  with_server(() => {
    (crew, referee) = run_mixed_race()
    (lines, awards) = (crew.lines(), crew.get("awards").body)
    reply = crew.amend("k", runner_id, fields)
    id = held_for(reply, ["changed_awards"])
    expect reply.status() == 200
    expect crew.lines() == lines and crew.get("awards").body == awards

    shown = referee.review(id)
    expect shown.json_at("change") == reply.json_at("change")
    expect referee.accept(id, shown).status() == 200 and crew.details_of(runner_id) == details

    review = json.decode<Review>(shown.json_at("review"))
    held = json.parse(awards).at("awards").decode<List<Award>>()
    due = held.filter(award => not review.awards_withdrawn.has(award)) + review.awards_granted
    given = json.decode<List<Award>>(crew.get("awards").json_at("awards"))
    expect Set.of(given) == Set.of(due) and given != held and review.retimed.is_empty()
  })
}

test "a winner's edit applies at once if it leaves the awards as they are" {
  with_server(() => {
    (crew, _) = run_mixed_race()
    expect crew.amend("first", 1, `{"name":"Ann","age":39}`).text_at("status") == "applied"
    expect crew.amend("second", 2, `{"team":"o wls"}`).text_at("status") == "applied"
    expect crew.details_of(1) == "Ann female 39 Owls"
    expect crew.team_awards() == ["1 Owls [1, 2] 4920000"]
  })
}

test "an edit that's accepted keeps what was edited meanwhile, once the referee has seen that" {
  with_server(() => {
    (crew, referee) = run_mixed_race()
    id = held_for(crew.amend("older", 5, `{"age":50}`), ["changed_awards"])
    stale = referee.review(id)
    expect crew.amend("k", 5, `{"name":"Evie","age":36}`).text_at("status") == "applied"
    expect refusal_of(referee.accept(id, stale)) == "review_changed"
    referee.approve(id)
    expect crew.details_of(5) == "Evie female 50 -"
  })
}

test "an edit that was waiting stays pending if its runner is merged into another" {
  with_server(() => {
    (crew, referee) = run_mixed_race()
    id = held_for(crew.amend("k", 5, `{"age":50}`), ["changed_awards"])
    shown = referee.review(id)
    _ = crew.propose(`{"type":"merge_entries","keep":6,"duplicate":5}`)
    expect refusal_of(referee.accept(id, shown)) == "unknown_runner"
    expect referee.reject(id).status() == 200 and crew.details_of(6) == "Fay female 35 -"
  })
}

test "an edit of a runner who has a ruling waits for a referee, and keeps the ruling" {
  ruling = each("{cut_the_course}", hand_time(3_400_000))
  with_server(() => {
    (crew, referee) = run_mixed_race()
    referee.carry_out(ruling_on(5, ruling))
    id = held_for(crew.amend("k", 5, `{"name":"Evie"}`), ["touched_ruling"])
    expect crew.details_of(5) == "Eve female 35 -"
    referee.approve(id)
    expect crew.details_of(5) == "Evie female 35 -"
    expect crew.get("runners/5").json_at("ruling") == ruling
  })
}

test "an edit that's sent again doesn't undo a later one, however much later" {
  later = each(1h, 25h)
  with_server(() => {
    (crew, no_team) = (run_mixed_race().0, `{"age":36,"team":null}`)
    expect crew.call("PATCH", "runners/5", no_team).status() == 400
    first = crew.amend("k", 5, no_team).body
    _ = crew.amend("next", 5, `{"age":37,"team":"Owls"}`)
    wait(later)
    for reply in [
      crew.amend("k", 5, `{"age":36}`),
      crew.amend("k", 6, no_team),
      crew.correct("k", `{"type":"swap_bibs","a":4,"b":5}`),
    ] {
      expect refusal_of(reply) == "key_reused"
    }

    again = crew.amend("k", 5, no_team)
    expect again.status() == 200 and again.body == first
    expect crew.details_of(5) == "Eve female 37 Owls" and crew.count_corrections() == 2
  })
}

test "an edit changes no course, link or reading, and nobody in another event" {
  with_server(() => {
    crew = open_marathon()
    other = crew.in_event(add_event(city_marathon))
    _ = other.register([entry("Di", "female", 101, "c1")])
    _ = crew.send([seen("c1", "start", 0s), seen("c1", "10k", 1m)])
    pages = [(crew, "runners/1"), (crew, "runners/2"), (crew, "readings"), (other, "runners/1")]
    before = pages.map(((caller, path)) => caller.get(path).body)

    // The course changes while the edit waits for its turn.
    to_half = `{"type":"change_course","runner_id":1,"course":"half"}`
    statuses = behind_lock(
      event_row(crew),
      3s,
      () => tasks.all(
        () => crew.correct("drop", to_half).status(),
        () => after(1s, () => crew.amend("k", 1, `{"name":"Anne"}`).status()),
      ),
    )

    expect statuses == (201, 200)
    now = pages.map(((caller, path)) => caller.get(path).body)
    expect now[0] == before[0].replace("Ann", "Anne").replace("marathon", "half")
    expect now[1..] == before[1..]
  })
}
