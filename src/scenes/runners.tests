// Registering runners, and listing them.
import tasks
import /src/main { with_server }
import /src/samples { marathon_run, seen }
import ./helpers/bodies { entry }
import ./helpers/caller { hire }
import ./helpers/locks { after }
import ./helpers/races { open_marathon, run_all_but_fay }

with main

test "a registration with a taken bib or chip, or an unknown course, adds nobody" {
  with_server(() => {
    crew = open_marathon()
    di = entry("Di", "female", 103, "c3")
    for (other, code) in [
      (entry("Ed", "male", 101, "c4"), "bib_taken"),
      (entry("Ed", "male", 103, "c4"), "bib_taken"),
      (entry("Ed", "male", 104, "c1"), "chip_taken"),
      (entry("Ed", "male", 104, "c3"), "chip_taken"),
      (entry("Ed", "male", 104, "c4", course: "ultra"), "unknown_course"),
    ] {
      expect crew.register([di, other]).text_at("code") == code
    }

    expect crew.get("runners").int_at("items.size") == 2
    expect crew.get("runners?bib=102").text_at("items.0.name") == "Bo"
    expect crew.in_event(2).get("runners").status() == 404
  })
}

test "a body may have 1 MiB, and not a byte more" {
  with_server(() => {
    referee = run_all_but_fay()
    body = `{"runners":[` + entry("Gil", "female", 7, "c7", course: "10k") + "]}"
    expect referee.post("runners", body.pad_end(1_048_577)).status() == 413
    expect referee.get("runners").int_at("items.size") == 6

    largest = referee.post("runners", body.pad_end(1_048_576))
    expect largest.status() == 201 and largest.json_at("ids") == "[7]"
  })
}

test "desks that register at once get different ids, and only one gets a bib that both want" {
  with_server(() => {
    crew = open_marathon()
    statuses = tasks.map_index(3, i => {
      crew.register([entry("Di", "female", [103, 103, 104][i], "d{i}")]).status()
    })

    expect statuses.sorted() == [201, 201, 409]
    expect crew.get("runners").int_at("items.3.id") == 4
  })
}

test "the list of runners has each one's details and bibs, in pages" {
  with_server(() => {
    crew = open_marathon()
    _ = crew.register([entry("Di", "female", 7, "c3", team: "Owls"), entry("Ed", "male", 8, "c4")])
    _ = crew.correct("k", `{"type":"merge_entries","keep":3,"duplicate":2}`)
    ann = `{"id":1,"name":"Ann","gender":"female","age":35,"course":"marathon","bibs":[101]}`
    di = `{"id":3,"name":"Di","gender":"female","age":35,"team":"Owls","course":"marathon","bibs":[7,102]}`
    first = crew.get("runners?limit=2")
    expect first.json_at("items") == "[{ann},{di}]"
    expect crew.get("runners?after={first.text_at("next")}").json_at("items.0.bibs") == "[8]"
    expect crew.get("runners?bib=102").json_at("items") == "[{di}]"
    expect crew.get("runners?bib=9").json_at("items") == "[]"
  })
}

test "a late entry can't bring a chip that's been read since the gun" {
  with_server(() => {
    crew = open_marathon()
    _ = crew.send([seen("tested", "start", -1h), seen("running", "start", 0s)])
    expect crew.register([entry("Di", "female", 103, "running")]).text_at("code")
      == "chip_already_read"
    expect crew.register([entry("Di", "female", 103, "tested")]).status() == 201
  })
}

test "one chip that's been read stops a whole registration, wherever it is in it" {
  with_server(() => {
    crew = open_marathon()
    _ = crew.send([seen("d1", "start", -1h), seen("e2", "start", -1h), seen("e2", "finish", 3h)])
    di = entry("Di", "female", 103, "d1")
    ed = entry("Ed", "male", 104, "e1")
    expect crew.register([di, ed.replace(`["e1"]`, `["e1","e2"]`)]).text_at("code")
      == "chip_already_read"
    expect crew.register([di, ed]).json_at("ids") == "[3,4]"
    expect crew.get("awards").json_at("awards") == "[]"
  })
}

test "a finisher's chip can't be registered to someone else, even once it's on no bib" {
  with_server(() => {
    (crew, referee) = (open_marathon(), hire("ref", :referee))
    _ = crew.send(marathon_run("c1", 3h))
    di = entry("Di", "female", 103, "c1")
    expect crew.register([di]).text_at("code") == "chip_taken"
    _ = crew.correct("k", `{"type":"remove_chip","chip":"c1"}`)
    expect referee.accept(1, referee.review(1)).status() == 200
    expect crew.register([di]).text_at("code") == "chip_already_read"
    expect crew.get("awards").json_at("awards") == "[]"
  })
}
