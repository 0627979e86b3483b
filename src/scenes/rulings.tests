// Disqualifications and hand times.
import json
import tasks
import server/scenarios { kill, start }
import /src/main { with_server }
import /src/review { NewProblem, Review }
import /src/samples { after_gun, seen }
import /src/timing { Problem }
import ./helpers/bodies { cut_the_course, hand_time, lift, ruling_on }
import ./helpers/caller { Caller }
import ./helpers/races { Entrant, run_all_but_fay, run_race }
import ./helpers/replies { awards_at, held_for, refusal_of }

with main

// Returns a member of the crew, and a referee.
fn run_marathon() -> (Caller, Caller) {
  run_race("marathon", [
    Entrant { name: "Ann", team: "Owls", finish: 100m },
    Entrant { name: "Bea", team: "Foxes", at_30k: 120m, finish: 180m },
    Entrant { name: "Cat", team: "Foxes", at_30k: 130m, finish: 190m },
    Entrant { name: "Dee", team: "Owls", at_30k: 140m, finish: 200m },
    Entrant { name: "Eve", team: "Owls", at_30k: 150m, finish: 210m },
    Entrant { name: "Fay", at_30k: 115m },
    Entrant { name: "Gil", at_30k: 180m, finish: 270m },
  ])
}

test "a ruling is shown on its runner's page and line, and `ruled` changes no place" {
  with_server(() => {
    (crew, referee) = run_marathon()
    expect not crew.get("results").contains("ruling")
    referee.carry_out(ruling_on(1, cut_the_course))
    referee.carry_out(ruling_on(7, hand_time(16_000_000)))
    expect crew.get("runners/1").json_at("ruling") == cut_the_course
    expect crew.get("runners/7").json_at("ruling") == hand_time(16_000_000)
    expect not crew.get("runners/2").contains("ruling")
    expect crew.get("results").json_at("results.4.ruling") == hand_time(16_000_000)
    expect crew.placings("?ruled=true") == ["5 Gil 16000000", "Ann"]
    expect crew.placings("?ruled=true&flagged=true&course=marathon") == ["Ann"]
    expect crew.placings("?ruled=true&course=half").is_empty()
    expect crew.placings("?ruled=false") == crew.placings()
  })
}

test "a disqualification waits for a referee, and then moves the others up and rescores the team" {
  with_server(() => {
    (crew, referee) = run_marathon()
    original = crew.get("results").body
    id = held_for(crew.propose(ruling_on(1, cut_the_course)), ["changed_awards", "touched_ruling"])
    expect crew.get("results").body == original

    shown = referee.review(id)
    expect shown.json_at("review.rulings") == `[{"runner_id":1,"after":` + cut_the_course + "}]"
    expect shown.json_at("review.retimed") == "[]"
    expect awards_at(shown, "review.awards_withdrawn")
      == ["marathon female 30-39 1 [1] 6000000 true", "marathon teams 1 [1, 4] 18000000 true"]
    expect awards_at(shown, "review.awards_granted")
      == ["marathon female 30-39 1 [2] 10800000 false", "marathon teams 1 [2, 3] 22200000 false"]

    expect referee.accept(id, shown).status() == 200
    kill()
    start([])
    expect crew.placings() == [
      "1 Bea 10800000", "2 Cat 11400000", "3 Dee 12000000", "4 Eve 12600000", "5 Gil 16200000",
      "Ann", "Fay",
    ]
    expect crew.get("awards").json_at("awards") == shown.json_at("review.awards_granted")
    expect crew.placings("?flagged=true") == ["Ann"] and crew.placings("?ruled=true") == ["Ann"]
    expect crew.get("runners/1").json_at("ruling") == cut_the_course
    expect crew.time_of(1) == 6_000_000
  })
}

test "a lift shows the runner's problems afresh, and restores the results and the awards" {
  with_server(() => {
    (crew, referee) = run_marathon()
    original = (crew.get("results").body, crew.get("awards").body)
    referee.carry_out(ruling_on(1, cut_the_course))
    id = held_for(crew.propose(lift(1)), ["was_implausible", "changed_awards", "touched_ruling"])
    problem = Problem {
      kind: :impossible_pace,
      from: "start",
      to: "finish",
      meters: 42_195,
      left_at: after_gun(0s),
      reached_at: after_gun(100m),
    }

    shown = json.decode<Review>(referee.review(id).json_at("review"))
    expect shown.new_problems == [NewProblem { runner_id: 1, problem }] and shown.retimed.is_empty()
    referee.approve(id)
    expect (crew.get("results").body, crew.get("awards").body) == original
    expect refusal_of(crew.propose(lift(1))) == "no_ruling"

    // Neither another runner's lift, nor a ruling in place of her own, makes her problem new.
    referee.carry_out(ruling_on(1, cut_the_course))
    referee.carry_out(ruling_on(7, cut_the_course))
    _ = held_for(crew.propose(lift(7)), ["touched_ruling"])
    _ = held_for(crew.propose(ruling_on(1, hand_time(18_000_000))), ["touched_ruling"])
  })
}

test "a hand time counts in place of the readings, until it's lifted" {
  with_server(() => {
    (crew, referee) = run_marathon()
    referee.carry_out(ruling_on(1, cut_the_course))
    referee.carry_out(ruling_on(6, hand_time(10_800_000)))
    expect crew.placings()[..3] == ["1 Bea 10800000", "1 Fay 10800000", "3 Cat 11400000"]
    expect awards_at(crew.get("awards"), "awards")[..2] == [
      "marathon female 30-39 1 [2] 10800000 false",
      "marathon female 30-39 1 [6] 10800000 false",
    ]

    by_hand = crew.get("results").body
    _ = crew.send([seen("c6", "finish", 170m)])
    expect crew.get("results").body == by_hand
    expect crew.get("runners/6").int_at("timing.time_ms") == 10_200_000
    referee.carry_out(lift(6))
    expect crew.placings()[..2] == ["1 Fay 10200000", "2 Bea 10800000"]
  })
}

test "a lift doesn't bring back a hand time that a disqualification replaced" {
  with_server(() => {
    referee = run_all_but_fay()
    referee.carry_out(ruling_on(6, hand_time(3_000_000)))
    expect referee.placings()[5] == "6 Fay 3000000"
    referee.carry_out(ruling_on(6, cut_the_course))
    referee.carry_out(lift(6))
    expect referee.placings()[5] == "Fay" and referee.placings("?ruled=true").is_empty()
  })
}

test "a disqualification stays with the person, and whatever names her bib waits for a referee" {
  with_server(() => {
    (crew, referee) = run_marathon()
    referee.approve(held_for(crew.propose(ruling_on(7, cut_the_course)), ["touched_ruling"]))
    original = crew.get("results").body
    swap = `{"type":"swap_bibs","a":6,"b":7}`
    id = held_for(crew.propose(swap), ["touched_ruling"])
    expect referee.review(id).json_at("review.rulings")
      == `[{"runner_id":7,"before":` + cut_the_course + `,"after":` + cut_the_course + "}]"

    referee.approve(id)
    expect crew.placings()[5..] == ["6 Fay 16200000", "Gil"]
    expect crew.get("runners/7").json_at("ruling") == cut_the_course
    referee.carry_out(swap)
    expect crew.get("results").body == original

    assign = `{"type":"assign_chip","chip":"new","bib":7}`
    _ = held_for(crew.propose(assign), ["touched_ruling"])
    applied = crew.propose(assign.replace("7", "5"))
    expect applied.text_at("status") == "applied" and applied.json_at("touched_ruling") == "false"
  })
}

test "a ruling doesn't replace one that the referee wasn't shown" {
  with_server(() => {
    (crew, referee) = run_marathon()
    id = crew.propose(ruling_on(7, hand_time(16_000_000))).int_at("id")
    stale = referee.review(id)
    referee.carry_out(ruling_on(7, cut_the_course))
    expect refusal_of(referee.accept(id, stale)) == "review_changed"
    shown = referee.review(id)
    expect shown.json_at("review.rulings.0.before") == cut_the_course
    expect referee.accept(id, shown).status() == 200 and crew.placings()[5] == "6 Gil 16000000"
  })
}

fn merge_into_gil(duplicate: Int) -> Text {
  json.object().put("type", "merge_entries").put("keep", 7).put("duplicate", duplicate).finish()
}

test "a merge moves the duplicate's ruling to the entry that's kept" {
  with_server(() => {
    (crew, referee) = run_marathon()
    referee.carry_out(ruling_on(1, cut_the_course))
    id = held_for(crew.propose(merge_into_gil(1)), [
      "was_implausible", "touched_ruling", "lost_finishers",
    ])
    expect referee.review(id).json_at("review.rulings")
      == `[{"runner_id":1,"before":`
        + cut_the_course
        + `},{"runner_id":7,"after":`
        + cut_the_course
        + "}]"

    referee.approve(id)
    expect crew.placings("?ruled=true") == ["Gil"]
    expect crew.get("runners/7").json_at("ruling") == cut_the_course
    expect refusal_of(crew.propose(lift(1))) == "unknown_runner"
  })
}

test "two entries that both have a ruling aren't merged, and a merge that was waiting stays pending" {
  with_server(() => {
    (crew, referee) = run_marathon()
    referee.carry_out(ruling_on(1, cut_the_course))
    id = crew.propose(merge_into_gil(1)).int_at("id")
    stale = referee.review(id)
    referee.carry_out(ruling_on(7, hand_time(16_000_000)))
    for reply in [crew.propose(merge_into_gil(1)), referee.review(id), referee.accept(id, stale)] {
      expect refusal_of(reply) == "both_ruled"
    }

    expect crew.get("corrections/{id}").text_at("status") == "pending"
  })
}

test "no change leaves a hand time that beats its course's fastest pace" {
  with_server(() => {
    (crew, referee) = run_marathon()
    expect refusal_of(crew.propose(ruling_on(6, hand_time(6_329_249)))) == "impossible_time"
    id = held_for(crew.propose(ruling_on(6, hand_time(6_329_250))), ["touched_ruling"])
    expect referee.reject(id).status() == 200

    to_half = `{"type":"change_course","runner_id":6,"course":"half"}`
    expect crew.propose(to_half).text_at("status") == "applied"
    referee.carry_out(ruling_on(6, hand_time(6_000_000)))
    expect awards_at(crew.get("awards"), "awards")[0] == "half female 30-39 1 [6] 6000000 true"
    expect refusal_of(crew.propose(to_half.replace("half", "marathon"))) == "impossible_time"
    expect refusal_of(crew.propose(merge_into_gil(6))) == "impossible_time"
  })
}

test "of referees who accept different rulings on one runner at once, only one succeeds" {
  with_server(() => {
    (crew, referee) = run_marathon()
    rulings = [cut_the_course, hand_time(16_000_000), hand_time(17_000_000)]
    ids = rulings.map(ruling => crew.propose(ruling_on(7, ruling)).int_at("id"))
    reviews = ids.map(id => referee.review(id))
    statuses = tasks.map_index(3, i => referee.accept(ids[i], reviews[i]).status())
    expect statuses.sorted() == [200, 409, 409]
    winner = statuses.find(200) else panic("one was accepted")
    expect crew.get("runners/7").json_at("ruling") == rulings[winner]
  })
}

test "a ruling that's malformed or names nobody is refused, and only a referee accepts one" {
  with_server(() => {
    (crew, referee) = run_marathon()
    for change in [ruling_on(1, cut_the_course), ruling_on(1, hand_time(10_800_000)), lift(1)] {
      reason = `,"reason":` + json.quote(json.parse(change).at("reason").text())
      expect crew.propose(change.replace(reason, "")).status() == 400
      for bad in ["", "   ", "\u{a0}\n", "x".repeat(501)] {
        expect crew.propose(change.replace(reason, `,"reason":` + json.quote(bad))).status() == 400
      }

      expect refusal_of(crew.propose(change.replace(`"runner_id":1`, `"runner_id":99`)))
        == "unknown_runner"
    }

    for bad in ["0", "-1", "604800001", "10800000.5", `"10800000"`, "null"] {
      expect crew.propose(ruling_on(1, hand_time(777).replace("777", bad))).status() == 400
    }

    expect crew.propose(ruling_on(1, hand_time(10_800_000).replace("set_time", "disqualify")))
        .status()
      == 400
    expect crew.propose(ruling_on(1, cut_the_course.replace("Cut", `\u0000`))).status() == 400

    longest = hand_time(604_800_000).replace("Chip died", "🏃".repeat(500))
    id = held_for(referee.propose(ruling_on(7, longest)), ["touched_ruling"])
    expect crew.accept(id, crew.review(id)).status() == 403
    referee.approve(id)
    expect crew.get("runners/7").json_at("ruling") == longest
    _ = held_for(referee.propose(ruling_on(7, cut_the_course)), ["touched_ruling"])
  })
}
