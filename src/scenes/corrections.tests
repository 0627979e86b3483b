// Recording a correction, and recording it just once.
import error
import json
import tasks
import server/db { Db }
import server/scenarios { wait }
import server/test_db
import /src/main { with_server }
import /src/samples { after_gun, seen }
import ./helpers/bodies { entry, swap_spouses }
import ./helpers/caller { hire }
import ./helpers/races { open_marathon, run_all_but_fay }
import ./helpers/replies { refusal_of }

with main

test "a swap, a new chip and a drop to the half all apply at once during the race" {
  with_server(() => {
    crew = open_marathon()
    _ = crew.send([seen("c2", "start", 1m), seen("spare", "start", 2m), seen("spare", "10k", 1h)])
    for index, change in [
      swap_spouses,
      `{"type":"replace_chip","broken":"c2","spare":"spare","at":"2027-03-01T08:30:00Z"}`,
      `{"type":"change_course","runner_id":1,"course":"half"}`,
    ] {
      expect crew.correct("{index}", change).text_at("status") == "applied"
    }

    _ = crew.send([seen("c2", "finish", 100m), seen("spare", "finish", 121m)])
    award = crew.get("awards")
    expect award.text_at("awards.0.winner") == "Ann" and award.text_at("awards.0.course") == "half"
    expect award.int_at("awards.0.time_ms") == (2h).ms() and award.int_at("awards.size") == 1
    expect crew.get("readings").int_at("items.size") == 5
    expect crew.get("corrections/1").text_at("change.type") == "swap_bibs"
    expect crew.get("corrections?status=applied").int_at("items.size") == 3
  })
}

test "a merged entry gives up its bibs and readings, and its id isn't used again" {
  with_server(() => {
    crew = open_marathon()
    _ = crew.send([seen("c1", "start", 1m), seen("c2", "10k", 1h)])
    merge = `{"type":"merge_entries","keep":1,"duplicate":2}`
    expect crew.correct("first", merge).text_at("status") == "applied"
    expect crew.correct("second", merge).text_at("code") == "unknown_runner"
    expect crew.bibs_of(1) == "[101,102]"
    expect crew.get("runners/1").int_at("splits.size") == 2
    expect crew.get("runners/2").status() == 404
    expect crew.get("results").int_at("results.size") == 1
    expect crew.register([entry("Di", "female", 103, "c3")]).json_at("ids") == "[3]"
  })
}

test "an implausible correction waits, and changes nothing" {
  with_server(() => {
    crew = open_marathon()
    _ = crew.send([seen("c1", "start", 0s), seen("stray", "10k", 10m)])
    before = crew.get("runners/1").body
    held = crew.correct("k", `{"type":"assign_chip","chip":"stray","bib":101}`)
    expect held.text_at("status") == "pending" and held.json_at("was_implausible") == "true"
    expect crew.get("runners/1").body == before
  })
}

test "a chip that's assigned for a period counts from its first moment, and not at its last" {
  with_server(() => {
    crew = open_marathon()
    _ = crew.send([1h - 1us, 1h, 2h - 1us, 2h].map(elapsed => seen("stray", "10k", elapsed)))
    (since, until) = (`,"since":"2027-03-01T09:00:00Z"`, `,"until":"2027-03-01T11:00:00+01:00"`)
    assign = `{"type":"assign_chip","chip":"stray","bib":101`
    for index, (period, first, last) in [
      (since + until, 1h, 2h - 1us),
      (since + "", 1h, 2h),
      (until + "", 1h - 1us, 2h - 1us),
      ("", 1h - 1us, 2h),
    ] {
      expect crew.correct("{index}", assign + period + "}").text_at("status") == "applied"
      ann = crew.get("runners/1")
      expect ann.json_at("splits.0.first") == json.encode(after_gun(first))
      expect ann.json_at("splits.0.last") == json.encode(after_gun(last))
    }

    never_on = assign + since + since.replace("since", "until") + "}"
    expect crew.correct("empty", never_on).text_at("code") == "bad_period"
  })
}

test "a swap that's sent again isn't undone, whatever fails" {
  set_time_limit(5m)
  with_server(() => {
    crew = open_marathon()
    expect crew.post("corrections", `{"change":` + swap_spouses + "}").status() == 400
    _ = simulate(() => crew.correct("k", swap_spouses))

    // A transaction whose connection went silent keeps its key until Postgres ends it, after main's
    // `idle_transaction_timeout`. A repeat that comes sooner may be told to try again.
    wait(30s)
    expect crew.correct("k", swap_spouses).status() == 201
    expect crew.bibs_of(1) == "[102]" and crew.bibs_of(2) == "[101]"
    expect crew.count_corrections() == 1
  })
}

test "a swap that's sent again isn't undone, however much later" {
  later = each(1h, 25h, 24h * 400)
  with_server(() => {
    crew = open_marathon()
    first = crew.correct("k", swap_spouses).body
    wait(later)
    expect crew.correct("k", `{"type":"remove_chip","chip":"c1"}`).text_at("code") == "key_reused"
    expect tasks
      .map_index(3, _ => crew.correct("k", swap_spouses))
      .all(reply => reply.body == first)
    expect crew.bibs_of(1) == "[102]"

    // A key is its account's own.
    expect hire("dee", :crew).correct("k", swap_spouses).int_at("id") == 2
    with Db = test_db.of_scene() {
      expect db.execute("""
        insert into correction
          (event_id, change, status, was_implausible, changed_awards, recorded_by, key_hash)
        select event_id, change, status, false, false, recorded_by, key_hash from correction
        """) fails error.Error { .. }
    }
  })
}

test "a retry has to send the same bytes" {
  with_server(() => {
    referee = run_all_but_fay()
    swap = `{"type":"swap_bibs","a":4,"b":5}`
    first = referee.correct("k", swap)
    expect first.status() == 201
    expect refusal_of(referee.correct("k", `{"b":5,"a":4,"type":"swap_bibs"}`)) == "key_reused"

    again = referee.correct("k", swap)
    expect again.status() == 201 and again.body == first.body
    expect referee.count_corrections() == 1 and referee.time_of(5) == 2_760_000
  })
}

test "a key may be longer than a row of an index" {
  with_server(() => {
    key = List.filled_by(2000, n => "{n * n}").join("")
    expect open_marathon().correct(key, swap_spouses).status() == 201
  })
}

test "corrections that are made at once, while readings arrive, take turns" {
  with_server(() => {
    crew = open_marathon()
    statuses = tasks.map_index(6, i => {
      if i < 4 { return crew.correct("{i}", swap_spouses).status() }
      crew.send([seen("c{i - 3}", "start", 1m)]).status()
    })

    expect statuses == [201, 201, 201, 201, 200, 200]
    expect crew.bibs_of(1) == "[101]" and crew.bibs_of(2) == "[102]"
  })
}
