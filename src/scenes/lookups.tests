// What people see of a race while a correction is being worked out.
import sql
import tasks
import server/scenarios { Reply }
import /src/main { with_server }
import /src/roster { Reading }
import /src/samples { marathon_run, seen }
import ./helpers/bodies { swap_rivals, swap_spouses }
import ./helpers/caller { Caller }
import ./helpers/locks { after, behind_lock, bib_row }
import ./helpers/races { finish_swapped, open_marathon, open_rivals }

with main

test "readings that arrive while a correction is worked out count as later than it" {
  with_server(() => {
    crew = open_marathon()
    (swap, receipt) = behind_lock(bib_row(101), 3s, () => {
      tasks.all(
        () => crew.correct("k", swap_spouses),
        () => after(1s, () => crew.with_timeout(500ms).send(marathon_run("c1", 3h))),
      )
    })

    expect swap.text_at("status") == "applied" and receipt.int_at("added") == 4
    awards = crew.get("awards")
    expect awards.int_at("awards.size") == 1 and awards.text_at("awards.0.winner") == "Bo"
  })
}

// The lock stops `change` when it's been judged, and isn't yet saved. Meanwhile a reading is
// stored, and then these paths are asked for. Returns the change's reply, and theirs.
fn look_during(
  lock: sql.Statement,
  caller: Caller,
  reading: Reading,
  paths: [Str],
  change: fn() -> Reply,
) -> (Reply, List<Reply>) {
  (changed, receipt, looks) = behind_lock(lock, 5s, () => {
    tasks.all(
      change,
      () => after(1s, () => caller.with_timeout(500ms).send([reading])),
      () => after(2s, () => tasks.map(paths, path => caller.get(path))),
    )
  })

  expect receipt.int_at("added") == 1
  (changed, looks)
}

test "nobody sees a finisher whom a swap then replaces with no referee" {
  with_server(() => {
    crew = open_rivals()
    paths = ["runners/1", "runners/2", "results", "awards"]
    (swap, looks) = look_during(bib_row(1), crew, seen("a1", "finish", 3h), paths, () => {
      crew.correct("k", swap_rivals)
    })

    [ann, bea, results, awards] = looks else panic("each path has a reply")
    expect swap.text_at("status") == "applied"
    expect not ann.contains("time_ms") and bea.int_at("timing.time_ms") == (3h).ms()
    expect results.text_at("results.0.name") == "Bea" and results.int_at("results.0.place") == 1
    expect awards.int_at("awards.size") == 1 and awards.text_at("awards.0.winner") == "Bea"
  })
}

test "nobody sees a finisher whom an edit then moves to another group with no referee" {
  with_server(() => {
    crew = open_rivals()
    anns_row: sql.Statement = "select id from runner where id = 1 for no key update"
    (edited, looks) = look_during(anns_row, crew, seen("a1", "finish", 3h), ["awards"], () => {
      crew.amend("k", 1, `{"age":40}`)
    })

    expect edited.text_at("status") == "applied"
    expect looks[0].text_at("awards.0.category") == "female 40+"
  })
}

test "nobody sees awards that an acceptance then changes in a way that wasn't reviewed" {
  with_server(() => {
    referee = open_rivals()
    _ = referee.send([seen("a1", "finish", 3h)])
    expect referee.correct("k", swap_rivals).text_at("status") == "pending"
    shown = referee.review(1)
    finish = seen("b1", "finish", 190m)
    (decision, looks) =
      look_during(bib_row(1), referee, finish, ["awards"], () => { referee.accept(1, shown) })

    expect decision.text_at("status") == "accepted"
    expect [0, 1].map(at => looks[0].text_at("awards.{at}.winner")) == ["Bea", "Ann"]
  })
}

test "a review doesn't show an award that another correction then moves with no referee" {
  with_server(() => {
    crew = open_rivals()
    _ = crew.send([seen("stray", "finish", 170m)])
    assign = `{"type":"assign_chip","chip":"stray","bib":1}`
    expect crew.correct("held", assign).text_at("status") == "pending"
    finish = seen("a1", "finish", 3h)
    (swap, looks) = look_during(bib_row(1), crew, finish, ["corrections/1/review"], () => {
      crew.correct("k", swap_rivals)
    })

    expect swap.text_at("status") == "applied"
    expect looks[0].text_at("review.awards_withdrawn.0.winner") == "Bea"
  })
}

test "each lookup answers HEAD" {
  with_server(() => {
    (crew, _) = finish_swapped()
    for path in ["runners/1", "results", "awards", "corrections/1/review"] {
      reply = crew.call("HEAD", path)
      expect reply.status() == 200 and reply.body == ""
    }
  })
}
