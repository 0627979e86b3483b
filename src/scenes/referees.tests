// A correction that waits, its review, and the referee's decision.
import error
import json
import tasks
import server/db { Db }
import server/test_db
import /src/main { with_server }
import /src/review { NewProblem, Review }
import /src/samples { after_gun, marathon_run, seen }
import /src/timing { Problem }
import ./helpers/bodies { cut_the_course, entry, ruling_on, swap_spouses }
import ./helpers/caller { Caller, admin, hire }
import ./helpers/races { finish_swapped, open_marathon, open_rivals, run_all_but_fay }
import ./helpers/replies { held_for }

with main

test "a referee sees the awards that a swap would change, and a second swap restores them" {
  with_server(() => {
    (crew, referee) = finish_swapped()
    original = (crew.get("results").body, crew.get("awards").json_at("awards"))
    shown = referee.review(1)
    expect shown.json_at("review.awards_withdrawn") == original.1
    expect referee.accept(1, shown).text_at("status") == "accepted"
    expect crew.get("awards").json_at("awards") == shown.json_at("review.awards_granted")
    expect crew.get("results").text_at("results.0.name") == "Bo"

    id = crew.correct("again", swap_spouses).int_at("id")
    expect referee.accept(id, referee.review(id)).status() == 200
    expect (crew.get("results").body, crew.get("awards").json_at("awards")) == original
  })
}

test "only a referee decides, and only once" {
  with_server(() => {
    (crew, referee) = finish_swapped()
    shown = referee.review(1)
    for other in [crew, admin(), hire("mat", :reader)] {
      expect other.accept(1, shown).status() == 403 and other.reject(1).status() == 403
    }

    with Db = test_db.of_scene() {
      expect db.execute(
        "update correction set status = 'accepted', decided_by = 2"
      ) fails error.Error { .. }
    }

    expect referee.reject(1).text_at("status") == "rejected"
    expect referee.accept(1, shown).text_at("code") == "not_pending"
    with Db = test_db.of_scene() {
      expect db.execute("update correction set status = 'accepted'") fails error.Error { .. }
    }

    expect crew.bibs_of(1) == "[101]"
  })
}

test "a referee has to look again if a new reading changes what's at stake" {
  with_server(() => {
    (crew, referee) = finish_swapped()
    stale = referee.review(1)
    _ = crew.send([seen("c2", "finish", 239m)])
    expect referee.accept(1, stale).text_at("code") == "review_changed"
    expect crew.bibs_of(1) == "[101]"
    expect referee.accept(1, referee.review(1)).status() == 200
  })
}

test "a referee has to look again if only the new problems have changed" {
  with_server(() => {
    (crew, referee) = (open_marathon(), hire("ref", :referee))
    _ = crew.send([seen("stray", "10k", 10m)])
    _ = crew.correct("k", `{"type":"assign_chip","chip":"stray","bib":101}`)
    stale = referee.review(1)
    _ = crew.send([seen("stray", "30k", 5m)])
    shown = referee.review(1)
    for (reply, problems) in [(stale, 1), (shown, 2)] {
      expect reply.int_at("review.new_problems.size") == problems
      expect reply.json_at("review.awards_withdrawn") == "[]"
      expect reply.json_at("review.awards_granted") == "[]"
    }

    expect referee.accept(1, stale).text_at("code") == "review_changed"
    expect crew.get("runners/1").int_at("splits.size") == 0
    expect referee.accept(1, shown).status() == 200
    expect crew.get("runners/1").int_at("timing.problems.size") == 2
  })
}

test "referees who accept one swap at once, or two copies of it, don't undo each other" {
  with_server(() => {
    (crew, referee) = finish_swapped()
    copy_id = crew.correct("the same swap", swap_spouses).int_at("id")
    shown = referee.review(1)
    statuses = tasks.map_index(3, i => referee.accept([1, 1, copy_id][i], shown).status())
    expect statuses.sorted() == [200, 409, 409] and crew.bibs_of(1) == "[102]"
  })
}

test "an implausible correction applies once it's accepted, and the runner stays flagged" {
  with_server(() => {
    (crew, referee) = (open_marathon(), hire("ref", :referee))
    _ = crew.send([seen("c1", "30k", 2h), seen("c1", "finish", 3h), seen("c2", "10k", 150m)])
    _ = crew.correct("merge", `{"type":"merge_entries","keep":1,"duplicate":2}`)
    _ = crew.correct("drop", `{"type":"change_course","runner_id":1,"course":"half"}`)
    _ = crew.correct("other merge", `{"type":"merge_entries","keep":2,"duplicate":1}`)
    shown = referee.review(1)
    expect shown.text_at("review.new_problems.0.problem.kind") == "out_of_order"
    expect referee.accept(1, shown).status() == 200
    expect crew.get("runners/1").int_at("timing.problems.size") == 1

    // What can no longer be done can still be rejected.
    expect referee.accept(3, shown).text_at("code") == "unknown_runner"
    expect referee.reject(3).status() == 200
    expect crew.get("corrections?status=pending").int_at("items.size") == 1
  })
}

test "a period that waits for a referee is kept, and leaves out a walk back over the start" {
  with_server(() => {
    (crew, referee) = (open_marathon(), hire("ref", :referee))
    _ = crew.send(marathon_run("c1", 3h) + [seen("c1", "start", 4h)])
    expect crew.get("awards").json_at("awards.0.is_flagged") == "true"
    until_finished = `{"type":"assign_chip","chip":"c1","bib":101,"until":"2027-03-01T11:30:00Z"}`
    expect crew.correct("k", until_finished).text_at("status") == "pending"
    expect referee.accept(1, referee.review(1)).status() == 200
    award = crew.get("awards")
    expect award.json_at("awards.0.is_flagged") == "false"
      and award.int_at("awards.0.time_ms") == (3h).ms()
    expect crew.get("readings").int_at("items.size") == 5
  })
}

test "a walk back over the start doesn't hide another reading that's out of order" {
  with_server(() => {
    (crew, referee) = (open_marathon(), hire("ref", :referee))
    _ = crew.register([entry("Di", "female", 103, "c3"), entry("Flo", "female", 104, "c4")])
    _ = crew.send(marathon_run("c3", 150m) + marathon_run("c4", 160m))
    _ = crew.send(marathon_run("c1", 5h) + [seen("c1", "start", 6h), seen("stray", "start", 100m)])

    // Ann passed 10k after 71 minutes, so she can't have started after 100. She wins nothing.
    held = crew.correct("k", `{"type":"assign_chip","chip":"stray","bib":101}`)
    expect held.text_at("status") == "pending" and held.json_at("was_implausible") == "true"
    expect crew.get("runners/1").int_at("timing.time_ms") == (5h).ms()

    shown = referee.review(1)
    expect shown.int_at("review.new_problems.size") == 1
    expect shown.text_at("review.new_problems.0.problem.kind") == "out_of_order"
    expect shown.json_at("review.new_problems.0.problem.left_at") == json.encode(after_gun(100m))
    expect referee.accept(1, shown).status() == 200
    expect crew.get("runners/1").int_at("timing.time_ms") == (200m).ms()
  })
}

test "an acceptance is saved whole or not at all, whatever fails" {
  set_time_limit(5m)
  with_server(() => {
    (crew, referee) = finish_swapped()
    shown = referee.review(1)
    reply = simulate(() => referee.accept(1, shown))
    is_accepted = crew.get("corrections/1").text_at("status") == "accepted"
    expect is_accepted or reply.end is not :status(200)
    expect (crew.bibs_of(1) == "[102]") == is_accepted
    expect referee.accept(1, shown).status() == if is_accepted { 409 } else { 200 }
    expect crew.bibs_of(1) == "[102]" and crew.bibs_of(2) == "[101]"
  })
}

// ## Impossible times

// Bea holds the only award. Ann is timed to a2's finish at 12:00, and a1 finishes at 13:00. She
// walked back over the start at this time, so all her readings are already at fault.
fn finish_twice(walked_back: Duration) -> Caller {
  referee = open_rivals(award_places: 1)
  expect referee.correct("a2", `{"type":"assign_chip","chip":"a2","bib":1}`).status() == 201
  ann = [("start", 0s), ("10k", 1h), ("30k", 3h), ("start", walked_back), ("finish", 5h)]
  _ = referee.send(ann.map(((checkpoint, elapsed)) => seen("a1", checkpoint, elapsed)))
  _ = referee.send([seen("a2", "finish", 4h), seen("b1", "start", 0s), seen("b1", "finish", 30s)])
  referee
}

const remove_a2: Str = `{"type":"remove_chip","chip":"a2"}`

test "removing a chip doesn't turn four hours into one minute with no referee" {
  with_server(() => {
    referee = finish_twice(walked_back: 299m)
    held = referee.correct("k", remove_a2)
    expect held.text_at("status") == "pending"
    expect held.json_at("was_implausible") == "true" and held.json_at("changed_awards") == "false"

    shown = referee.review(2)
    problem = Problem {
      kind: :impossible_pace,
      from: "start",
      to: "finish",
      meters: 42_195,
      left_at: after_gun(299m),
      reached_at: after_gun(5h),
    }

    expect json.decode<Review>(shown.json_at("review")).new_problems
      == [NewProblem { runner_id: 1, problem }]
    expect referee.time_of(1) == 14_400_000
    expect referee.accept(2, shown).status() == 200 and referee.time_of(1) == 60_000

    // Her own list has just the walk back, and she may keep the time that was accepted.
    ann = referee.get("runners/1")
    expect ann.int_at("timing.problems.size") == 1 and ann.text_at("timing.problems.0.to") == "10k"
    unread = `{"type":"assign_chip","chip":"unread","bib":1}`
    expect referee.correct("unread", unread).text_at("status") == "applied"
  })
}

test "a correction may leave exactly the fastest possible time, and none that's faster" {
  (walked_back, status, time) =
    each((194m + 30_750ms, "applied", 6_329_250), (194m + 30_751ms, "pending", 2_729_249))

  with_server(() => {
    referee = finish_twice(walked_back)
    expect referee.correct("k", remove_a2).text_at("status") == status
    expect referee.time_of(1) == time
  })
}

// ## Every reason at once

test "a merge can wait for all four reasons, and its review shows each" {
  with_server(() => {
    referee = run_all_but_fay()
    referee.carry_out(ruling_on(4, cut_the_course))
    _ = referee.send([seen("c4", "start", 50m)])
    id = held_for(referee.propose(`{"type":"merge_entries","keep":1,"duplicate":4}`), [
      "was_implausible", "changed_awards", "touched_ruling", "lost_finishers",
    ])

    reply = referee.review(id)
    shown = json.decode<Review>(reply.json_at("review"))
    referee.expect_runners(reply, [1, 4])
    expect shown.new_problems.map(each => (each.runner_id, each.problem.kind))
      == [(1, :out_of_order)]
    expect shown.awards_withdrawn.map(award => award.winner) == ["Ann"]
    expect shown.awards_granted.map(award => award.winner) == ["Bea"]
    expect shown.finishers_lost == 1

    // A referee may be holding this when the server is upgraded.
    expect reply.text_at("digest")
      == "75648e14eadc6334cf75816d2ee54dd1f37990ff1fc414777f3c305e1d427f52"
  })
}
