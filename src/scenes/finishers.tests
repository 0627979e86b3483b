// A correction that would leave fewer runners with a time.
import /src/main { with_server }
import /src/samples { seen }
import ./helpers/bodies { cut_the_course, ruling_on }
import ./helpers/races { run_all_but_fay }
import ./helpers/replies { held_for, refusal_of }

with main

const replace_c4: Str =
  `{"type":"replace_chip","broken":"c4","spare":"s","at":"2027-03-01T08:20:00Z"}`

const replace_c6: Str =
  `{"type":"replace_chip","broken":"c6","spare":"s","at":"2027-03-01T08:20:00Z"}`

test "a correction that would leave a finisher fewer waits for a referee, who is shown that" {
  change = each(
    replace_c4,
    `{"type":"assign_chip","chip":"c4","bib":5,"since":"2027-03-01T09:00:00Z"}`,
    `{"type":"remove_chip","chip":"c4"}`,
    `{"type":"merge_entries","keep":5,"duplicate":4}`,
    `{"type":"change_course","runner_id":4,"course":"5k"}`,
  )

  with_server(() => {
    referee = run_all_but_fay()
    lines = referee.lines()
    id = held_for(referee.propose(change), ["lost_finishers"])
    expect referee.review(id).int_at("review.finishers_lost") == 1
    expect referee.lines() == lines

    referee.approve(id)
    expect referee.get("corrections/{id}").json_at("lost_finishers") == "true"
    if change == replace_c4 {
      expect referee.placings()[3..] == ["4 Eve 2880000", "Dea", "Fay"]
    }
  })
}

test "a correction that passes a time to a runner who had none, or takes none, applies at once" {
  (change, last_lines) = each(
    (`{"type":"swap_bibs","a":4,"b":6}`, "4 Fay 2760000, 5 Eve 2880000, Dea"),
    (`{"type":"merge_entries","keep":6,"duplicate":5}`, "4 Dea 2760000, 5 Fay 2880000"),
    (replace_c6, "4 Dea 2760000, 5 Eve 2880000, Fay"),
  )

  with_server(() => {
    referee = run_all_but_fay()
    reply = referee.propose(change)
    expect reply.text_at("status") == "applied" and reply.json_at("lost_finishers") == "false"
    expect referee.placings()[3..].join(", ") == last_lines
  })
}

test "a referee has to look again if a reading means that a finisher would be lost" {
  with_server(() => {
    referee = run_all_but_fay()
    referee.carry_out(ruling_on(6, cut_the_course))
    id = held_for(referee.propose(replace_c6), ["touched_ruling"])
    stale = referee.review(id)
    expect stale.int_at("review.finishers_lost") == 0

    _ = referee.send([seen("c6", "finish", 50m)])
    expect refusal_of(referee.accept(id, stale)) == "review_changed"
    shown = referee.review(id)
    expect shown.int_at("review.finishers_lost") == 1

    // The entry stays as it was recorded.
    accepted = referee.accept(id, shown)
    expect accepted.text_at("status") == "accepted"
      and accepted.json_at("lost_finishers") == "false"
  })
}

test "a reading outside its chip's period counts for nobody, and isn't listed as unlinked" {
  with_server(() => {
    referee = run_all_but_fay()
    expect referee.propose(replace_c6).text_at("status") == "applied"
    _ = referee.send([seen("c6", "finish", 50m)])
    expect referee.placings()[5] == "Fay"
    expect referee.get("readings?unlinked=true").json_at("items") == "[]"
    expect referee.get("readings?chip=c6").int_at("items.size") == 2

    expect referee.propose(`{"type":"assign_chip","chip":"c6","bib":6}`).text_at("status")
      == "applied"
    expect referee.placings()[5] == "6 Fay 3000000"
  })
}
