// A digest holds while the runners that its review named are as the referee saw them.
import tasks
import /src/main { with_server }
import /src/samples { seen }
import ./helpers/bodies { cut_the_course, ruling_on }
import ./helpers/locks { behind_lock, event_row }
import ./helpers/races { run_all_but_fay }
import ./helpers/replies { held_for, refusal_of }

with main

test "a disqualification isn't accepted for a runner who's been renamed since its review" {
  with_server(() => {
    referee = run_all_but_fay()
    id = held_for(referee.propose(ruling_on(4, cut_the_course)), ["touched_ruling"])
    stale = referee.review(id)
    expect referee.amend("k", 4, `{"name":"Zoe"}`).text_at("status") == "applied"
    expect refusal_of(referee.accept(id, stale)) == "review_changed"
    expect referee.placings()[3] == "4 Zoe 2760000"

    dea = `[{"id":4,"runner":{"name":"Dea","gender":"female","age":35,"course":"10k"},"bibs":[4],"chips":{"c4":{"bib":4}}}]`
    expect stale.json_at("review.runners") == dea
    shown = referee.review(id)
    expect shown.json_at("review.runners") == dea.replace("Dea", "Zoe")
    expect referee.accept(id, shown).text_at("status") == "accepted"
  })
}

test "an edit that was waiting doesn't overwrite a later one that the referee wasn't shown" {
  with_server(() => {
    referee = run_all_but_fay()
    id = held_for(referee.amend("older", 4, `{"name":"Dee","age":45}`), ["changed_awards"])
    stale = referee.review(id)
    expect referee.amend("later", 4, `{"name":"Dea Lee"}`).text_at("status") == "applied"
    expect refusal_of(referee.accept(id, stale)) == "review_changed"

    shown = referee.review(id)
    expect shown.text_at("review.runners.0.runner.name") == "Dea Lee"
    expect referee.accept(id, shown).status() == 200 and referee.details_of(4) == "Dee female 45 -"
  })
}

test "a digest outlasts its runner's finish, and an edit of someone else" {
  with_server(() => {
    referee = run_all_but_fay()
    id = held_for(referee.propose(ruling_on(6, cut_the_course)), ["touched_ruling"])
    shown = referee.review(id)
    expect referee.send([seen("c6", "finish", 50m)]).int_at("added") == 1
    expect referee.amend("k", 5, `{"age":36}`).text_at("status") == "applied"
    expect referee.accept(id, shown).text_at("status") == "accepted"
  })
}

test "a second desk's copy of a swap isn't accepted on a review from before the first" {
  with_server(() => {
    referee = run_all_but_fay()
    referee.carry_out(ruling_on(4, cut_the_course))
    ids = List.filled_by(2, _ => {
      held_for(referee.propose(`{"type":"swap_bibs","a":4,"b":5}`), ["touched_ruling"])
    })

    shown = ids.map(id => referee.review(id))
    expect referee.accept(ids[0], shown[0]).status() == 200
    expect referee.placings()[3] == "4 Eve 2760000"
    expect refusal_of(referee.accept(ids[1], shown[1])) == "review_changed"
    expect referee.get("corrections/{ids[1]}").text_at("status") == "pending"
    expect referee.placings()[3] == "4 Eve 2760000"
    for reply in shown {
      expect reply.int_at("review.runners.size") == 2
      expect [0, 1].map(at => reply.int_at("review.runners.{at}.id")) == [4, 5]
    }
  })
}

test "a review lists a runner once, with all of her bibs and chips in order" {
  with_server(() => {
    referee = run_all_but_fay()
    for change in [
      `{"type":"merge_entries","keep":6,"duplicate":5}`,
      `{"type":"replace_chip","broken":"c6","spare":"a","at":"2027-03-01T08:20:00Z"}`,
    ] {
      expect referee.propose(change).text_at("status") == "applied"
    }

    referee.carry_out(ruling_on(6, cut_the_course))
    shown = referee.review(referee.propose(`{"type":"swap_bibs","a":6,"b":5}`).int_at("id"))
    referee.expect_runners(shown, [6])
    expect shown.json_at("review.runners.0.bibs") == "[5,6]"
    expect shown.json_at("review.runners.0.chips")
      == `{"a":{"bib":6,"since":"2027-03-01T08:20:00.000Z"},"c5":{"bib":5},"c6":{"bib":6,"until":"2027-03-01T08:20:00.000Z"}}`
  })
}

type Request = acceptance | renaming

test "an acceptance and an edit that come at once never rule on a name that wasn't shown" {
  requests: [Request; 2] = each([:acceptance, :renaming], [:renaming, :acceptance])
  with_server(() => {
    referee = run_all_but_fay()
    id = held_for(referee.propose(ruling_on(4, cut_the_course)), ["touched_ruling"])
    shown = referee.review(id)
    statuses = behind_lock(event_row(referee), 2s, () => {
      tasks.map(requests, request => match request {
        :acceptance => referee.accept(id, shown).status()
        :renaming => referee.amend("k", 4, `{"name":"Zoe"}`).status()
      })
    })

    dea = referee.get("runners/4")
    outcome = (statuses.sorted(), dea.text_at("runner.name"), dea.contains("disqualify"))
    expect outcome == ([200, 200], "Dea", true) or outcome == ([200, 409], "Zoe", false)
  })
}

test "a swap that's waiting follows the bibs, once the referee has seen who has them now" {
  with_server(() => {
    referee = run_all_but_fay()
    id = held_for(referee.propose(`{"type":"swap_bibs","a":1,"b":5}`), ["changed_awards"])
    stale = referee.review(id)
    expect referee.propose(`{"type":"swap_bibs","a":5,"b":6}`).text_at("status") == "applied"
    expect refusal_of(referee.accept(id, stale)) == "review_changed"

    shown = referee.review(id)
    referee.expect_runners(shown, [1, 6])
    expect referee.accept(id, shown).status() == 200
    expect referee.placings() == [
      "1 Fay 2400000", "2 Bea 2520000", "3 Cat 2640000", "4 Dea 2760000", "5 Ann 2880000", "Eve",
    ]
  })
}
