// The server is compared with src/model.tests, on generated readings and corrections.
import json
import server/scenarios { Reply }
import /src/awards { Award }
import /src/main { with_server }
import /src/model { Model }
import /src/review { Review }
import /src/roster { Ruling }
import /src/samples { city_marathon }
import ./helpers/bodies { as_json, as_readings, entry }
import ./helpers/caller { Caller, add_event, hire }
import ./helpers/replies { summary_of }

with main

type Minute = Int where -10 <= it <= 300
type Checkpoint = Int where 0 <= it <= 3

type Step =
  | sighting(model.ChipId, Checkpoint, Minute)
  | whole_run(model.ChipId, model.Hour)
  | accepted(model.Fix)
  | rejected(model.Fix)

type Steps = List<Step> where it.size <= 14

// Expects the status that the model does.
fn send_fix(caller: Caller, plain: Model, key: Str, fix: model.Fix) -> Reply {
  is_possible = plain.fixed(fix) is not none
  if fix is :edit_runner(id, sent) {
    reply = caller.amend(key, id, as_json(fix))
    expect reply.status() == if is_possible { 200 } else if sent.is_empty() { 400 } else { 404 }
    return reply
  }

  reply = caller.correct(key, as_json(fix))
  expect reply.status() == if is_possible { 201 } else { 409 }
  reply
}

fn in_model(shown: Ruling?) -> model.Ruling? {
  match try shown {
    :disqualify(_) => :disqualified
    :set_time(hand) => :hours(hand.time_ms / 3_600_000)
  }
}

fn rulings_in(shown: Reply) -> List<(Int, model.Ruling?, model.Ruling?)> {
  json.decode<Review>(shown.json_at("review")).rulings
    .map(each => (Int(each.runner_id), in_model(each.before), in_model(each.after)))
}

fn take_reads(mat: Caller, edit plain: Model, reads: [model.Read]) {
  expect mat.send(as_readings(reads)).status() == 200
  plain.reads.extend(reads)
}

fn take_fix(referee: Caller, edit plain: Model, key: Str, fix: model.Fix, accepts: Bool) {
  reply = send_fix(referee, plain, key, fix)
  next = plain.fixed(fix) else return

  // The model leaves open whether an implausible run that changes, but gets no new suspect read
  // or impossible time, has a new problem.
  has_new_problem = reply.json_at("was_implausible") == "true"
  implausible = next.entered.filter(id => not next.is_plausible(id))
  if implausible.any(
    id => not Set.of(plain.suspect_reads(id)).has_all(Set.of(next.suspect_reads(id)))
  ) {
    expect has_new_problem
  }

  if next.entered.any(id => next.has_new_impossible_time(plain, id)) { expect has_new_problem }
  if fix is :lift_ruling(id) {
    expect has_new_problem == implausible.has(id)
  } else if implausible.all(id => next.has_same_run(plain, id)) {
    expect not has_new_problem
  }

  rulings = plain.rulings_at_stake(fix, next)
  expect reply.json_at("touched_ruling") == "{not rulings.is_empty()}"
  lost = plain.finishers_lost(next)
  expect reply.json_at("lost_finishers") == "{lost > 0}"
  is_held = reply.text_at("status") == "pending"
  expect is_held
    == (has_new_problem or next.awards() != plain.awards() or not rulings.is_empty() or lost > 0)

  id = reply.int_at("id")
  if is_held {
    shown = referee.review(id)
    referee.expect_runners(shown, plain.entered.filter(each => plain.is_named(fix, each)))
    expect rulings_in(shown) == rulings and shown.int_at("review.finishers_lost") == lost
    decision = if accepts { referee.accept(id, shown) } else { referee.reject(id) }
    expect decision.status() == 200
  }

  if accepts or not is_held { plain = next }
}

// Like `awards_at`, with each winner's name.
fn winners_at(reply: Reply, path: Str) -> List<Text> {
  json.decode<List<Award>>(reply.json_at(path))
    .map(award => "{summary_of(award)} {award.winner}")
    .sorted()
}

fn expect_same(caller: Caller, plain: Model) {
  lines = caller.lines()
  expect lines
      .map(line => {
        "{line.runner_id} {line.course} {line.time_ms else -1} {line.place else 0} {line.age_group_place else 0} {line.is_flagged}"
      })
      .sorted()
    == plain.results()

  expect lines
      .map(
        line => "{line.runner_id} {line.name} {line.gender} {line.age_group} {line.team else "-"}"
      )
      .sorted()
    == plain.details()

  expect lines.all(line => in_model(line.ruling) == plain.rulings[line.runner_id - 1])
  expect winners_at(caller.get("awards"), "awards") == plain.awards()
}

// Sets up the city marathon with the model's runners, and returns a referee.
fn open_like(plain: Model) -> Caller {
  referee = hire("ref", :referee).in_event(add_event(city_marathon))
  for index, team in plain.teams {
    (name, gender) = (plain.names[index].name, plain.genders[index].name)
    (age, spelling) = (plain.ages[index].years, team?.spelling)
    runner = entry(name, gender, 101 + index, "c{index + 1}", age: age, team: spelling)
    expect referee.register([runner]).status() == 201
  }

  referee
}

fn take_step(referee: Caller, edit plain: Model, key: Str, step: Step) {
  checkpoints = ["start", "10k", "30k", "finish"]
  match step {
    :sighting(chip, at, minute) =>
      take_reads(referee, edit plain, [model.Read { chip, checkpoint: checkpoints[at], minute }])
    :whole_run(chip, hours) => take_reads(referee, edit plain, [0, 1, 2, 3].map(at => {
      model.Read { chip, checkpoint: checkpoints[at], minute: (hours + 1) * [0, 15, 42, 60][at] }
    }))
    :accepted(fix) => take_fix(referee, edit plain, key, fix, accepts: true)
    :rejected(fix) => take_fix(referee, edit plain, key, fix, accepts: false)
  }
}

test "the server agrees with a plain model" (ages: [model.Age; 4], steps: Steps) {
  set_time_limit(5m)
  with_server(() => {
    var plain = Model { ages }
    referee = open_like(plain)
    for index, step in steps {
      take_step(referee, edit plain, "{index}", step)
      expect_same(referee, plain)
    }
  })
}

fn take_rulings(referee: Caller, edit plain: Model, rulings: [model.Ruling?]) {
  for index, given in rulings {
    if given is some(ruling) {
      take_step(referee, edit plain, "ruling {index}", :accepted(:rule(index + 1, ruling)))
    }
  }
}

// The test above seldom has a ruling for a later step to meet.
test "the server agrees with the model once runners have finished and have rulings" (
  hours: [model.Hour; 4],
  rulings: [model.Ruling?; 4],
  fixes: [model.Fix; 6],
) {
  set_time_limit(5m)
  with_server(() => {
    var plain = Model { ages: [:thirty; 4] }
    referee = open_like(plain)
    for index, time in hours {
      take_step(referee, edit plain, "", :whole_run(index + 1, time))
    }

    take_rulings(referee, edit plain, rulings)
    for index, fix in fixes {
      take_step(referee, edit plain, "{index}", :accepted(fix))
      expect_same(referee, plain)
    }
  })
}

test "the server agrees with the model when finishers are edited" (
  ages: [model.Age; 4],
  hours: [model.Hour; 4],
  edits: [(model.Id, model.Edit, Bool); 6],
) {
  set_time_limit(5m)
  with_server(() => {
    var plain = Model { ages }
    referee = open_like(plain)
    for index, time in hours {
      take_step(referee, edit plain, "", :whole_run(index + 1, time))
    }

    for index, (id, sent, accepts) in edits {
      take_fix(referee, edit plain, "{index}", :edit_runner(id, sent), accepts)
      expect_same(referee, plain)
    }
  })
}

// The tests above seldom have a finisher who wins nothing. Here runners 3 and 4 are behind the two
// who do. Whatever waits is rejected, so that they keep their times.
test "the server agrees with the model when a correction may cost a finisher her time" (
  fixes: [model.Fix; 24],
) {
  set_time_limit(5m)
  with_server(() => {
    var plain = Model { ages: [:thirty; 4], genders: [:female; 4], teams: [none; 4] }
    referee = open_like(plain)
    for id in 1..=4 { take_step(referee, edit plain, "", :whole_run(id, id)) }
    for index, fix in fixes { take_step(referee, edit plain, "{index}", :rejected(fix)) }
    expect_same(referee, plain)
  })
}

type FewSteps = List<Step> where it.size <= 3

// The awards that would be withdrawn, and those that would be granted.
fn awards_at_stake(now: Model, next: Model) -> (List<Text>, List<Text>) {
  (held, due) = (now.awards(), next.awards())
  (held.filter(award => not due.has(award)), due.filter(award => not held.has(award)))
}

test "whatever happens after a review, accepting it moves just the awards that it showed, or none" (
  ages: [model.Age; 4],
  hours: [model.Hour; 4],
  rulings: [model.Ruling?; 2],
  fix: model.Fix,
  meanwhile: FewSteps,
) {
  set_time_limit(5m)
  with_server(() => {
    var plain = Model { ages }
    referee = open_like(plain)
    for index, time in hours {
      take_step(referee, edit plain, "", :whole_run(index + 1, time))
    }

    take_rulings(referee, edit plain, rulings)
    at_review = plain.fixed(fix) else return
    named = plain.runners_named(fix)
    recorded = send_fix(referee, plain, "first", fix)
    if recorded.text_at("status") != "pending" { return }
    shown = referee.review(recorded.int_at("id"))
    stakes =
      (winners_at(shown, "review.awards_withdrawn"), winners_at(shown, "review.awards_granted"))
    expect stakes == awards_at_stake(plain, at_review)

    for index, step in meanwhile { take_step(referee, edit plain, "{index}", step) }
    status = referee.accept(recorded.int_at("id"), shown).status()
    if plain.fixed(fix) is some(next)
        and plain.runners_named(fix) == named
        and awards_at_stake(plain, next) == stakes
        and plain.rulings_at_stake(fix, next) == rulings_in(shown)
        and plain.finishers_lost(next) == shown.int_at("review.finishers_lost") {
      // The model leaves open whether an implausible run has the same problems as it had.
      if at_review.is_all_plausible() and next.is_all_plausible() { expect status == 200 }
      if status == 200 { plain = next } else { expect status == 409 }
    } else {
      expect status == 409
    }

    expect_same(referee, plain)
  })
}
