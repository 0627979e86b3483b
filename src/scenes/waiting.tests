// Who waits for whom, and for how long.
import sql
import tasks
import server/scenarios { Reply }
import /src/main { with_server }
import /src/samples { city_marathon, seen }
import ./helpers/bodies { cut_the_course, entry, ruling_on, swap_rivals, swap_spouses }
import ./helpers/caller { Caller, add_event, admin }
import ./helpers/locks { after, all_bibs, behind_lock, bib_row, event_row, statuses_of }
import ./helpers/races { finish_swapped, open_marathon, open_rivals, run_all_but_fay }
import ./helpers/replies { held_for }

with main

test "changes to a roster wait out a long queue, and readings don't wait at all" {
  with_server(() => {
    (crew, referee) = finish_swapped()
    shown = referee.review(1)
    to_reject = crew.correct("again", swap_spouses).int_at("id")
    (desk, judge) = (crew.with_timeout(5m), referee.with_timeout(5m))
    statuses = behind_lock(
      event_row(crew),
      110s,
      () => tasks.all(
        () => desk.correct("spare", `{"type":"assign_chip","chip":"spare","bib":101}`).status(),
        () => desk.register([entry("Di", "female", 103, "c3")]).status(),
        () => judge.accept(1, shown).status(),
        () => judge.reject(to_reject).status(),
        () => crew.with_timeout(1s).send([seen("stray", "10k", 1h)]).status(),
      ),
    )

    expect statuses == (201, 201, 200, 200, 200)
  })
}

test "a correction that's already queued is carried out, even if its token is replaced" {
  with_server(() => {
    crew = open_marathon()
    statuses = behind_lock(
      event_row(crew),
      10s,
      () => tasks.all(
        () => statuses_of(2, apart: 1s, i => crew.correct("{i}", swap_spouses)),
        () => after(2s, () => admin().issue_token(2).status()),
      ),
    )

    expect statuses == ([201, 201], 201)
    expect crew.correct("late", swap_spouses).status() == 401
  })
}

test "a correction whose turn doesn't come is refused, and can be sent again" {
  with_server(() => {
    crew = open_marathon().with_timeout(5m)
    expect behind_lock(event_row(crew), 130s, () => crew.correct("k", swap_spouses)).status() == 503
    expect crew.bibs_of(1) == "[101]"
    expect crew.correct("k", swap_spouses).int_at("id") == 1 and crew.bibs_of(1) == "[102]"
  })
}

test "a request for awards waits a minute for those ahead of it, and is then refused" {
  (ahead, third) = each((55s, 200), (65s, 503))
  with_server(() => {
    crew = open_marathon().with_timeout(5m)
    expect behind_lock(all_bibs(), ahead, () => statuses_of(3, apart: 1s, _ => crew.get("awards")))
      == [200, 200, third]
  })
}

test "a review waits a minute for the two ahead of it, and is then refused" {
  (ahead, third) = each((55s, 200), (70s, 503))
  with_server(() => {
    referee = run_all_but_fay().with_timeout(5m)
    id = held_for(referee.propose(ruling_on(4, cut_the_course)), ["touched_ruling"])
    (statuses, (last, waited)) = behind_lock(all_bibs(), ahead, () => {
      tasks.all(
        () => statuses_of(2, apart: 1s, _ => referee.review(id)),
        () => after(2s, () => {
          began = Clock.now()
          (referee.review(id), Clock.now() - began)
        }),
      )
    })

    expect statuses == [200, 200] and last.status() == third
    if third == 503 {
      expect last.text_at("code") == "busy" and waited.seconds() == 60
    }
  })
}

test "a list waits a minute for the four ahead of it, and is then refused" {
  (ahead, fifth) = each((55s, 200), (70s, 503))
  with_server(() => {
    crew = open_marathon().with_timeout(5m)
    expect behind_lock(all_bibs(), ahead, () => statuses_of(5, apart: 1s, _ => crew.get("runners")))
      == [200, 200, 200, 200, fifth]
  })
}

// ## Crowds

// Holds up `count` of these calls with a lock, which is more than the server has connections.
// Expects a mat to be answered at once meanwhile, and returns the calls' statuses.
fn crowd_behind(
  lock: sql.Statement,
  mat: Caller,
  count: Int = 30,
  call: concurrent fn(Int) -> Reply,
) -> List<Int> {
  (statuses, receipt) = behind_lock(
    lock,
    10s,
    () => tasks.all(
      () => statuses_of(count, call),
      () => after(4s, () => mat.with_timeout(1s).send([seen("stray", "10k", 1h)])),
    ),
  )

  expect receipt.end is :status(200)
  statuses
}

test "a long queue of corrections doesn't keep readings out" {
  with_server(() => {
    crew = open_marathon()
    statuses = crowd_behind(event_row(crew), crew, i => crew.correct("{i}", swap_spouses))
    expect statuses.all(status => status == 201) and crew.bibs_of(1) == "[101]"
  })
}

test "a crowd who read a review don't keep readings out" {
  with_server(() => {
    (crew, _) = finish_swapped()
    statuses = crowd_behind(all_bibs(), crew, _ => crew.review(1))
    expect statuses.all(status => status == 200)
  })
}

test "a crowd who search for a bib don't keep readings out" {
  with_server(() => {
    crew = open_marathon()
    statuses = crowd_behind(all_bibs(), crew, _ => crew.get("runners?bib=101"))
    expect statuses.all(status => status == 200)
  })
}

test "a crowd of pages waits for one correction alone, and holds up no reading or other event" {
  with_server(() => {
    crew = open_rivals()
    _ = crew.register([entry("Di", "female", 3, "d1")])
    other = crew.in_event(add_event(city_marathon))
    _ = other.register([entry("Ed", "male", 1, "e1")])

    // The pages come behind both swaps, and give up long before the second is saved.
    (first, next, pages, receipt, other_page) = behind_lock(
      bib_row(3),
      21s,
      () => behind_lock(
        bib_row(1),
        6s,
        () => tasks.all(
          () => crew.correct("first", swap_rivals),
          () => after(1s, () => crew.correct("next", `{"type":"swap_bibs","a":2,"b":3}`)),
          () => after(2s, () => tasks.map_index(30, _ => crew.with_timeout(5s).bibs_of(1))),
          () => after(3s, () => crew.with_timeout(500ms).send([seen("a1", "10k", 1h)])),
          () => after(3s, () => other.with_timeout(500ms).get("runners/1")),
        ),
      ),
    )

    expect first.status() == 201 and next.status() == 201
    expect pages.all(bibs => bibs == "[2]")
    expect receipt.end is :status(200) and other_page.end is :status(200)
  })
}

test "corrections in many events, and the pages that wait for them, don't keep readings out" {
  with_server(() => {
    crew = open_marathon()
    desks = List.filled_by(15, _ => crew.in_event(add_event(city_marathon)))
    for desk in desks {
      _ = desk.register([entry("Ann", "female", 101, "c1"), entry("Bo", "male", 102, "c2")])
    }

    statuses = crowd_behind(all_bibs(), crew, i => {
      if i < 15 { desks[i].correct("{i}", swap_spouses) } else { desks[i - 15].get("runners/1") }
    })

    expect statuses == List.filled(15, 201) + List.filled(15, 200)
  })
}

// The lock makes everything slow but a batch, and a list of readings that has no filter.
fn all_but_readings() -> sql.Statement { "lock table runner, bib, chip, correction" }

const lists: [Str] = [
  "runners", "runners?bib=101", "readings?unlinked=true", "readings?chip=c1&unlinked=true",
  "corrections", "corrections?status=pending",
]

// 600 is more than the server runs of its ordinary requests at once.
test "however many ask for a list, they don't keep readings out" {
  (path, count) = each((each(lists), 30), ("runners", 600))
  with_server(() => {
    crew = open_marathon()
    statuses = crowd_behind(all_but_readings(), crew, count, _ => crew.get(path))
    expect statuses.all(status => status == 200)
  })
}

test "lists, lookups and corrections that all come at once don't keep readings out" {
  with_server(() => {
    (crew, _) = finish_swapped()

    // These events have no runners.
    others = List.filled_by(4, _ => crew.in_event(add_event(city_marathon)))
    reads = [(crew, "runners/1", 200), (others[0], "runners/1", 404)]
      + (["results", "corrections/1/review"] + lists).map(path => (crew, path, 200))

    statuses = crowd_behind(all_but_readings(), crew, 44, i => {
      if i >= 40 { return others[i - 40].correct("{i}", swap_spouses) }
      (caller, path, _) = reads[i % 10]
      caller.get(path)
    })

    expect statuses == List.filled_by(40, i => reads[i % 10].2) + List.filled(4, 409)
  })
}
