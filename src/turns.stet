// Who waits, and for how long. Changes to an event's roster, lookups and lists all queue here
// before they take a connection, so that no crowd can take those that readings need. A lookup shows
// what's worked out from the readings: a runner's page, the results, the awards or a review.
import error
import json
import serving
import type_parts
import server/db { Tx }
import server/http { Input }
import server/marks
import server/repeats
import server/row_ids
import server/slots
import server/verbs { Caller, Outcome }
import ./access { OpenEvent }
import ./change { Change }
import ./results { Race }
import ./roster { RunnerId }
import ./saved

// ## Queues

// A large event's correction takes several seconds, so a few of those would use up the usual 30 s.
const time_limit = 2m

// Each copy of the server has 16 connections, and transactions may use 14 of them.
const for_transactions = 14
const kept_for_readings = 2

// How many requests each queue runs at once, and how long another waits before it gets 503.
// - Each event has its own `event_changes` and `event_pages`.
// - `rebuilds` are of results and awards, which also take the cores and the memory that corrections
//   need. Reviews are apart from them, so that a referee doesn't wait behind a crowd.
// - The others add up to more than there are connections, so every request queues for one last.
table Queue     | slots: Int                           | patience: Duration {
  event_changes | 1                                    | time_limit
  changes       | 4                                    | time_limit
  event_pages   | 2                                    | time_limit
  pages         | 4                                    | time_limit
  rebuilds      | 2                                    | 1m
  reviews       | 2                                    | 1m
  lists         | 4                                    | 1m
  connections   | for_transactions - kept_for_readings | time_limit
}

fn in_queue<R, E>(queue: Queue, event_id: Int? = none, work: fn() -> R fails E) -> R {
  key = if event_id is some(id) { "{queue.name} {id}" } else { "{queue.name}" }
  slots.run_when_free(key, () => queue.slots, queue.patience, work)
    else fail error.unavailable("the request's turn among the {queue} didn't come", code: "busy")
}

// This is the last slot to take, so that nobody holds it while they queue for another.
fn with_connection<R, E>(work: fn() -> R fails E) -> R { in_queue(:connections, work) }

// ## Each kind of route's limits

// With a time limit of its own, a request that's queued isn't among the 512 that the server runs at
// once, so it can't take a batch's place there.
pub const listing = http.Options { time_limit }

// For a route that loads a whole event.
pub const whole_event = http.Options { cpu: 30s, memory: 2 << 30, time_limit }

// A lookup saves nothing, so it needn't go on once its caller has gone.
pub const lookup = http.Options { ..whole_event, cancel_on_disconnect: true }

// ## Lists

// Runs a list or a search on a snapshot. It doesn't wait for the correction in hand.
pub fn search<R: Owned>(
  event_id: Int,
  find: readonly fn(edit Tx, OpenEvent) -> R fails error.Error allowing serving.Reads,
) -> R {
  in_queue(:lists, () => with_connection(() => {
    db.snapshot(tx => find(edit tx, access.open_event(edit tx, event_id)))
  }))
}

// ## Lookups

// Returns what `saved.load_runner` does.
pub fn look_up_runner(event_id: Int, id: RunnerId) -> Race {
  in_queue(:event_pages, event_id, () => in_queue(:pages, () => {
    look_up(event_id, (tx, event) => saved.load_runner(edit tx, event, id))
  }))
}

// Works out the results or the awards from the whole race.
pub fn rebuild<R: Copy + Owned>(
  request: http.Request,
  event_id: Int,
  work: pure fn(Race) -> R fails error.Error,
) -> R {
  work_out(:rebuilds, request, event_id, (_, _) => (), (race, _) => work(race))
}

// Like `rebuild`, for the review of the change that `find` returns.
pub fn review<R: Copy + Owned>(
  request: http.Request,
  event_id: Int,
  find: pure fn(edit Tx, OpenEvent) -> Change fails error.Error allowing marks.InTx,
  work: pure fn(Race, Change) -> R fails error.Error,
) -> R {
  work_out(:reviews, request, event_id, find, work)
}

// It keeps its slot while it computes, but not its connection.
fn work_out<F: Owned, R: Copy + Owned>(
  queue: Queue,
  request: http.Request,
  event_id: Int,
  find: pure fn(edit Tx, OpenEvent) -> F fails error.Error allowing marks.InTx,
  work: pure fn(Race, F) -> R fails error.Error,
) -> R {
  in_queue(queue, () => {
    (found, race) =
      look_up(event_id, (tx, event) => { (find(edit tx, event), saved.load_race(edit tx, event)) })

    request.compute(() => work(race, found))
  })
}

// Runs `load` once the correction that's being worked out has been saved, and before the next. It
// can't be a snapshot, which would be taken before that wait. So its route has to be a `write`.
fn look_up<R: Owned>(
  event_id: Int,
  load: pure fn(edit Tx, OpenEvent) -> R fails error.Error allowing marks.InTx,
) -> R {
  claim never uses db.Db.write

  with_connection(() => db.transaction(tx => {
    event = access.open_event(edit tx, event_id)
    event.hold_off_corrections(edit tx)
    load(edit tx, event)
  }))
}

// ## Changes

// Like `router.change`, for a route that locks the event that's named by its `:event_id`. It's
// still `access.lock_event` that keeps changes apart, since another copy has queues of its own.
pub fn change<W: Caller<Text>, A: record of Input, O: row_ids.Searchable + Outcome of db.Recorded>(
  edit router: http.Router<Text>,
  route: Route<W, A>,
  handler: pure fn(W, edit Tx, ..A) -> O fails error.Error | json.Error allowing marks.InTx,
  key: repeats.Use = :optional,
) {
  from handler

  key_use = router.use_of_keys<O>(key)
  router.with(http.Options { time_limit }, group => group.writes(route.planned, call => {
    event_id = call.sent().param_int("event_id")
    sent_key = repeats.key_sent(call, key_use)
    in_queue(:event_changes, event_id, () => {
      // Pages that queued behind the last change go first, or they'd wait for every one after it.
      in_queue(:event_pages, event_id, () => {})
      in_queue(:changes, () => with_connection(() => {
        verbs.change_once<http.Router<Text>, W, A, O>(call, sent_key, key_use, (caller, tx) => {
          handler(caller, edit tx, ..call.inputs<A>())
        })
      }))
    })
  }))
}

// A method and a path, which are checked against the handler as a `verbs.Route` is.
pub type Route<W: Caller<Text>, A> { planned: read http.Planned<http.Writes, W.By> }

pub Route<W: Caller<Text>, A: record of Input> is FromLiteral<()> {
  fn plan(pieces: [Str], _known: [type_parts.Nothing?]) -> http.Planned<http.Writes, W.By>
      fails type_parts.Refused {
    http.plan<http.Writes, Text, W.By>(
      pieces[0],
      W.checks,
      http.taken_by<A>,
      http.taken_by<W.Given>,
      W.role,
    )
  }

  fn fill(plan: http.Planned<http.Writes, W.By>, .._holes: ()) -> Route<W, A> {
    Route { planned: plan }
  }
}
