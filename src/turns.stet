// Changes to an event's links take turns. They queue here, before they take a connection, so that a
// long queue leaves the connections to readings. It's still `access.lock_event` that keeps them
// apart, since another copy of the server has a queue of its own. Lookups, which show what's been
// worked out from the readings, go between corrections.
import error
import json
import serving
import type_parts
import server/db { Tx }
import server/http { Input }
import server/marks
import server/repeats
import server/row_ids
import server/slots
import server/verbs { Caller, Outcome }
import ./access { OpenEvent }

// A large event's correction takes several seconds, so a few of those would use up the usual 30 s.
pub const time_limit = 2m

// Like `router.change`, for a route that locks the event that's named by its `:event_id`.
pub fn change<W: Caller<Text>, A: record of Input, O: row_ids.Searchable + Outcome of db.Recorded>(
  edit router: http.Router<Text>,
  route: Route<W, A>,
  handler: pure fn(W, edit Tx, ..A) -> O fails error.Error | json.Error allowing marks.InTx,
  key: repeats.Use = :optional,
) {
  from handler

  key_use = router.use_of_keys<O>(key)
  router.with(http.Options { time_limit }, group => group.writes(route.planned, call => {
    event_id = call.sent().param_int("event_id")
    sent_key = repeats.key_sent(call, key_use)
    in_slot("links of event {event_id}", 1, () => {
      // Pages that queued behind the last change go first, or they'd wait for every one after it.
      in_page_queue(event_id, () => {})
      in_slot("changes", 4, () => with_connection(() => {
        verbs.change_once<http.Router<Text>, W, A, O>(call, sent_key, key_use, (caller, tx) => {
          handler(caller, edit tx, ..call.inputs<A>())
        })
      }))
    })
  }))
}

// Runs `load` once the correction that's being worked out has been saved, and before the next. It
// can't be a snapshot, which would be taken before that wait. So its route has to be a `write`.
pub fn look_up<R: Owned>(
  event_id: Int,
  load: pure fn(edit Tx, OpenEvent) -> R fails error.Error allowing marks.InTx,
) -> R {
  claim never uses db.Db.write

  with_connection(() => db.transaction(tx => {
    event = access.open_event(edit tx, event_id)
    event.hold_off_corrections(edit tx)
    load(edit tx, event)
  }))
}

// For a route that calls `search`. With a time limit of its own, a request that's queued isn't
// among the 512 that the server runs at once, so it can't take a batch's place there.
pub const listing = http.Options { time_limit }

// Runs a list or a search on a snapshot. It doesn't wait for the correction in hand.
pub fn search<R: Owned>(
  event_id: Int,
  find: readonly fn(edit Tx, OpenEvent) -> R fails error.Error allowing serving.Reads,
) -> R {
  slots.run_when_free("lists", () => 4, 1m, () => with_connection(() => {
    db.snapshot(tx => find(edit tx, access.open_event(edit tx, event_id)))
  })) else fail error.unavailable("too many lists are being read", code: "busy")
}

// Runners' pages that wait for a correction hold connections, so a crowd of them queues here.
pub fn in_page_slot<R: Owned>(event_id: Int, work: fn() -> R fails error.Error) -> R {
  in_page_queue(event_id, () => in_slot("pages", 4, work))
}

fn in_page_queue<R: Owned>(event_id: Int, work: fn() -> R fails error.Error) -> R {
  in_slot("pages of event {event_id}", 2, work)
}

// However busy the server is, this leaves readings 2 of the 14 connections that transactions may
// use. It's the last slot to take, so that nobody holds one while they queue for another.
fn with_connection<R, E>(work: fn() -> R fails E) -> R { in_slot("connections", 12, work) }

fn in_slot<R, E>(name: Str, count: Int, work: fn() -> R fails E) -> R {
  slots.run_when_free(name, () => count, time_limit, work)
    else fail error.unavailable("the request's turn didn't come", code: "busy")
}

// A method and a path, which are checked against the handler as a `verbs.Route` is.
pub type Route<W: Caller<Text>, A> { planned: read http.Planned<http.Writes, W.By> }

pub Route<W: Caller<Text>, A: record of Input> is FromLiteral<()> {
  fn plan(pieces: [Str], _known: [type_parts.Nothing?]) -> http.Planned<http.Writes, W.By>
      fails type_parts.Refused {
    http.plan<http.Writes, Text, W.By>(
      pieces[0],
      W.checks,
      http.taken_by<A>,
      http.taken_by<W.Given>,
      W.role,
    )
  }

  fn fill(plan: http.Planned<http.Writes, W.By>, .._holes: ()) -> Route<W, A> {
    Route { planned: plan }
  }
}
