// An admin sets up each event.
import json { Json }
import sql { Row }
import server/db { Tx }
import server/http { Created }
import server/row
import server/verbs { Verbs }
import ./access { Admin, Crew }
import ./event { Event }

pub fn add_routes(edit router: http.Router<Text>) {
  router.change("POST /events", add_event)
  router.query("GET /events/:event_id", show_event)
}

data Added is Json, Row { id: Int }

fn add_event(admin: Admin, edit tx: Tx, event: Event) -> Created<Added> {
  Created(row.required(tx.execute_one<Added>("""
    insert into {access.events_for_admin(admin)} (setup) values ({json.AsText(event)}) returning id
    """)))
}

fn show_event(_: Crew, edit tx: Tx, event_id: Int) -> Event {
  access.open_event(edit tx, event_id).setup
}
