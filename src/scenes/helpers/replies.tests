// What scenes look for in a reply.
import server/scenarios { Reply }

pub fn refusal_of(reply: Reply) -> Text {
  expect reply.status() == 409
  reply.text_at("code")
}
