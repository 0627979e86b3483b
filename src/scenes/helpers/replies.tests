// What scenes look for in a reply.
import json
import server/scenarios { Reply }
import /src/awards { Award }

pub fn refusal_of(reply: Reply) -> Text {
  expect reply.status() == 409
  reply.text_at("code")
}

pub fn team_awards_at(reply: Reply, path: Str) -> List<Text> {
  json.decode<List<Award>>(reply.json_at(path))
    .filter(award => award.category == "teams")
    .map(award => "{award.place} {award.winner} {award.runner_ids} {award.time_ms}")
}
