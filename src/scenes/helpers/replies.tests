// What scenes look for in a reply.
import json
import server/scenarios { Reply }
import /src/awards { Award }

pub fn refusal_of(reply: Reply) -> Text {
  expect reply.status() == 409
  reply.text_at("code")
}

pub fn team_awards_at(reply: Reply, path: Str) -> List<Text> {
  json.decode<List<Award>>(reply.json_at(path))
    .filter(award => award.category == "teams")
    .map(award => "{award.place} {award.winner} {award.runner_ids} {award.time_ms}")
}

// Expects the correction to be pending for just these reasons, and returns its id.
pub fn held_for(recorded: Reply, reasons: [Str]) -> Int {
  expect recorded.text_at("status") == "pending"
  for reason in ["was_implausible", "changed_awards", "touched_ruling", "lost_finishers"] {
    expect recorded.json_at(reason) == "{reasons.has(reason)}"
  }

  recorded.int_at("id")
}

pub fn summary_of(award: Award) -> Text {
  "{award.course} {award.category} {award.place} {award.runner_ids} {award.time_ms} {award.is_flagged}"
}

pub fn awards_at(reply: Reply, path: Str) -> List<Text> {
  json.decode<List<Award>>(reply.json_at(path)).map(summary_of).sorted()
}
