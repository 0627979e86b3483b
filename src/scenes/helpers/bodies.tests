// The JSON that scenes send.
import json
import /src/model
import /src/roster { Reading }
import /src/samples { seen }

pub fn entry(
  name: Str,
  gender: Str,
  bib: Int,
  chip: Str,
  course: Str = "marathon",
  age: Int = 35,
  team: Str? = none,
) -> Text {
  var fields = json.object().put("name", name).put("gender", gender).put("age", age)
  if team is some(club) { fields = fields.put("team", club) }
  fields.put("course", course).put("bib", bib).put("chips", [chip]).finish()
}

pub fn as_readings(reads: [model.Read]) -> List<Reading> {
  reads.map(each => seen("c{each.chip}", each.checkpoint, 1m * each.minute))
}

pub const swap_spouses: Str = `{"type":"swap_bibs","a":101,"b":102}`
pub const swap_rivals: Str = `{"type":"swap_bibs","a":1,"b":2}`

pub const cut_the_course: Str = `{"type":"disqualify","reason":"Cut the course"}`

pub fn hand_time(time_ms: Int) -> Text {
  json.object().put("type", "set_time").put("reason", "Chip died").put("time_ms", time_ms).finish()
}

// Returns the change that gives a runner this ruling.
pub fn ruling_on(runner_id: Int, ruling: Str) -> Text {
  ruling.replace(`"reason"`, "\"runner_id\":{runner_id},\"reason\"")
}

pub fn lift(runner_id: Int) -> Text {
  ruling_on(runner_id, `{"type":"lift_ruling","reason":"Appeal"}`)
}
