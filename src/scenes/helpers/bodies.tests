// The JSON that scenes send.
import json
import /src/model
import /src/roster { Reading }
import /src/samples { after_gun, seen }

pub fn entry(
  name: Str,
  gender: Str,
  bib: Int,
  chip: Str,
  course: Str = "marathon",
  age: Int = 35,
  team: Str? = none,
) -> Text {
  var fields = json.object().put("name", name).put("gender", gender).put("age", age)
  if team is some(club) { fields = fields.put("team", club) }
  fields.put("course", course).put("bib", bib).put("chips", [chip]).finish()
}

pub const swap_spouses: Str = `{"type":"swap_bibs","a":101,"b":102}`
pub const swap_rivals: Str = `{"type":"swap_bibs","a":1,"b":2}`

pub const cut_the_course: Str = `{"type":"disqualify","reason":"Cut the course"}`

pub fn hand_time(time_ms: Int) -> Text {
  json.object().put("type", "set_time").put("reason", "Chip died").put("time_ms", time_ms).finish()
}

// Returns the change that gives a runner this ruling.
pub fn ruling_on(runner_id: Int, ruling: Str) -> Text {
  ruling.replace(`"reason"`, "\"runner_id\":{runner_id},\"reason\"")
}

pub fn lift(runner_id: Int) -> Text {
  ruling_on(runner_id, `{"type":"lift_ruling","reason":"Appeal"}`)
}

// ## The plain model's steps

pub fn as_readings(reads: [model.Read]) -> List<Reading> {
  reads.map(each => seen("c{each.chip}", each.checkpoint, 1m * each.minute))
}

pub fn as_json(fix: model.Fix) -> Text {
  of_type = json.object()
  fields = match fix {
    :swap_bibs(a, b) => of_type.put("type", "swap_bibs").put("a", 100 + a).put("b", 100 + b)
    :swap_chips(a, b) => of_type.put("type", "swap_chips").put("a", "c{a}").put("b", "c{b}")
    :replace_chip(broken, spare, hour) => of_type
      .put("type", "replace_chip")
      .put("broken", "c{broken}")
      .put("spare", "c{spare}")
      .put("at", after_gun(1h * hour))
    :assign_chip(chip, bib, since, until) => of_type
      .put("type", "assign_chip")
      .put("chip", "c{chip}")
      .put("bib", 100 + bib)
      .put("since", since.map(hour => after_gun(1h * hour)))
      .put("until", until.map(hour => after_gun(1h * hour)))
    :remove_chip(chip) => of_type.put("type", "remove_chip").put("chip", "c{chip}")
    :change_course(id, is_half) => of_type
      .put("type", "change_course")
      .put("runner_id", id)
      .put("course", if is_half { "half" } else { "marathon" })
    :merge_entries(keep, duplicate) =>
      of_type.put("type", "merge_entries").put("keep", keep).put("duplicate", duplicate)
    :rule(id, :disqualified) => return ruling_on(id, cut_the_course)
    :rule(id, :hours(hours)) => return ruling_on(id, hand_time(hours * 3_600_000))
    :lift_ruling(id) => return lift(id)
    :edit_runner(_, sent) => return fields_of(sent)
  }

  fields.finish()
}

fn fields_of(sent: model.Edit) -> Text {
  var fields = json.object()
  if sent.name is some(name) { fields = fields.put("name", name.name) }
  if sent.gender is some(gender) { fields = fields.put("gender", gender.name) }
  if sent.age is some(age) { fields = fields.put("age", age.years) }
  if sent.team is some(team) {
    fields = fields.put("team", team.map(each => "{each.spelling}"))
  }

  fields.finish()
}
