// The JSON that scenes send.
import json

pub fn entry(
  name: Str,
  gender: Str,
  bib: Int,
  chip: Str,
  course: Str = "marathon",
  age: Int = 35,
  team: Str? = none,
) -> Text {
  var fields = json.object().put("name", name).put("gender", gender).put("age", age)
  if team is some(club) { fields = fields.put("team", club) }
  fields.put("course", course).put("bib", bib).put("chips", [chip]).finish()
}
