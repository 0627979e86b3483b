// The races that scenes begin from.
import /src/samples { city_marathon }
import ./bodies { entry }
import ./caller { Caller, add_event, hire }

// Sets up the city marathon, where Ann is runner 1 with bib 101 and chip c1, and Bo is runner 2
// with bib 102 and chip c2. Returns a member of its crew.
pub fn open_marathon() -> Caller {
  crew = hire("cy", :crew).in_event(add_event(city_marathon))
  spouses = [entry("Ann", "female", 101, "c1"), entry("Bo", "male", 102, "c2")]
  expect crew.register(spouses).json_at("ids") == "[1,2]"
  crew
}

// Sets up the city marathon, where Ann is runner 1 with bib 1 and chip a1, and Bea is runner 2 with
// bib 2 and chip b1. They compete for the same awards. Returns a referee.
pub fn open_rivals(award_places: Int = 2) -> Caller {
  setup = city_marathon.replace(`"award_places": 2`, "\"award_places\": {award_places}")
  referee = hire("ref", :referee).in_event(add_event(setup))
  rivals = [entry("Ann", "female", 1, "a1"), entry("Bea", "female", 2, "b1")]
  expect referee.register(rivals).json_at("ids") == "[1,2]"
  referee
}
