// What is settled before an event begins: its courses, and how its awards are given.
import json { Json }

pub type Name = Text
  where 1 <= it.char_count() <= 100 and not it.is_blank(),
    "must have 1 to 100 characters, and not be blank"

// Names a chip, a checkpoint or a course. Machines send these, so they're compared exactly.
pub type Code = Text where is_code(it), "must have 1 to 32 letters, digits, '-' or '_'"

fn is_code(text: Str) -> Bool {
  1 <= text.size <= 32 and text.bytes.all(c => c.is_letter() or c.is_digit() or c is '-' | '_')
}

pub type Meters = Int where 0 <= it <= 10_000_000
pub type SecondsPerKm = Int where 1 <= it <= 3600
pub type Age = Int where 0 <= it <= 130

// A checkpoint, and how far along a course it is. Courses may share checkpoints.
pub data Stop { checkpoint: Code, meters: Meters }

pub type Stops = List<Stop>
  where is_route(it), "must be 2 to 100 different checkpoints, at rising distances from 0"

fn is_route(stops: [Stop]) -> Bool {
  2 <= stops.size <= 100 and stops[0].meters == 0 and every later in 0..stops.size {
    every earlier in 0..later {
      stops[earlier].meters < stops[later].meters
        and stops[earlier].checkpoint != stops[later].checkpoint
    }
  }
}

pub data Course {
  name: Code,
  stops: Stops,                      // The first is the start, and the last is the finish.
  fastest_pace: SecondsPerKm = 150,  // A little faster than the world record for 5 km.
}

pub type Courses = List<Course>
  where 1 <= it.size <= 20 and Set.of(it.map(course => course.name)).size == it.size,
    "must be 1 to 20 courses with different names"

// The ages at which a new group begins. Those who are younger than the first form a group too.
pub type AgeGroups = List<Age> where every i in 1..it.size { it[i - 1] < it[i] }, "must be rising"

pub type Count = Int where 1 <= it <= 100

pub data Event {
  name: Name,
  starts_at: Moment,  // The first gun. Earlier readings are chip tests and warm-ups.
  courses: Courses,
  age_groups: AgeGroups = [20, 30, 40, 50, 60, 70],
  award_places: Count = 3,
  team_size: Count = 3,
}

pub Event is Json { is_saved = true }

pub fn Event.course(self, name: Str) -> read Course? {
  @courses.first_where(course => course.name == name)
}

// For claims, which don't rely on `Event.course`.
pub spec fn course_named(event: Event, name: Code) -> Course? {
  event.courses.first_where(course => course.name == name)
}

pub fn Course.has(self, checkpoint: Str) -> Bool {
  @stops.any(stop => stop.checkpoint == checkpoint)
}

// Returns a name such as "under 30", "30-39" or "40+".
pub fn Event.age_group(self, age: Age) -> Text {
  youngest = @age_groups.last_where(first_age => first_age <= age)
  next = @age_groups.first_where(first_age => first_age > age)
  match (youngest, next) {
    (none, none) => "all ages"
    (none, some(limit)) => "under {limit}"
    (some(first), some(limit)) => "{first}-{limit - 1}"
    (some(first), none) => "{first}+"
  }
}

// Places go by a group's name, so two ages have to share one just if no group begins between them.
pub proof fn groups_part_at_their_first_ages(event: Event, younger: Age, older: Age) {
  require younger <= older

  claim (event.age_group(younger) == event.age_group(older))
    == not event.age_groups.any(first_age => younger < first_age <= older)
}
