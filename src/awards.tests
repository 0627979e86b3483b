import ./event { Age }
import ./roster { Gender, Reading, Runner }
import ./samples { entrant, marathon_run, roster_of, sample_event }

// The sample event awards two places, and scores two runners for a team.
fn awards_after(finishers: [(Runner, Duration)]) -> List<Award> {
  (event, roster) = (sample_event(), roster_of(finishers.map(finisher => finisher.0)))
  var readings = List<Reading>()
  for index, (_, time) in finishers { readings += marathon_run("c{index + 1}", time) }
  standings = results.standings(event, roster, results.time_everyone(event, roster, readings))
  awards_for(event, standings)
}

fn awards_of(finishers: [(Runner, Duration)]) -> List<Text> {
  awards_after(finishers).map(award => {
    "{award.course} {award.category} {award.place} {award.winner} {award.runner_ids}"
  })
}

test "everyone who ties for an age group's last award gets it" {
  expect awards_of([
    (entrant("Ann", :female, 34), 4h),
    (entrant("Di", :female, 30), 3h),
    (entrant("Eve", :female, 39), 4h),
    (entrant("Flo", :female, 35), 4h + 1ms),
    (entrant("Gus", :nonbinary, 35), 6h),
  ])
    == [
      "marathon female 30-39 1 Di [2]",
      "marathon female 30-39 2 Ann [1]",
      "marathon female 30-39 2 Eve [3]",
      "marathon nonbinary 30-39 1 Gus [5]",
    ]
}

test "a team scores its fastest on one course, however they spell it, and needs enough of them" {
  awards = awards_of([
    (entrant("Ann", :female, 34, "Harriers"), 7h),
    (entrant("Bo", :male, 34, "harriers "), 4h),
    (entrant("Cy", :male, 34, "Harriers"), 3h),
    (entrant("Di", :female, 34, "Striders"), 2h),
    (entrant("Ed", :male, 34, "Striders"), 6h),
    (entrant("Flo", :female, 34, "Plodders"), 5h),
    (entrant("Gus", :male, 34, "Plodders"), 5h),
    (entrant("Hal", :male, 34, "Split"), 2h),
    (Runner { ..entrant("Ida", :female, 34, "Split"), course: "half" }, 2h),
  ])

  expect awards.filter(award => award.contains("teams"))
    == ["marathon teams 1 Harriers [3, 2]", "marathon teams 2 Striders [4, 5]"]
}

// ## Age groups

type AgeNearAnEdge = Age where 28 <= it <= 41

data Finisher { gender: Gender, age: AgeNearAnEdge, is_in_half: Bool, hours: Hours }

fn Finisher.course(self) -> Text {
  if @is_in_half { "half" } else { "marathon" }
}

fn Finisher.category(self) -> Text {
  "{@gender.name} " + if @age < 30 { "under 30" } else if @age < 40 { "30-39" } else { "40+" }
}

test "each age group's fastest are awarded, in order of course, category, place and id" (
  field: List<Finisher>,
) {
  var due = List<(Text, Text, Int, Int)>()
  for index, one in field {
    rivals =
      field.filter(other => other.course() == one.course() and other.category() == one.category())
    place = 1 + rivals.count(rival => rival.hours < one.hours)
    if place <= 2 { due.push((one.course(), one.category(), place, index + 1)) }
  }

  given = awards_after(field.map(one => {
    (Runner { ..entrant("Runner", one.gender, one.age), course: one.course() }, 1h * one.hours)
  }))

  expect given.map(award => "{award.course} {award.category} {award.place} {award.runner_ids}")
    == due.sorted().map(((course, category, place, id)) => "{course} {category} {place} [{id}]")
}

// ## However a team's name is typed

// Every character that has Unicode's White_Space property.
const whitespace: List<Char> = (
  "\t\n\u{b}\u{c}\r \u{85}\u{a0}\u{1680}\u{2000}\u{2001}\u{2002}\u{2003}"
    + "\u{2004}\u{2005}\u{2006}\u{2007}\u{2008}\u{2009}\u{200a}\u{2028}\u{2029}\u{202f}\u{205f}\u{3000}"
).char_list()

// These are all different teams.
const clubs: [Str] = ["roadrunners", "róadrunners", "road-runners", "straße", "δρόμος"]

type Club = Int where 0 <= it < clubs.size
type Space = Int where 0 <= it < whitespace.size
type Gap = List<Space> where it.size <= 2
type Hours = Int where 3 <= it <= 6  // So few that runners and teams often tie.

data Keystroke { gap_before: Gap, is_capital: Bool }

data Member {
  club: Club,
  hours: Hours,
  keystrokes: List<Keystroke>,  // These repeat for as long as the name lasts.
  gap_after: Gap,
  types_accents_apart: Bool,
}

fn Member.spelling(self) -> Text {
  name = if @types_accents_apart { unicode.nfd(clubs[@club]) } else { unicode.nfc(clubs[@club]) }
  var typed = ""
  for index, letter in name.char_list() {
    stroke = if @keystrokes.is_empty() {
      Keystroke { gap_before: [], is_capital: false }
    } else {
      @keystrokes[index % @keystrokes.size]
    }

    for space in stroke.gap_before { typed.push_char(whitespace[space]) }
    typed += if stroke.is_capital { unicode.upper("{letter}") } else { "{letter}" }
  }

  for space in @gap_after { typed.push_char(whitespace[space]) }
  typed
}

// The team awards that are due, going by the club that each runner meant. It compares no names.
fn awards_due(members: [Member]) -> List<Text> {
  ids = List.filled_by(members.size, index => index + 1)
  var teams = List<(List<Int>, Int)>()
  for club in 0..clubs.size {
    runners = ids.filter(id => members[id - 1].club == club).sorted_by(id => members[id - 1].hours)
    [first, second, ..] = runners else continue
    teams.push(([first, second], members[first - 1].hours + members[second - 1].hours))
  }

  teams.filter_map(((scorers, hours)) => {
    place = 1 + teams.count(other => other.1 < hours)
    if place > 2 { return none }
    "{place} {members[scorers[0] - 1].spelling()} {scorers} {(1h * hours).ms()}"
  })
}

test "team awards go by the club that runners meant, however they space or capitalize it" (
  members: List<Member>,
) {
  finishers =
    members.map(member => (entrant("Runner", :female, 35, member.spelling()), 1h * member.hours))
  given = awards_after(finishers)
    .filter(award => award.category == "teams")
    .map(award => "{award.place} {award.winner} {award.runner_ids} {award.time_ms}")

  expect given.sorted() == awards_due(members).sorted()
}

fn are_one_team(a: Text, b: Text) -> Bool {
  awards_after([(entrant("Ann", :female, 34, a), 3h), (entrant("Bo", :male, 36, b), 4h)])
    .any(award => award.category == "teams")
}

test "any whitespace is ignored anywhere in a name, even between a letter and its accent" {
  letters = "Ro\u{301}ad".char_list().map(letter => "{letter}")
  for space in whitespace {
    for at in 0..=letters.size {
      expect are_one_team("Róad", "{letters[..at].join("")}{space}{letters[at..].join("")}")
    }
  }
}

// Case and whitespace are as Unicode has them, with no rules for one language.
test are_one_team {
  "Straße", "STRASSE"                  => true
  "Νέος Δρόμος", "ΝΈΟΣΔΡΌΜΟΣ"          => true
  "Işık", "IŞIK"                       => false
  "İzmir", "izmir"                     => false
  "RoadRunners", "Road\u{200b}Runners" => false
}

// A Greek iota subscript folds to a whole iota, and an accent moves in front of it.
test "spacing is ignored even where it decides which letter an accent is on" {
  expect are_one_team("ᾳ \u{301}", "ᾳ\u{301}") and are_one_team("αι \u{301}", "αί")
  expect not are_one_team("ᾳ\u{301}", "αί")
}
