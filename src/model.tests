// A slow, plain version of the service for the sample event, to compare the server with. It's
// written from README.md and NOTES.md, and calls none of the server's code. Times are in minutes
// after the gun.

pub type Id = Int where 1 <= it <= 4      // Runner n starts with bib 100 + n and chip cn.
pub type ChipId = Int where 1 <= it <= 6  // The last two are spares.

pub type Fix =
  | swap_bibs(Id, Id)
  | swap_chips(ChipId, ChipId)
  | replace_chip(ChipId, ChipId, Hour)
  | assign_chip(ChipId, Id, Hour?, Hour?)  // With its `since` and `until`.
  | remove_chip(ChipId)
  | change_course(Id, Bool)
  | merge_entries(Id, Id)
  | rule(Id, Ruling)
  | lift_ruling(Id)
  | edit_runner(Id, Edit)

// A time of one hour is possible on the half alone.
pub type Ruling = disqualified | hours(HandHours)
pub type HandHours = Int where 1 <= it <= 4

pub type Hour = Int where 0 <= it <= 4

// A field is none if it isn't sent.
pub data Edit { name: Name?, gender: Gender?, age: Age?, team: Team?? }

pub fn Edit.is_empty(self) -> Bool {
  @name is none and @gender is none and @age is none and @team is none
}

pub type Name = kim | lee
pub type Gender = female | male

// A club, and how a runner types its name.
pub table Team | club: Str | spelling: Str {
  red          | "Red"     | "Red Star"
  red_joined   | "Red"     | "REDSTAR"
  red_spaced   | "Red"     | " red\u{a0}\tstar"
  blue         | "Blue"    | "Blue Star"
}

// The ages on either side of each edge between the sample's groups.
pub table Age | years: Int | group: Str {
  twenty_nine | 29         | "under 30"
  thirty      | 30         | "30-39"
  thirty_nine | 39         | "30-39"
  forty       | 40         | "40+"
}

pub data Worn { chip: Int, bib: Int, since: Int = -999, until: Int = 999 }
pub data Read { chip: Int, checkpoint: Text, minute: Int }

pub data Model {
  ages: [Age; 4],
  names: [Name; 4] = [:kim; 4],
  genders: [Gender; 4] = [:female, :female, :female, :male],
  teams: [Team?; 4] = [Team.red, Team.red_joined, Team.blue, Team.red_spaced],
  entered: List<Int> = [1, 2, 3, 4],
  in_half: List<Int> = [],
  wearers: List<Int> = [1, 2, 3, 4],  // By bib.
  worn: List<Worn> = [1, 2, 3, 4].map(n => Worn { chip: n, bib: n }),
  reads: List<Read> = [],
  rulings: [Ruling?; 4] = [none; 4],  // By runner.
}

// Returns none if the fix makes no sense.
pub fn Model.fixed(self, fix: Fix) -> Model? {
  var next = self
  match fix {
    :swap_bibs(a, b) => {
      if a == b { return none }
      next.wearers.swap(a - 1, b - 1)
    }
    :swap_chips(a, b) => {
      if @worn.count(each => each.chip == a or each.chip == b) != 2 { return none }
      for edit each in next.worn {
        if each.chip == a or each.chip == b { each.chip = a + b - each.chip }
      }
    }
    :replace_chip(broken, spare, hour) => {
      at = try @worn.find_where(
        each => each.chip == broken and each.since <= hour * 60 < each.until
      )
      if @worn.any(each => each.chip == spare) { return none }
      next.worn[at].until = hour * 60
      next.worn.push(Worn { ..@worn[at], chip: spare, since: hour * 60 })
    }
    :assign_chip(chip, bib, from, to) => {
      (since, until) = (from.map(hour => hour * 60) else -999, to.map(hour => hour * 60) else 999)
      if until <= since { return none }
      next.worn = @worn.filter(each => each.chip != chip) + [Worn { chip, bib, since, until }]
    }
    :remove_chip(chip) => _ = next.worn.remove(try @worn.find_where(each => each.chip == chip))
    :change_course(id, is_half) => {
      if not @entered.has(id) { return none }
      next.in_half.retain(other => other != id)
      if is_half { next.in_half.push(id) }
    }
    :merge_entries(keep, duplicate) => {
      if keep == duplicate or not @entered.has(keep) or not @entered.has(duplicate) { return none }
      next.entered.retain(id => id != duplicate)
      next.wearers = @wearers.map(id => if id == duplicate { Int(keep) } else { id })
      if @rulings[duplicate - 1] is not none {
        if @rulings[keep - 1] is not none { return none }
        next.rulings.swap(keep - 1, duplicate - 1)
      }
    }
    :rule(id, ruling) => {
      if not @entered.has(id) { return none }
      next.rulings[id - 1] = ruling
    }
    :lift_ruling(id) => {
      if @rulings[id - 1] is none { return none }
      next.rulings[id - 1] = none
    }
    :edit_runner(id, sent) => {
      if sent.is_empty() or not @entered.has(id) { return none }
      if sent.name is some(name) { next.names[id - 1] = name }
      if sent.gender is some(gender) { next.genders[id - 1] = gender }
      if sent.age is some(age) { next.ages[id - 1] = age }
      if sent.team is some(team) { next.teams[id - 1] = team }
    }
  }

  for id in next.entered {
    if next.rulings[id - 1] is some(:hours(hours))
        and not can_follow((0, 0), (next.stops(id)["finish"], hours * 60)) {
      return none
    }
  }

  next
}

pub fn Model.is_named(self, fix: Fix, id: Int) -> Bool {
  bibs = [1, 2, 3, 4].filter(bib => @wearers[bib - 1] == id)
  chips = @worn.filter(each => bibs.has(each.bib)).map(each => each.chip)
  match fix {
    :swap_bibs(a, b) => bibs.has(a) or bibs.has(b)
    :swap_chips(a, b) | :replace_chip(a, b, _) => chips.has(a) or chips.has(b)
    :assign_chip(chip, bib, _, _) => chips.has(chip) or bibs.has(bib)
    :remove_chip(chip) => chips.has(chip)
    :merge_entries(a, b) => id == a or id == b
    :change_course(named, _) | :rule(named, _) | :lift_ruling(named) | :edit_runner(named, _) =>
      id == named
  }
}

// What a review of this fix shows: each runner, and their ruling before and after it.
pub fn Model.rulings_at_stake(self, fix: Fix, next: Model) -> List<(Int, Ruling?, Ruling?)> {
  @entered
    .map(id => (id, @rulings[id - 1], next.rulings[id - 1]))
    .filter(((id, before, after)) => @is_named(fix, id) and (before else after) is not none)
}

// Each runner whom this fix names, with their details, bibs and chips.
pub fn Model.runners_named(self, fix: Fix) -> List<Text> {
  @entered.filter(id => @is_named(fix, id)).map(id => {
    bibs = [1, 2, 3, 4].filter(bib => @wearers[bib - 1] == id)
    chips = @worn.filter(each => bibs.has(each.bib)).sorted_by(each => each.chip)
    team = @teams[id - 1]?.spelling else "-"
    "{id} {@names[id - 1]} {@genders[id - 1]} {@ages[id - 1].years} {team} {@course(id)} {bibs} {chips}"
  })
}

fn Model.reads_of(self, id: Int) -> List<Read> {
  @reads.filter(
    each => each.minute >= 0 and @worn.any(worn => {
      worn.chip == each.chip
        and @wearers[worn.bib - 1] == id
        and worn.since <= each.minute < worn.until
    })
  )
}

fn Model.course(self, id: Int) -> Text {
  if @in_half.has(id) { "half" } else { "marathon" }
}

fn Model.stops(self, id: Int) -> Map<Text, Int> {
  if @in_half.has(id) {
    return Map.of_pairs([("start", 0), ("10k", 10_000), ("finish", 21_098)])
  }

  Map.of_pairs([("start", 0), ("10k", 10_000), ("30k", 30_000), ("finish", 42_195)])
}

// Each point is a distance and a minute.
fn can_follow(a: (Int, Int), b: (Int, Int)) -> Bool {
  a.0 >= b.0 or (b.1 - a.1) * 60_000 >= (b.0 - a.0) * 150
}

// Tries every pair of readings.
pub fn Model.is_plausible(self, id: Int) -> Bool {
  stops = @stops(id)
  points = @reads_of(id)
      .filter_map(each => stops.get(each.checkpoint).map(meters => (meters, each.minute)))
    + [(0, 0)]
  points.all(a => points.all(b => can_follow(a, b)))
}

// The reads that are one of a pair which can't both be right.
pub fn Model.suspect_reads(self, id: Int) -> List<Read> {
  stops = @stops(id)
  reads = @reads_of(id).filter(each => stops.has(each.checkpoint))
  points = reads.map(each => (stops[each.checkpoint], each.minute)) + [(0, 0)]
  reads.filter(each => {
    point = (stops[each.checkpoint], each.minute)
    points.any(other => not (can_follow(point, other) and can_follow(other, point)))
  })
}

// The runner has the same course and the same reads in both.
pub fn Model.has_same_run(self, other: Model, id: Int) -> Bool {
  @course(id) == other.course(id) and @reads_of(id) == other.reads_of(id)
}

pub fn Model.is_all_plausible(self) -> Bool { @entered.all(id => @is_plausible(id)) }

fn Model.is_flagged(self, id: Int) -> Bool {
  (stops, places) = (@stops(id), @reads_of(id).map(each => each.checkpoint))
  furthest = places.filter_map(place => stops.get(place)).max() else 0
  not @is_plausible(id)
    or places.any(place => not stops.has(place))
    or stops.any((place, meters) => meters < furthest and not places.has(place))
}

fn Model.time(self, id: Int) -> Int? {
  reads = @reads_of(id)
  finish = try reads.filter(each => each.checkpoint == "finish").map(each => each.minute).min()
  starts = reads.filter(each => each.checkpoint == "start" and each.minute < finish)
  (finish - (starts.map(each => each.minute).max() else 0)) * 60_000
}

// How many fewer runners would have a time from their reads.
pub fn Model.finishers_lost(self, next: Model) -> Int {
  had = @entered.count(id => @time(id) is not none)
  max(had - next.entered.count(id => next.time(id) is not none), 0)
}

fn Model.official_time(self, id: Int) -> Int? {
  match @rulings[id - 1] {
    some(:disqualified) => none
    some(:hours(hours)) => hours * 3_600_000
    none => @time(id)
  }
}

// The runner's time beats the fastest pace over the whole course, and isn't the one they had on it.
pub fn Model.has_new_impossible_time(self, before: Model, id: Int) -> Bool {
  @time(id) is some(time)
    and time < @stops(id)["finish"] * 150
    and (before.time(id) != time or before.course(id) != @course(id))
}

fn Model.category(self, id: Int) -> Text { "{@genders[id - 1]} {@ages[id - 1].group}" }

// Returns 0 for someone who hasn't finished.
fn Model.place(self, id: Int, is_by_category: Bool) -> Int {
  time = @official_time(id) else return 0
  1 + @entered.count(other => {
    @course(other) == @course(id)
      and @official_time(other) is some(theirs)
      and theirs < time
      and (not is_by_category or @category(other) == @category(id))
  })
}

pub fn Model.results(self) -> List<Text> {
  @entered.map(
    id => "{id} {@course(id)} {@official_time(id) else -1} {@place(id, false)} {@place(id, true)} {@is_flagged(id)}"
  )
}

pub fn Model.details(self) -> List<Text> {
  @entered.map(id => "{id} {@names[id - 1]} {@category(id)} {@teams[id - 1]?.spelling else "-"}")
}

pub fn Model.awards(self) -> List<Text> {
  var awards = @entered.filter(id => 1 <= @place(id, true) <= 2).map(id => {
    "{@course(id)} {@category(id)} {@place(id, true)} [{id}] {@official_time(id) else -1} {@is_flagged(id)} {@names[id - 1]}"
  })

  // There are only two teams, so each that has a time has an award.
  for course in ["half", "marathon"] {
    teams = ["Red", "Blue"].filter_map(club => @scorers(course, club))
    for best in teams {
      place = 1 + teams.count(others => @total_time(others) < @total_time(best))
      winner = @teams[best[0] - 1]?.spelling else "-"
      awards.push(
        "{course} teams {place} {best} {@total_time(best)} {best.any(id => @is_flagged(id))} {winner}"
      )
    }
  }

  awards.sorted()
}

fn Model.scorers(self, course: Str, club: Str) -> List<Int>? {
  finishers = @entered
    .filter(
      id => @teams[id - 1]?.club == club
        and @course(id) == course
        and @official_time(id) is not none
    )
    .sorted_by(id => @official_time(id) else -1)

  if finishers.size >= 2 { copy finishers[..2] } else { none }
}

fn Model.total_time(self, ids: [Int]) -> Int { ids.sum(id => @official_time(id) else -1) }

// An event's readings, some of which are only counted.
pub data Store { reads: List<Read>, others: Int }

// Returns how many were added, repeated and turned away, or none if the batch is refused.
pub fn Store.receive(edit self, batch: [Read]) -> [Int; 3]? {
  var next = @reads, receipt = [0; 3]
  for sent in batch {
    had = @reads.count(each => {
      each.chip == sent.chip
        and each.checkpoint == sent.checkpoint
        and (each.minute < 0) == (sent.minute < 0)
    })

    if next.has(sent) {
      receipt[1] += 1
    } else if @others + @reads.size >= 2_000_000 and had >= 100 {
      receipt[2] += 1
    } else {
      receipt[0] += 1
      next.push(sent)
    }
  }

  if @others + next.size > 3_000_000 { return none }
  @reads = next
  receipt
}
