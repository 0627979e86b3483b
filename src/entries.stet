// When runners may join a race with no referee looking. They come as a roster of their own.
import ./change { is_connected }
import ./results { Race, time_everyone }
import ./roster { Bib, Chip, Reading, Roster, RunnerId }

pub type Clash = bib_taken | chip_taken | chip_already_read

// Nobody has the newcomers' bibs or chips, and no mat has seen those chips since the gun.
pub spec fn are_new(race: Race, newcomers: Roster) -> Bool {
  (every bib, _ in newcomers.wearers { not race.roster.wearers.has(bib) })
    and (every chip, _ in newcomers.fittings { not race.roster.fittings.has(chip) })
    and every reading in race.readings {
      reading.at < race.event.starts_at or not newcomers.fittings.has(reading.chip)
    }
}

// The race only needs the links and readings of the newcomers' bibs and chips.
pub fn find_clash(race: Race, newcomers: Roster) -> Clash? {
  claim (result is none) == are_new(race, newcomers)

  if newcomers.wearers.any((bib, _) => race.roster.wearers.has(bib)) { return :bib_taken }
  if newcomers.fittings.any((chip, _) => race.roster.fittings.has(chip)) { return :chip_taken }
  is_read = race.readings.any(
    reading => reading.at >= race.event.starts_at and newcomers.fittings.has(reading.chip)
  )

  if is_read { :chip_already_read } else { none }
}

spec fn is_union(joined: Roster, roster: Roster, newcomers: Roster) -> Bool {
  (every id: RunnerId {
    joined.runners.get(id) == (roster.runners.get(id) else newcomers.runners.get(id))
  })
    and (every bib: Bib {
      joined.wearers.get(bib) == (roster.wearers.get(bib) else newcomers.wearers.get(bib))
    })
    and every chip: Chip {
      joined.fittings.get(chip) == (roster.fittings.get(chip) else newcomers.fittings.get(chip))
    }
}

// Newcomers start with no time and no flag, and everyone else is timed as before.
pub proof fn newcomers_change_no_time(race: Race, newcomers: Roster, joined: Roster) {
  require are_new(race, newcomers), is_union(joined, race.roster, newcomers)
  require is_connected(race.event, race.roster), is_connected(race.event, newcomers)
  require every id, _ in newcomers.runners { not race.roster.runners.has(id) }

  claim if time_everyone(race.event, joined, race.readings) returns after {
    if time_everyone(race.event, race.roster, race.readings) returns before {
      every id, _ in race.roster.runners { after.get(id) == before.get(id) }
    }
  }

  claim if time_everyone(race.event, joined, race.readings) returns after {
    every id, _ in newcomers.runners {
      after.get(id) is some(run) and run.time_ms is none and not run.is_flagged()
    }
  }

  prove every reading: Reading {
    joined.owner(reading)
      == if newcomers.fittings.has(reading.chip) {
        newcomers.owner(reading)
      } else {
        race.roster.owner(reading)
      }
  }

  prove every id, _ in race.roster.runners {
    race.readings.filter(reading => joined.owner(reading) == id)
      == race.readings.filter(reading => race.roster.owner(reading) == id)
  } by {
    filter_same(
      race.readings,
      reading => joined.owner(reading) == id,
      reading => race.roster.owner(reading) == id,
    )
  }

  prove every id, runner in race.roster.runners { joined.runners.get(id) == runner }
  prove every id, runner in newcomers.runners { joined.runners.get(id) == runner }
  prove every id, _ in newcomers.runners {
    every reading in race.readings.filter(each => joined.owner(each) == id) {
      reading.at < race.event.starts_at
    }
  }
}
