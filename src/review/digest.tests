import random
import /src/change { Assignment, BibSwap, ChipSwap, Merge }
import /src/roster { Disqualification, Fitting }
import /src/samples { disqualified, entrant, marathon_run, roster_of, sample_event, seen }

test "the digest changes with the awards at stake, and not with a runner's progress" {
  finished = marathon_run("c1", 3h)
  digest = review_of(finished, swap_spouses).digest()
  expect review_of(finished + [seen("c2", "10k", 1h)], swap_spouses).digest() == digest
  expect review_of(finished + marathon_run("c2", 4h), swap_spouses).digest() != digest
}

test "the digest changes with a new problem alone, and with whose it is and when" {
  sightings: List<List<Reading>> = [
    [],
    [seen("c1", "10k", 20m)],
    [seen("c2", "10k", 20m)],
    [seen("c1", "10k", 20m + 1us)],
    [seen("c1", "10k", 20m), seen("c1", "30k", 21m)],
  ]

  reviews = sightings.map(readings => review_of(readings, swap_spouses))
  expect reviews.all(each => not each.reasons().changed_awards)
  expect Set.of(reviews.map(each => each.digest())).size == reviews.size
}

test "the digest changes with a ruling's reason alone" {
  other: Ruling = :disqualify(Disqualification { reason: "Took the bus" })
  expect review_in(with_rulings([(1, disqualified)]), swap_spouses).digest()
    != review_in(with_rulings([(1, other)]), swap_spouses).digest()
}

// ## The order that a race is loaded in

type Seat = Int where 0 <= it <= 5

fn shuffled<K: Key + Copy + Owned, V: Copy + Owned>(
  map: Map<K, V>,
  edit rng: random.Rng,
) -> Map<K, V> {
  var keys = map.keys()
  rng.shuffle(edit keys)
  Map.of(keys, key => (key, map[key]))
}

// Three runners have two bibs each, and six chips are dealt among those. Nearly every run has a
// problem, so that a change often brings several.
test "a review is the same in whatever order its race was loaded" (
  bibs_of_chips: [Seat; 6],
  sightings: [(Seat, Seat, Seat); 18],
  seed: u64,
) {
  var roster = roster_of(["Ann", "Bea", "Cat"].map(name => entrant(name, :female, 35, "Owls")))
  for id in 1..=3 { roster.wearers[103 + id] = id }
  for index, seat in bibs_of_chips {
    roster.fittings["c{index + 1}"] = Fitting { bib: 101 + seat }
  }

  var readings = sightings.map(((chip, stop, half_hours)) => {
    seen("c{chip + 1}", ["start", "10k", "finish"][stop % 3], 30m * half_hours)
  })

  race = Race { event: sample_event(), roster, readings }
  var rng = random.new(seed)
  rng.shuffle(edit readings)
  roster.runners = shuffled(roster.runners, edit rng)
  roster.wearers = shuffled(roster.wearers, edit rng)
  roster.fittings = shuffled(roster.fittings, edit rng)
  reloaded = Race { ..race, roster, readings }

  for n in 2..=6 {
    changes: [Change] = [
      :swap_bibs(BibSwap { a: 101, b: 100 + n }),
      :swap_chips(ChipSwap { a: "c1", b: "c{n}" }),
      :assign_chip(Assignment { chip: "c1", bib: 100 + n }),
      :merge_entries(Merge { keep: 2 + n % 2, duplicate: 1 }),
    ]

    for proposed in changes {
      (first, again) = (review_in(race, proposed), review_in(reloaded, proposed))
      expect json.encode(again) == json.encode(first) and again.digest() == first.digest()
    }
  }
}
