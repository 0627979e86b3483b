import /src/roster { Disqualification }
import /src/samples { disqualified, marathon_run, seen }

test "the digest changes with the awards at stake, and not with a runner's progress" {
  finished = marathon_run("c1", 3h)
  digest = review_of(finished, swap_spouses).digest()
  expect review_of(finished + [seen("c2", "10k", 1h)], swap_spouses).digest() == digest
  expect review_of(finished + marathon_run("c2", 4h), swap_spouses).digest() != digest
}

test "the digest changes with a new problem alone, and with whose it is and when" {
  sightings: List<List<Reading>> = [
    [],
    [seen("c1", "10k", 20m)],
    [seen("c2", "10k", 20m)],
    [seen("c1", "10k", 20m + 1us)],
    [seen("c1", "10k", 20m), seen("c1", "30k", 21m)],
  ]

  reviews = sightings.map(readings => review_of(readings, swap_spouses))
  expect reviews.all(each => not each.changes_awards())
  expect Set.of(reviews.map(each => each.digest())).size == reviews.size
}

test "the digest changes with a ruling's reason alone" {
  other: Ruling = :disqualify(Disqualification { reason: "Took the bus" })
  expect review_in(with_rulings([(1, disqualified)]), swap_spouses).digest()
    != review_in(with_rulings([(1, other)]), swap_spouses).digest()
}
