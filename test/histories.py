#!/usr/bin/env python3
"""Whatever races came before, no request in a new one needs an `analyze` first. It needs psql."""
import itertools
import timeit
from dataclasses import replace
from functools import partial

from support import database
from support.city import Marathon, chip_of, entry, reading
from support.server import serve

NEW_RACE = Marathon(runners=5000, checkpoints=4)

# How many runners each of the earlier races had.
HISTORIES = [[2, 2, 2], [60], list(range(1, 81)), [5000, 5000, 5000], [3, 10_000, 300]]


def requests_of(crew):
    """Returns a function for each kind of request, by its name."""
    last, start = NEW_RACE.runners, NEW_RACE.stops[0]
    newcomers = itertools.count(last + 1)
    paths = [
        "runners", f"runners?bib={last}", f"runners/{last}", "results", "awards", "corrections",
        "readings", "readings?unlinked=true", f"readings?chip={chip_of(last)}",
        f"readings?chip={chip_of(last)}&unlinked=true",
    ]
    return {
        **{path: partial(crew.get, path) for path in paths},
        "a registration": lambda: crew.register([entry(next(newcomers)) for _ in range(100)]),
        "a batch": lambda: crew.send([reading(next(newcomers), start) for _ in range(100)]),
        "a swap": lambda: crew.swap_bibs(last - 1, last),
    }


def time_each(requests):
    """Takes the best of three, since the machine may be busy."""
    return {what: min(timeit.repeat(ask, number=1, repeat=3)) for what, ask in requests.items()}


def race_after_others(staff, sizes):
    database.run_earlier_races(staff, [replace(NEW_RACE, runners=size) for size in sizes])
    requests = requests_of(NEW_RACE.run(staff).crew)
    as_it_comes = time_each(requests)
    database.analyze()
    limits = {what: 0.2 + 10 * seconds for what, seconds in time_each(requests).items()}
    slow = {what: seconds for what, seconds in as_it_comes.items() if seconds > limits[what]}
    assert not slow, f"these took too many seconds: {slow}"


for history in HISTORIES:
    print(f"After races of {history} runners:", flush=True)
    with serve() as staff:
        race_after_others(staff, history)
    database.drop_everything()
