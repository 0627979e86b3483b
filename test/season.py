#!/usr/bin/env python3
"""Searches are quick in a database's 16th race, and don't hold up a reading. This needs psql."""
from concurrent.futures import ThreadPoolExecutor

from support.city import Marathon, reading
from support.database import run_earlier_races
from support.server import serve
from support.stopwatch import timed


def search_after_a_season(staff):
    marathon = Marathon(runners=20_000, checkpoints=4)
    run_earlier_races(staff, [marathon] * 15)
    crew = marathon.run(staff).crew

    def ids(path):
        return [item["id"] for item in crew.get(path)["items"]]

    with timed("find a bib", limit=1):
        assert ids("runners?bib=7") == [7]
    with timed("search for unlinked readings", limit=1):
        assert ids("readings?unlinked=true") == []
    with timed("a page of runners", limit=1):
        assert ids("runners") == list(range(1, 1001))
    with ThreadPoolExecutor(16) as pool:
        found = pool.map(lambda bib: ids(f"runners?bib={bib}"), range(1, 17))
        with timed("a reading, among 16 searches", limit=1):
            assert crew.send([reading(marathon.runners + 1, marathon.stops[0])])["added"] == 1
        assert list(found) == [[bib] for bib in range(1, 17)]


with serve() as staff:
    search_after_a_season(staff)
