#!/usr/bin/env python3
"""A chip finishes while its bib is being swapped, and another copy of the server is asked who won.
It never shows a winner whom the swap then replaces with no referee.
"""
import time
from concurrent.futures import ThreadPoolExecutor

from support.city import Marathon, reading
from support.server import serve


def look_from_another_copy(staff):
    marathon = Marathon(runners=10_000)
    *on_the_way, finish = marathon.stops
    event = marathon.open(staff)
    marathon.run_past(event, on_the_way)
    desk, onlooker = event.crew, event.crew.on_second_copy()

    began = time.monotonic()
    assert desk.swap_bibs(9_999, 10_000)["status"] == "applied"
    usual = time.monotonic() - began

    # Each is faster than the last, and so wins.
    for bib, share in [(40, 0.2), (30, 0.4), (20, 0.6), (10, 0.8)]:
        paths = [f"runners/{bib}", f"runners/{bib + 1}", "results", "awards"]
        with ThreadPoolExecutor(5) as pool:
            swap = pool.submit(desk.swap_bibs, bib, bib + 1)
            time.sleep(usual * share)
            onlooker.send([reading(bib, finish)])
            *pages, results, awards = pool.map(onlooker.get, paths)
        winner = {"pending": bib, "applied": bib + 1}[swap.result()["status"]]
        assert [page["id"] for page in pages if "time_ms" in page["timing"]] == [winner]
        assert results["results"][0]["runner_id"] == winner
        assert min(awards["awards"], key=lambda award: award["time_ms"])["runner_ids"] == [winner]


with serve(copies=2) as staff:
    look_from_another_copy(staff)
