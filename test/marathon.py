#!/usr/bin/env python3
"""Runs a big city marathon through the built program, and prints how long each part takes.

A fastest pace of 3600 makes every stretch of every run a problem, which is the most work for the
server.
"""
import time
from concurrent.futures import ThreadPoolExecutor

from support.city import Marathon, reading, time_ms
from support.server import serve
from support.stopwatch import timed


def run_marathon(staff, marathon):
    event = marathon.run(staff)
    crew, referee, last = event.crew, event.referee, marathon.runners
    is_implausible = marathon.fastest_pace == 3600

    def carry_out(change):
        with timed(f"record a {change['type']}"):
            held = crew.correct(change)
        approve(held)

    def edit(runner_id, **fields):
        with timed(f"edit runner {runner_id}"):
            return crew.call("PATCH", f"runners/{runner_id}", fields)

    def approve(held):
        assert held["status"] == "pending", held
        with timed("review it"):
            digest = referee.get(f"corrections/{held['id']}/review")["digest"]
        with timed("accept it"):
            referee.post(f"corrections/{held['id']}/accept", {"digest": digest})

    def swap_the_winner():
        carry_out({"type": "swap_bibs", "a": 1, "b": last})

    def rule_on_the_winner(kind, **fields):
        """Returns the place of each runner who then has a ruling."""
        carry_out({"type": kind, "runner_id": 1, "reason": "🏃" * 500, **fields})
        with timed("the results that have a ruling"):
            return [line.get("place") for line in crew.get("results?ruled=true")["results"]]

    with timed("results"):
        original = crew.get("results")["results"]
    assert [(line["place"], line["time_ms"], line["is_flagged"]) for line in original] == [
        (bib, time_ms(bib), is_implausible) for bib in range(1, last + 1)
    ]
    with timed("one runner"):
        assert len(crew.get(f"runners/{last}")["splits"]) == marathon.checkpoints
    with timed("a page of runners, and a search for unlinked readings"):
        assert len(crew.get("runners")["items"]) == 1000
        assert crew.get("readings?unlinked=true")["items"] == []

    crowd = 12_000_000 // (marathon.runners * marathon.checkpoints)
    with timed(f"{crowd} people ask for the awards at once"), ThreadPoolExecutor(crowd) as pool:
        asking = [pool.submit(crew.get, "awards") for _ in range(crowd)]
        time.sleep(0.5)
        with timed("a reading, meanwhile"):
            event.mat.send([reading(1, marathon.stops[0])])
        assert all(asked.result() == asking[0].result() for asked in asking)

    swap_the_winner()
    with timed("awards"):
        awards = crew.get("awards")["awards"]
    assert min(awards, key=lambda award: award["time_ms"])["runner_ids"] == [last]
    swap_the_winner()

    assert rule_on_the_winner("disqualify") == [None]
    assert rule_on_the_winner("set_time", time_ms=604_800_000) == [last]
    assert rule_on_the_winner("lift_ruling") == []

    with timed("four swaps at once, at the back of the field"), ThreadPoolExecutor(4) as pool:
        swaps = pool.map(lambda _: crew.swap_bibs(last - 1, last)["status"], range(4))
        assert list(swaps) == ["pending" if is_implausible else "applied"] * 4
    assert crew.get("results")["results"] == original

    longest = {"name": "🏃" * 100, "team": "🦉" * 100}
    assert edit(last, **longest)["status"] == "applied"
    approve(edit(1, name="The winner"))
    edited = [{**original[0], "name": "The winner"}, *original[1:-1], {**original[-1], **longest}]
    assert crew.get("results")["results"] == edited


chosen = Marathon.from_arguments(__doc__)
with serve() as staff:
    run_marathon(staff, chosen)
