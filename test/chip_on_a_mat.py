#!/usr/bin/env python3
"""A runner hands in their chip, and the finish reads it 30 times a second all day. They can still
be looked up after a million readings.
"""
from concurrent.futures import ThreadPoolExecutor

from support.city import Marathon, chip_of, in_batches, seen
from support.server import serve
from support.stopwatch import timed

READINGS = 1_000_000
THREE_HOURS_MS = 3 * 3_600_000


def leave_a_chip_on_the_mat(staff):
    marathon = Marathon(runners=1, checkpoints=2)
    crew, finish = marathon.open(staff).crew, marathon.stops[-1]

    def read_chip(ticks):
        batch = [seen(chip_of(1), finish, THREE_HOURS_MS + 33 * n) for n in ticks]
        return crew.send(batch)["added"]

    with ThreadPoolExecutor(4) as pool:
        assert sum(pool.map(read_chip, in_batches(READINGS, 5000))) == READINGS
    with timed(f"one runner, with {READINGS} readings"):
        assert crew.get("runners/1")["timing"]["time_ms"] == THREE_HOURS_MS + 33


with serve() as staff:
    leave_a_chip_on_the_mat(staff)
