#!/usr/bin/env python3
"""The finish reads a box of 100 chips 10 times a second for 50 minutes, and then someone finishes.
The box doesn't fill the event, at the real quotas. This needs what largest.sh does.
"""
import sys
from concurrent.futures import ThreadPoolExecutor
from pathlib import Path

sys.path.append(str(Path(__file__).resolve().parent.parent / "test"))

from support.city import Marathon, chip_of, in_batches, reading, seen, time_ms
from support.server import serve
from support.stopwatch import timed


def leave_spare_chips_by_the_mat(staff):
    marathon = Marathon(runners=1)
    crew = marathon.open(staff).crew
    start, *_, finish = marathon.stops

    def tick(chip, n, stop=finish):
        return seen(chip, stop, 100 * n)

    def receipt_for(batch):
        receipt = crew.send(batch)
        return receipt["added"], receipt["repeated"], receipt["turned_away"]

    def read_box(ticks):
        return receipt_for([tick(f"s{chip}", n) for n in ticks for chip in range(100)])

    # The finisher's chip was tested there before the gun.
    assert receipt_for([tick(chip_of(1), -n) for n in range(2, 102)]) == (100, 0, 0)
    batches = in_batches(30_000, 50)
    with ThreadPoolExecutor(4) as pool:
        with timed("store 2,000,000 readings"):
            assert set(pool.map(read_box, batches[:400])) == {(5000, 0, 0)}
        with timed("turn away 1,000,000"):
            assert set(pool.map(read_box, batches[400:])) == {(0, 0, 5000)}

    assert receipt_for([tick(chip_of(1), -1), tick("s0", -1)]) == (1, 0, 1)
    mixed = [reading(1, finish), tick("s0", 1), tick("s0", 0), tick("s0", 0, start), tick("x", 0)]
    assert receipt_for(mixed) == (3, 1, 1) and receipt_for(mixed) == (0, 4, 1)
    assert crew.get("runners/1")["timing"]["time_ms"] == 20 + time_ms(1)

    # The most that a batch can have to look up.
    for n in range(100):
        assert receipt_for([tick(f"t{chip}", n) for chip in range(5000)]) == (5000, 0, 0)
    with timed("turn away a reading of each of 5,000 chips"):
        assert receipt_for([tick(f"t{chip}", 100) for chip in range(5000)]) == (0, 0, 5000)


with serve() as staff:
    leave_spare_chips_by_the_mat(staff)
