#!/usr/bin/env python3
"""Ten swaps are sent at once, while mats and people keep two copies of the server busy. The swaps
aren't starved, and no batch waits for them all.
"""
import threading
import time
from concurrent.futures import ThreadPoolExecutor
from dataclasses import replace
from functools import partial

from support.city import Marathon, reading
from support.server import serve


def correct_a_busy_race(staff, marathon):
    event, other = marathon.run(staff), replace(marathon, runners=1).open(staff)
    last, stops = marathon.runners, marathon.stops
    is_over = threading.Event()

    def keep_calling(pause, ask):
        """Gives `ask` the number of each call, and returns how long the slowest took."""
        times = []
        while not (times and is_over.wait(pause)):
            began = time.monotonic()
            ask(len(times))
            times.append(time.monotonic() - began)
        return max(times)

    def read_strays(mat, stop, tick):
        mat.send([reading(last + 1 + 50 * tick + i, stop) for i in range(50)])

    def refresh(client, path, _tick):
        client.get(path)

    # Each caller is a pause in seconds, and what they ask between pauses.
    mats, onlooker = [event.mat, event.mat.on_second_copy()], event.crew.on_second_copy()
    callers = {
        "batch": [(1, partial(read_strays, mats[n % 2], stops[n % len(stops)])) for n in range(20)],
        "batch for another event": [(0.02, partial(read_strays, other.mat, stops[0]))],
        "results": [(0, partial(refresh, event.crew, "results"))],
        "page on the same copy": [(0.01, partial(refresh, event.crew, "runners/1"))] * 10,
        "page on the other copy": [(0.01, partial(refresh, onlooker, "runners/1"))] * 10,
    }
    with ThreadPoolExecutor(60) as pool:
        calls = {what: [pool.submit(keep_calling, *c) for c in callers[what]] for what in callers}
        began, bibs = time.monotonic(), range(last - 20, last, 2)
        try:
            swaps = list(pool.map(lambda bib: event.crew.swap_bibs(bib, bib + 1)["status"], bibs))
        finally:
            is_over.set()
        all_ten = time.monotonic() - began
    slowest = {what: max(each.result() for each in calls[what]) for what in calls}
    print(f"{all_ten:6.2f} s  ten swaps")
    for what, seconds in slowest.items():
        print(f"{seconds:6.2f} s  the slowest {what}")
    assert swaps == ["applied"] * 10

    # This leaves room for a busy machine. src/scenes/waiting.tests says exactly who waits.
    assert max(slowest["batch"], slowest["batch for another event"]) < all_ten / 3


chosen = Marathon.from_arguments(__doc__)
with serve(copies=2) as staff:
    correct_a_busy_race(staff, chosen)
