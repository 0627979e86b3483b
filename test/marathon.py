#!/usr/bin/env python3
"""Runs a big city marathon through the built program, and prints how long each part takes.

Its arguments are the number of runners, the number of checkpoints, and the fastest possible pace.
A pace of 3600 makes every stretch of every run a problem, which is the most work for the server.
With SCENE=chip_on_a_mat, it runs a small race in which one chip has a million readings.
"""
import json
import os
import secrets
import subprocess
import sys
import time
import urllib.request
from concurrent.futures import ThreadPoolExecutor
from contextlib import contextmanager
from datetime import datetime, timedelta, timezone

RUNNERS, CHECKPOINTS, PACE = map(int, sys.argv[1:] or (30_000, 10, 150))
IS_IMPLAUSIBLE = PACE == 3600
GUN = datetime(2027, 4, 18, 8, tzinfo=timezone.utc)
ADMIN = secrets.token_hex(16)
STOPS = [
    {"checkpoint": f"mat-{n}", "meters": 42_195 * n // (CHECKPOINTS - 1)} for n in range(CHECKPOINTS)
]


def call(token, path, body=None):
    headers = {"authorization": f"Bearer {token}", "content-type": "application/json"}
    if body is not None:
        headers["idempotency-key"] = secrets.token_hex(16)
        body = json.dumps(body).encode()
    request = urllib.request.Request(os.environ["URL"] + path, body, headers)
    with urllib.request.urlopen(request, timeout=120) as reply:
        return json.load(reply)


@contextmanager
def timed(what):
    began = time.monotonic()
    yield
    print(f"{time.monotonic() - began:6.2f} s  {what}", flush=True)


def hire(role):
    account = call(ADMIN, "/accounts", {"name": role, "role": role})["id"]
    return call(ADMIN, f"/accounts/{account}/token", {})["token"]


def in_batches(count, size):
    return [range(first, min(first + size, count + 1)) for first in range(1, count + 1, size)]


def entry(bib):
    return {
        "name": f"Runner number {bib}",
        "gender": ["female", "male"][bib % 2],
        "age": 18 + bib // 2 % 60,
        "team": f"Running club {bib % 997}",
        "course": "marathon",
        "bib": bib,
        "chips": [f"CHIP{bib:08}"],
    }


def time_ms(bib):
    """Lower bibs are faster."""
    return 8_000_000 + 100 * bib


def reading(bib, stop):
    at = GUN + timedelta(milliseconds=20 * bib + time_ms(bib) * stop["meters"] // 42_195)
    return {"chip": f"CHIP{bib:08}", "checkpoint": stop["checkpoint"], "at": at.isoformat()}


def run_marathon():
    reader, crew, referee = hire("reader"), hire("crew"), hire("referee")
    courses = [{"name": "marathon", "stops": STOPS, "fastest_pace": PACE}]
    setup = {"name": "Big City", "starts_at": GUN.isoformat(), "courses": courses}
    event = f"/events/{call(ADMIN, '/events', setup)['id']}"

    def send(stop):
        return sum(
            call(reader, f"{event}/readings", {"readings": [reading(b, stop) for b in bibs]})["added"]
            for bibs in in_batches(RUNNERS, 5000)
        )

    def swap(a, b):
        return call(crew, f"{event}/corrections", {"change": {"type": "swap_bibs", "a": a, "b": b}})

    def swap_the_winner():
        with timed("record a swap of the winner's bib"):
            held = swap(1, RUNNERS)
        assert held["status"] == "pending", held
        with timed("review it"):
            digest = call(referee, f"{event}/corrections/{held['id']}/review")["digest"]
        with timed("accept it"):
            call(referee, f"{event}/corrections/{held['id']}/accept", {"digest": digest})

    with timed(f"register {RUNNERS} runners"):
        for bibs in in_batches(RUNNERS, 1000):
            call(crew, f"{event}/runners", {"runners": [entry(bib) for bib in bibs]})
    with timed(f"send {RUNNERS * CHECKPOINTS} readings"), ThreadPoolExecutor(4) as pool:
        assert sum(pool.map(send, STOPS)) == RUNNERS * CHECKPOINTS
    with timed("results"):
        original = call(crew, f"{event}/results")["results"]
    assert [(line["place"], line["time_ms"], line["is_flagged"]) for line in original] == [
        (bib, time_ms(bib), IS_IMPLAUSIBLE) for bib in range(1, RUNNERS + 1)
    ]
    with timed("one runner"):
        assert len(call(crew, f"{event}/runners/{RUNNERS}")["splits"]) == CHECKPOINTS
    with timed("a page of runners, and a search for unlinked readings"):
        assert len(call(crew, f"{event}/runners")["items"]) == 1000
        assert call(crew, f"{event}/readings?unlinked=true")["items"] == []

    crowd = 12_000_000 // (RUNNERS * CHECKPOINTS)
    with timed(f"{crowd} people ask for the awards at once"), ThreadPoolExecutor(crowd) as pool:
        asking = [pool.submit(call, crew, f"{event}/awards") for _ in range(crowd)]
        time.sleep(0.5)
        with timed("a reading, meanwhile"):
            call(reader, f"{event}/readings", {"readings": [reading(1, STOPS[0])]})
        assert all(asked.result() == asking[0].result() for asked in asking)

    swap_the_winner()
    with timed("awards"):
        awards = call(crew, f"{event}/awards")["awards"]
    assert min(awards, key=lambda award: award["time_ms"])["runner_ids"] == [RUNNERS]
    swap_the_winner()

    with timed("four swaps at once, at the back of the field"), ThreadPoolExecutor(4) as pool:
        swaps = pool.map(lambda _: swap(RUNNERS - 1, RUNNERS)["status"], range(4))
        assert list(swaps) == ["pending" if IS_IMPLAUSIBLE else "applied"] * 4
    assert call(crew, f"{event}/results")["results"] == original


def leave_a_chip_on_the_mat():
    """A runner hands in their chip, and the finish reads it 30 times a second all day."""
    crew, count = hire("crew"), 1_000_000
    courses = [{"name": "marathon", "stops": [STOPS[0], STOPS[-1]]}]
    setup = {"name": "Small Town", "starts_at": GUN.isoformat(), "courses": courses}
    event = f"/events/{call(ADMIN, '/events', setup)['id']}"
    call(crew, f"{event}/runners", {"runners": [entry(1)]})

    def send(ticks):
        times = [GUN + timedelta(hours=3, milliseconds=33 * tick) for tick in ticks]
        batch = [{**reading(1, STOPS[-1]), "at": at.isoformat()} for at in times]
        return call(crew, f"{event}/readings", {"readings": batch})["added"]

    with ThreadPoolExecutor(4) as pool:
        assert sum(pool.map(send, in_batches(count, 5000))) == count
    with timed(f"one runner, with {count} readings"):
        assert call(crew, f"{event}/runners/1")["timing"]["time_ms"] == 3 * 3_600_000 + 33


def wait_until_ready(server):
    for _ in range(600):
        assert server.poll() is None, "the server stopped"
        try:
            return urllib.request.urlopen(os.environ["URL"] + "/healthz", timeout=5).close()
        except OSError:
            time.sleep(0.1)
    sys.exit("the server didn't start")


with subprocess.Popen([os.environ["PROGRAM"]], env={**os.environ, "ADMIN_TOKEN": ADMIN}) as server:
    try:
        wait_until_ready(server)
        if os.environ.get("SCENE") == "chip_on_a_mat":
            leave_a_chip_on_the_mat()
        else:
            run_marathon()
    finally:
        server.terminate()
