#!/usr/bin/env python3
"""Runs a big city marathon through the built program, and prints how long each part takes.

Its arguments are the number of runners, the number of checkpoints, and the fastest possible pace.
A pace of 3600 makes every stretch of every run a problem, which is the most work for the server.
SCENE names another of `SCENES` to run instead.
"""
import itertools
import json
import os
import secrets
import subprocess
import sys
import threading
import time
import timeit
import urllib.request
from concurrent.futures import ThreadPoolExecutor
from contextlib import ExitStack, contextmanager, redirect_stdout
from datetime import datetime, timedelta, timezone
from functools import partial

RUNNERS, CHECKPOINTS, PACE = map(int, sys.argv[1:] or (30_000, 10, 150))
IS_IMPLAUSIBLE = PACE == 3600
GUN = datetime(2027, 4, 18, 8, tzinfo=timezone.utc)
ADMIN = secrets.token_hex(16)
PORTS = [int(os.environ["PORT"]) + n for n in range(2)]  # One for each copy of the server.
TABLES = ["runner", "bib", "chip", "reading"]
STOPS = [
    {"checkpoint": f"mat-{n}", "meters": 42_195 * n // (CHECKPOINTS - 1)} for n in range(CHECKPOINTS)
]


def call(token, path, body=None, copy=0, method=None):
    headers = {"authorization": f"Bearer {token}", "content-type": "application/json"}
    if body is not None:
        headers["idempotency-key"] = secrets.token_hex(16)
        body = json.dumps(body).encode()
    url = f"http://127.0.0.1:{PORTS[copy]}{path}"
    request = urllib.request.Request(url, body, headers, method=method)
    with urllib.request.urlopen(request, timeout=120) as reply:
        return json.load(reply)


@contextmanager
def timed(what, limit=None):
    began = time.monotonic()
    yield
    seconds = time.monotonic() - began
    print(f"{seconds:6.2f} s  {what}", flush=True)
    assert limit is None or seconds < limit, f"that's over {limit} s"


def hire(role):
    account = call(ADMIN, "/accounts", {"name": role, "role": role})["id"]
    return call(ADMIN, f"/accounts/{account}/token", {})["token"]


def in_batches(count, size):
    return [range(first, min(first + size, count + 1)) for first in range(1, count + 1, size)]


def entry(bib):
    return {
        "name": f"Runner number {bib}",
        "gender": ["female", "male"][bib % 2],
        "age": 18 + bib // 2 % 60,
        "team": f"Running club {bib % 997}",
        "course": "marathon",
        "bib": bib,
        "chips": [f"CHIP{bib:08}"],
    }


def time_ms(bib):
    """Lower bibs are faster."""
    return 8_000_000 + 100 * bib


def reading(bib, stop):
    at = GUN + timedelta(milliseconds=20 * bib + time_ms(bib) * stop["meters"] // 42_195)
    return {"chip": f"CHIP{bib:08}", "checkpoint": stop["checkpoint"], "at": at.isoformat()}


def open_marathon(crew, runners=RUNNERS, stops=STOPS):
    """Sets up an event whose runners have all passed these stops, and returns its path."""
    courses = [{"name": "marathon", "stops": STOPS, "fastest_pace": PACE}]
    setup = {"name": "Big City", "starts_at": GUN.isoformat(), "courses": courses}
    event, mat = f"/events/{call(ADMIN, '/events', setup)['id']}", hire("reader")

    def send(stop):
        return sum(
            call(mat, f"{event}/readings", {"readings": [reading(b, stop) for b in bibs]})["added"]
            for bibs in in_batches(runners, 5000)
        )

    with timed(f"register {runners} runners"):
        for bibs in in_batches(runners, 1000):
            call(crew, f"{event}/runners", {"runners": [entry(bib) for bib in bibs]})
    with timed(f"send {runners * len(stops)} readings"), ThreadPoolExecutor(4) as pool:
        assert sum(pool.map(send, stops)) == runners * len(stops)
    return event


def swap_bibs(crew, event, a, b):
    return call(crew, f"{event}/corrections", {"change": {"type": "swap_bibs", "a": a, "b": b}})


def run_marathon():
    reader, crew, referee = hire("reader"), hire("crew"), hire("referee")
    event = open_marathon(crew)

    def swap(a, b):
        return swap_bibs(crew, event, a, b)

    def carry_out(change):
        with timed(f"record a {change['type']}"):
            held = call(crew, f"{event}/corrections", {"change": change})
        approve(held)

    def edit(runner_id, **fields):
        with timed(f"edit runner {runner_id}"):
            return call(crew, f"{event}/runners/{runner_id}", fields, method="PATCH")

    def approve(held):
        assert held["status"] == "pending", held
        with timed("review it"):
            digest = call(referee, f"{event}/corrections/{held['id']}/review")["digest"]
        with timed("accept it"):
            call(referee, f"{event}/corrections/{held['id']}/accept", {"digest": digest})

    def swap_the_winner():
        carry_out({"type": "swap_bibs", "a": 1, "b": RUNNERS})

    def rule_on_the_winner(kind, **fields):
        """Returns the place of each runner who then has a ruling."""
        carry_out({"type": kind, "runner_id": 1, "reason": "🏃" * 500, **fields})
        with timed("the results that have a ruling"):
            return [line.get("place") for line in call(crew, f"{event}/results?ruled=true")["results"]]

    with timed("results"):
        original = call(crew, f"{event}/results")["results"]
    assert [(line["place"], line["time_ms"], line["is_flagged"]) for line in original] == [
        (bib, time_ms(bib), IS_IMPLAUSIBLE) for bib in range(1, RUNNERS + 1)
    ]
    with timed("one runner"):
        assert len(call(crew, f"{event}/runners/{RUNNERS}")["splits"]) == CHECKPOINTS
    with timed("a page of runners, and a search for unlinked readings"):
        assert len(call(crew, f"{event}/runners")["items"]) == 1000
        assert call(crew, f"{event}/readings?unlinked=true")["items"] == []

    crowd = 12_000_000 // (RUNNERS * CHECKPOINTS)
    with timed(f"{crowd} people ask for the awards at once"), ThreadPoolExecutor(crowd) as pool:
        asking = [pool.submit(call, crew, f"{event}/awards") for _ in range(crowd)]
        time.sleep(0.5)
        with timed("a reading, meanwhile"):
            call(reader, f"{event}/readings", {"readings": [reading(1, STOPS[0])]})
        assert all(asked.result() == asking[0].result() for asked in asking)

    swap_the_winner()
    with timed("awards"):
        awards = call(crew, f"{event}/awards")["awards"]
    assert min(awards, key=lambda award: award["time_ms"])["runner_ids"] == [RUNNERS]
    swap_the_winner()

    assert rule_on_the_winner("disqualify") == [None]
    assert rule_on_the_winner("set_time", time_ms=604_800_000) == [RUNNERS]
    assert rule_on_the_winner("lift_ruling") == []

    with timed("four swaps at once, at the back of the field"), ThreadPoolExecutor(4) as pool:
        swaps = pool.map(lambda _: swap(RUNNERS - 1, RUNNERS)["status"], range(4))
        assert list(swaps) == ["pending" if IS_IMPLAUSIBLE else "applied"] * 4
    assert call(crew, f"{event}/results")["results"] == original

    longest = {"name": "🏃" * 100, "team": "🦉" * 100}
    assert edit(RUNNERS, **longest)["status"] == "applied"
    approve(edit(1, name="The winner"))
    edited = [{**original[0], "name": "The winner"}, *original[1:-1], {**original[-1], **longest}]
    assert call(crew, f"{event}/results")["results"] == edited


def correct_a_busy_race():
    """Ten swaps are sent at once, while mats and people keep both copies of the server busy."""
    crew, mat = hire("crew"), hire("reader")
    event, other = open_marathon(crew), open_marathon(crew, 1, [])
    is_over = threading.Event()

    def keep_calling(pause, ask):
        """Returns how long the slowest call took."""
        times = []
        while not (times and is_over.wait(pause)):
            began = time.monotonic()
            ask(len(times))
            times.append(time.monotonic() - began)
        return max(times)

    def send(to, n, tick):
        batch = [reading(RUNNERS + 1 + 50 * tick + i, STOPS[n % CHECKPOINTS]) for i in range(50)]
        call(mat, f"{to}/readings", {"readings": batch}, copy=n % 2)

    def look(path, n, _tick):
        call(crew, f"{event}/{path}", copy=n % 2)

    callers = {
        "batch": [(1, partial(send, event, n)) for n in range(20)],
        "batch for another event": [(0.02, partial(send, other, 0))],
        "results": [(0, partial(look, "results", 0))],
        "page on the same copy": [(0.01, partial(look, "runners/1", 0))] * 10,
        "page on the other copy": [(0.01, partial(look, "runners/1", 1))] * 10,
    }
    with ThreadPoolExecutor(60) as pool:
        calls = {what: [pool.submit(keep_calling, *c) for c in callers[what]] for what in callers}
        began, bibs = time.monotonic(), range(RUNNERS - 20, RUNNERS, 2)
        try:
            swaps = list(pool.map(lambda bib: swap_bibs(crew, event, bib, bib + 1)["status"], bibs))
        finally:
            is_over.set()
        all_ten = time.monotonic() - began
    slowest = {what: max(each.result() for each in calls[what]) for what in calls}
    print(f"{all_ten:6.2f} s  ten swaps")
    for what, seconds in slowest.items():
        print(f"{seconds:6.2f} s  the slowest {what}")
    assert swaps == ["applied"] * 10

    # This leaves room for a busy machine. The scenes in src/scenes/waiting.tests say exactly who waits.
    assert max(slowest["batch"], slowest["batch for another event"]) < all_ten / 3


def sql(statement):
    assert subprocess.call(["psql", "-Xq", os.environ["DATABASE_URL"], "-c", statement]) == 0


def run_earlier_races(crew, sizes):
    """Has Postgres analyze these races, as it would between two, and none that comes after them."""
    for table in TABLES:
        sql(f"alter table {table} set (autovacuum_enabled = false)")
    with redirect_stdout(None):
        for runners in sizes:
            open_marathon(crew, runners)
    sql(f"vacuum analyze {', '.join(TABLES)}")


def search_after_a_season():
    """The desk searches the 16th race in a database, while a mat sends a reading."""
    crew = hire("crew")
    run_earlier_races(crew, [RUNNERS] * 15)
    event = open_marathon(crew)

    def ids(path):
        return [item["id"] for item in call(crew, f"{event}/{path}")["items"]]

    with timed("find a bib", limit=1):
        assert ids("runners?bib=7") == [7]
    with timed("search for unlinked readings", limit=1):
        assert ids("readings?unlinked=true") == []
    with timed("a page of runners", limit=1):
        assert ids("runners") == list(range(1, 1001))
    with ThreadPoolExecutor(16) as pool:
        found = pool.map(lambda bib: ids(f"runners?bib={bib}"), range(1, 17))
        with timed("a reading, among 16 searches", limit=1):
            batch = {"readings": [reading(RUNNERS + 1, STOPS[0])]}
            assert call(crew, f"{event}/readings", batch)["added"] == 1
        assert list(found) == [[bib] for bib in range(1, 17)]


def race_after_others():
    """After races of the sizes in HISTORY, no request in a new one needs an `analyze` to be quick."""
    crew, newcomers = hire("crew"), itertools.count(RUNNERS + 1)
    last_chip = entry(RUNNERS)["chips"][0]
    paths = [
        "runners", f"runners?bib={RUNNERS}", f"runners/{RUNNERS}", "results", "awards", "corrections",
        "readings", "readings?unlinked=true", f"readings?chip={last_chip}",
        f"readings?chip={last_chip}&unlinked=true",
    ]

    def register(event):
        call(crew, f"{event}/runners", {"runners": [entry(next(newcomers)) for _ in range(100)]})

    def send(event):
        batch = [reading(next(newcomers), STOPS[0]) for _ in range(100)]
        call(crew, f"{event}/readings", {"readings": batch})

    requests = {
        **{path: lambda event, path=path: call(crew, f"{event}/{path}") for path in paths},
        "a registration": register,
        "a batch": send,
        "a swap": lambda event: swap_bibs(crew, event, RUNNERS - 1, RUNNERS),
    }

    def time_each(event):
        """Takes the best of three, since the machine may be busy."""
        return {
            what: min(timeit.repeat(partial(ask, event), number=1, repeat=3))
            for what, ask in requests.items()
        }

    run_earlier_races(crew, json.loads(os.environ["HISTORY"]))
    event = open_marathon(crew)
    as_it_comes = time_each(event)
    sql(f"analyze {', '.join(TABLES)}")
    limits = {what: 0.2 + 10 * seconds for what, seconds in time_each(event).items()}
    slow = {what: seconds for what, seconds in as_it_comes.items() if seconds > limits[what]}
    assert not slow, f"these took too many seconds: {slow}"


def wait_until_ready(server, port):
    for _ in range(600):
        assert server.poll() is None, "the server stopped"
        try:
            return urllib.request.urlopen(f"http://127.0.0.1:{port}/healthz", timeout=5).close()
        except OSError:
            time.sleep(0.1)
    sys.exit("the server didn't start")


# Each scene, and how many copies of the server it needs.
SCENES = {
    "marathon": (run_marathon, 1),
    "busy_race": (correct_a_busy_race, 2),
    "season": (search_after_a_season, 1),
    "history": (race_after_others, 1),
}

scene, copies = SCENES[os.environ.get("SCENE", "marathon")]
with ExitStack() as running:
    for port in PORTS[:copies]:
        settings = {**os.environ, "ADMIN_TOKEN": ADMIN, "PORT": str(port)}
        server = running.enter_context(subprocess.Popen([os.environ["PROGRAM"]], env=settings))
        running.callback(server.terminate)
        wait_until_ready(server, port)
    scene()
