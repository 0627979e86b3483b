"""A made-up marathon of any size. Runner n has bib n, and lower bibs are faster."""
import argparse
from concurrent.futures import ThreadPoolExecutor
from dataclasses import dataclass, fields
from datetime import datetime, timedelta, timezone

from .stopwatch import timed

GUN = datetime(2027, 4, 18, 8, tzinfo=timezone.utc)
METERS = 42_195


def chip_of(bib):
    return f"CHIP{bib:08}"


def entry(bib):
    return {
        "name": f"Runner number {bib}",
        "gender": ["female", "male"][bib % 2],
        "age": 18 + bib // 2 % 60,
        "team": f"Running club {bib % 997}",
        "course": "marathon",
        "bib": bib,
        "chips": [chip_of(bib)],
    }


def time_ms(bib):
    return 8_000_000 + 100 * bib


def seen(chip, stop, ms_after_gun):
    at = GUN + timedelta(milliseconds=ms_after_gun)
    return {"chip": chip, "checkpoint": stop["checkpoint"], "at": at.isoformat()}


def reading(bib, stop):
    """The runner passes this stop at their own even pace."""
    return seen(chip_of(bib), stop, 20 * bib + time_ms(bib) * stop["meters"] // METERS)


def in_batches(count, size):
    """Splits the numbers from 1 to `count`."""
    return [range(first, min(first + size, count + 1)) for first in range(1, count + 1, size)]


@dataclass(frozen=True)
class Marathon:
    runners: int = 30_000
    checkpoints: int = 10
    fastest_pace: int = 150

    @classmethod
    def from_arguments(cls, description):
        """Takes each field from an option, such as --runners."""
        parser = argparse.ArgumentParser(description=description)
        for field in fields(cls):
            option = "--" + field.name.replace("_", "-")
            parser.add_argument(option, type=int, default=field.default)
        return cls(**vars(parser.parse_args()))

    @property
    def stops(self):
        last = self.checkpoints - 1
        return [{"checkpoint": f"mat-{n}", "meters": METERS * n // last} for n in range(last + 1)]

    def open(self, staff):
        """Sets up the event and registers its runners. Returns its staff."""
        course = {"name": "marathon", "stops": self.stops, "fastest_pace": self.fastest_pace}
        setup = {"name": "Big City", "starts_at": GUN.isoformat(), "courses": [course]}
        event = staff.add_event(setup)
        with timed(f"register {self.runners} runners"):
            for bibs in in_batches(self.runners, 1000):
                event.crew.register([entry(bib) for bib in bibs])
        return event

    def run_past(self, event, stops):
        """Sends every runner's reading at each of these stops."""

        def read_everyone(stop):
            return sum(
                event.mat.send([reading(bib, stop) for bib in bibs])["added"]
                for bibs in in_batches(self.runners, 5000)
            )

        count = self.runners * len(stops)
        with timed(f"send {count} readings"), ThreadPoolExecutor(4) as pool:
            assert sum(pool.map(read_everyone, stops)) == count

    def run(self, staff):
        """Like `open`, and has everyone finish."""
        event = self.open(staff)
        self.run_past(event, self.stops)
        return event
