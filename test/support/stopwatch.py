"""Prints how long each part of a scene takes."""
import time
from contextlib import contextmanager


@contextmanager
def timed(what, limit=None):
    began = time.monotonic()
    yield
    seconds = time.monotonic() - began
    print(f"{seconds:6.2f} s  {what}", flush=True)
    assert limit is None or seconds < limit, f"that's over {limit} s"
