"""Runs the built program, which PROGRAM names, on the database in DATABASE_URL."""
import os
import secrets
import subprocess
import sys
import time
import urllib.request
from contextlib import ExitStack, contextmanager

from .client import Client, Staff


@contextmanager
def serve(copies=1):
    """Starts a copy on PORT, and any others on the ports after it. Yields the first one's staff."""
    admin = Client(secrets.token_hex(16), int(os.environ["PORT"]))
    with ExitStack() as running:
        for port in range(admin.port, admin.port + copies):
            settings = {**os.environ, "ADMIN_TOKEN": admin.token, "PORT": str(port)}
            server = running.enter_context(subprocess.Popen([os.environ["PROGRAM"]], env=settings))
            running.callback(server.terminate)
            wait_until_ready(server, port)
        yield Staff(admin, admin.hire("crew"), admin.hire("referee"), admin.hire("reader"))


def wait_until_ready(server, port):
    for _ in range(600):
        assert server.poll() is None, "the server stopped"
        try:
            return urllib.request.urlopen(f"http://127.0.0.1:{port}/healthz", timeout=5).close()
        except OSError:
            time.sleep(0.1)
    sys.exit("the server didn't start")
