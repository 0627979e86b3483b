"""Calls the server over HTTP."""
import json
import secrets
import urllib.request
from dataclasses import dataclass, replace


@dataclass(frozen=True)
class Client:
    """One account, which calls one copy of the server. Its paths are within its event, if any."""

    token: str
    port: int
    prefix: str = ""

    def in_event(self, event_id):
        return replace(self, prefix=f"/events/{event_id}")

    def on_second_copy(self):
        return replace(self, port=self.port + 1)

    def call(self, method, path, body=None):
        """Returns the reply's JSON, and raises an error unless its status is 2xx."""
        headers = {"authorization": f"Bearer {self.token}", "content-type": "application/json"}
        if body is not None:
            headers["idempotency-key"] = secrets.token_hex(16)
            body = json.dumps(body).encode()
        url = f"http://127.0.0.1:{self.port}{self.prefix}/{path}"
        request = urllib.request.Request(url, body, headers, method=method)
        with urllib.request.urlopen(request, timeout=120) as reply:
            return json.load(reply)

    def get(self, path):
        return self.call("GET", path)

    def post(self, path, body):
        return self.call("POST", path, body)

    def hire(self, role):
        account = self.post("accounts", {"name": role, "role": role})["id"]
        return replace(self, token=self.post(f"accounts/{account}/token", {})["token"])

    def register(self, entries):
        return self.post("runners", {"runners": entries})

    def send(self, readings):
        return self.post("readings", {"readings": readings})

    def correct(self, change):
        return self.post("corrections", {"change": change})

    def swap_bibs(self, a, b):
        return self.correct({"type": "swap_bibs", "a": a, "b": b})


@dataclass(frozen=True)
class Staff:
    """A client for each role."""

    admin: Client
    crew: Client
    referee: Client
    mat: Client

    def add_event(self, setup):
        """Returns the same people, at work on a new event."""
        event_id = self.admin.post("events", setup)["id"]
        workers = [client.in_event(event_id) for client in (self.crew, self.referee, self.mat)]
        return Staff(self.admin, *workers)
