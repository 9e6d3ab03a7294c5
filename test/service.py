# Starts the built server and calls its routes, for the scripts in test/ and slow/. PROGRAM is the
# built program, PORT is the first of several free ports, and DATABASE_URL is the database.
import http.client
import json
import os
import socket
import subprocess
import time
from dataclasses import dataclass, replace

FIRST_PORT = int(os.environ["PORT"])
MAX_BATCH = 1_000


def password_of(name):
    return f"the password of {name}"


def batches(items, size=MAX_BATCH):
    return [items[at:at + size] for at in range(0, len(items), size)]


class Server:
    """A running copy of the program, whose admin is named admin."""

    def __init__(self, port, **settings):
        settings |= {"PORT": str(port), "ADMIN_NAME": "admin", "ADMIN_PASSWORD": password_of("admin")}
        with open(f"{port}.log", "w") as log:
            self.process = subprocess.Popen([os.environ["PROGRAM"]], env={**os.environ, **settings}, stderr=log)
        while self.process.poll() is None:
            try:
                socket.create_connection(("127.0.0.1", port)).close()
                return
            except ConnectionRefusedError:
                time.sleep(0.05)
        raise AssertionError(open(f"{port}.log").read())

    def __enter__(self):
        return self

    def __exit__(self, *_):
        self.kill()

    def kill(self):
        self.process.kill()
        self.process.wait()


@dataclass(frozen=True)
class Client:
    """Calls one server as one auditor, or as a stranger if it has no token."""

    port: int = FIRST_PORT
    token: str = ""

    def on(self, port):
        return replace(self, port=port)

    def request(self, method, path, body=None):
        """Returns the reply's status and bytes. A body is sent as JSON, unless it's bytes already."""
        headers = {"Content-Type": "application/json"}
        if self.token:
            headers["Authorization"] = f"Bearer {self.token}"
        if isinstance(body, dict):
            body = json.dumps(body)
        connection = http.client.HTTPConnection("127.0.0.1", self.port, timeout=60)
        try:
            connection.request(method, path, body, headers)
            response = connection.getresponse()
            return response.status, response.read()
        finally:
            connection.close()

    def expect(self, status, method, path, body=None):
        """Returns the reply's bytes, and fails unless it has exactly this status."""
        got, reply = self.request(method, path, body)
        assert got == status, (method, path, got, reply)
        return reply

    def outcome(self, method, path, body=None):
        """Returns the reply's status, or its code if it's a conflict."""
        status, reply = self.request(method, path, body)
        return json.loads(reply)["code"] if status == 409 else status

    def get(self, path):
        return json.loads(self.expect(200, "GET", path))

    def items(self, path, limit=None, continue_on=None):
        """Yields all of a list's items. Pages after the first can come from another port."""
        first = f"{path}?limit={limit}&" if limit else f"{path}?"
        page = self.get(first.rstrip("?&"))
        yield from page["items"]
        while page.get("next"):
            page = self.on(continue_on or self.port).get(f"{first}after={page['next']}")
            yield from page["items"]

    def new_auditor(self, name):
        code = json.loads(self.expect(201, "POST", "/auditors", {"name": name}))["code"]
        Client(self.port).expect(204, "POST", "/join", {"code": code, "password": password_of(name)})
        return log_in(name)

    def new_engagement(self, interval, start):
        """Returns the engagement's path, which the methods below take."""
        plan = {"name": "Payables", "interval_cents": interval, "start_cents": start}
        return "/engagements/" + json.loads(self.expect(201, "POST", "/engagements", plan))["id"]

    def send(self, path, entries, batch_size=MAX_BATCH):
        """Sends the entries a batch at a time, and returns their receipts."""
        receipts = []
        for batch in batches(entries, batch_size):
            receipts += json.loads(self.expect(200, "POST", f"{path}/entries", {"entries": batch}))["entries"]
        return receipts

    def close(self, path, total):
        return self.outcome("POST", f"{path}/close", {"control_total_cents": total})

    def record(self, path, findings, batch_size=MAX_BATCH):
        for batch in batches(findings, batch_size):
            self.expect(204, "POST", f"{path}/findings", {"findings": batch})

    def download(self, path):
        return self.expect(200, "GET", f"{path}/selection.csv")


def log_in(name):
    login = {"name": name, "password": password_of(name)}
    return Client(token=json.loads(Client().expect(200, "POST", "/login", login))["token"])
